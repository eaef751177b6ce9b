// The faults that a trace lists just before "ok", because they never fired.
import server/scenarios { run_command }
import /src/main { expect_ok, with_tool }

test "faults that are still set are listed before ok: losses as given, and then crashes"
    with scenarios {
  input = """
    lose next jammed
    lose next hooked
    lose next closed
    lose next jammed
    arrive
    wait 1.5s
    crash restraint before send
    crash door before save
    wait 10s
    """
  trace = """
        0.000  > lose next jammed
        0.000  > lose next hooked
        0.000  > lose next closed
        0.000  > lose next jammed
        0.000  > arrive
        0.000  off   off   enter   trailer 1 docks
        0.000  off   off   stop    dispatch wakes, saves visit 1 occupied, sends docked(1) [due 0.100]
        0.000  > wait 1.5s
        0.100  off   on    stop    restraint gets docked(1), saves visit 1 holding, sends hooked(1) [lost]
        1.100  on    on    stop    door gets hooked(1), saves visit 1 loading
        1.500  > crash restraint before send
        1.500  > crash door before save
        1.500  > wait 10s
    unused: lose next jammed
    unused: lose next closed
    unused: lose next jammed
    unused: crash door before save
    unused: crash restraint before send
    """
  expect_ok(input, trace, options: "--brief")
}

test "a fault that was ended or replaced isn't listed as unused" with scenarios {
  input = """
    lose next jammed
    crash door before save
    recover
    crash dispatch before save
    crash dispatch before output
    """
  trace = """
        0.000  > lose next jammed
        0.000  > crash door before save
        0.000  > recover
        0.000  off   off   enter   door crashes
        0.000  off   off   enter   door restarts with no visit
        0.000  > crash dispatch before save
        0.000  > crash dispatch before output
    unused: crash dispatch before output
    """
  expect_ok(input, trace)
}

test "a soak, or a run that stops early, lists no unused fault" with scenarios {
  with_tool(() => {
    stopped = run_command("run -", input: "lose next jammed\ncrash door before save\nleave")
    expect stopped.exit_code == 1 and stopped.stdout.ends_with("> leave\n")
    expect [1, 2, 3].any(seed => run_command("random --seed {seed}").stdout.contains("unused"))
    expect not run_command("soak --runs 3").stdout.contains("unused")
  })
}

// Works out how a whole trace should end, from its commands and steps alone.
fn due_ending(trace: Str) -> List<Text> {
  var losses = List<Text>(), crashes = List<Text>()
  for line in trace.lines() {
    if line.ends_with("> recover") { losses.clear() }
    if line.cut_text("> lose next ").1 is some(kind) { losses.push(kind) }
    if losses.find_where(kind => line.contains("sends {kind}(")) is some(at) { losses.remove(at) }
  }

  // A crash is still set if its command is the last word on that controller crashing.
  for node in ["door", "restraint", "dispatch"] {
    about_node = trace.lines().filter(line => line.contains(" {node}") and not is_verdict(line))
    latest = about_node.last_where(line => line.contains("crash")) else continue
    if latest.cut_text("> ").1 is some(command) { crashes.push("unused: {command}") }
  }

  losses.map(kind => "unused: lose next {kind}") + crashes + ["ok: every rule held"]
}

fn is_verdict(line: Str) -> Bool { line.starts_with("unused:") or line.starts_with("ok:") }

fn ending_of(trace: Str) -> List<Text> {
  lines = trace.lines()
  lines[(lines.find_where(is_verdict) else lines.size)..].map(line => "{line}")
}

test "any trace that ends in ok names just the faults that are still set" (seed: u64, cut: u16)
    with scenarios {
  set_time_limit(120s)
  with_tool(() => {
    whole = run_command("random --seed {seed} --trailers 1").stdout
    commands = whole.lines().filter_map(line => line.cut('>').1)
    input = commands.first_items(1 + Int(cut) % commands.size).join("\n")
    for job in ["random --trailers 1", "run -"] {
      trace = run_command("{job} --seed {seed}", input: input).stdout
      brief = run_command("{job} --seed {seed} --brief", input: input).stdout
      expect ending_of(trace) == due_ending(trace)
      expect ending_of(brief) == ending_of(trace)
    }
  })
}
