// These tests run the real main on a simulated machine.
import server/scenarios { CommandResult, run_command, write_file }

const visit: [u8] = embed "../test/visit.dock"
const visit_trace: [u8] = embed "../test/visit.trace"

pub fn with_tool(scene: fn()) {
  scenarios.run(main, autostart: false, files: [("visit", visit.utf8_lossy())], scene)
}

const heading = "     time  lamp  hook  signal"

// Expects the scenario to print just this trace, between the heading and "ok".
pub fn expect_ok(input: Str, trace: Str, options: Str = "") {
  expect_run(input, options, CommandResult { stdout: "{heading}\n{trace}\nok: every rule held\n" })
}

// Expects the scenario to print just this trace below the heading, and then to stop.
pub fn expect_stop(input: Str, trace: Str, complaint: Str, options: Str = "") {
  stdout = "{heading}\n{trace}\n"
  expect_run(input, options, CommandResult { exit_code: 1, stdout, stderr: "dock: {complaint}\n" })
}

// Expects the scenario to be refused before any of it runs.
pub fn expect_bad_input(input: Str, complaint: Str) {
  expect_run(input, "", CommandResult { exit_code: 2, stderr: "dock: {complaint}\n" })
}

fn expect_run(input: Str, options: Str, expected: CommandResult) {
  with_tool(() => {
    expect run_command("run - {options}", input: input) == expected
  })
}

test "a scenario's whole trace" with scenarios {
  with_tool(() => {
    expect run_command("run visit") == CommandResult { stdout: visit_trace.utf8_lossy() }
  })
}

test "--brief leaves out just the steps that change nothing" with scenarios {
  idle = ["no change", "wakes, sends", "misses"]
  expected = visit_trace.utf8_lossy()
    .lines()
    .filter(line => not idle.any(words => line.contains(words)))
    .join("\n")
  with_tool(() => {
    expect run_command("run visit --brief").stdout == expected + "\n"
  })
}

test "a scenario that goes wrong keeps its trace, names the line and exits with 1" with scenarios {
  (input, complaint) = each(
    ("arrive\nexpect signal go within 2s", "line 2, at 2.000: expected signal go"),
    ("arrive\nwait 1s\nleave", "line 3, at 1.000: no trailer is cleared to leave"),
    ("arrive\nfinish", "line 2, at 0.000: no crew is loading"),
    ("arrive\nrefuse\nrefuse", "line 3, at 0.000: no trailer is waiting to load"),
    ("arrive\njam hook\njam hook", "line 3, at 0.000: the hook is already jammed"),
    ("arrive\nrestart door", "line 2, at 0.000: door isn't down"),
    ("arrive\ncrash door\ncrash door", "line 3, at 0.000: door is already down"),
    (
      "arrive\nreplay closed(1)",
      "line 2, at 0.000: closed(1) was never sent, so it can't be replayed",
    ),
  )
  with_tool(() => {
    outcome = run_command("run -", input: input)
    expect outcome.exit_code == 1 and outcome.stderr == "dock: {complaint}\n"
    expect outcome.stdout.contains("trailer 1 docks") and not outcome.stdout.contains("ok:")
  })
}

test "a plain expect fails unless it's so already, even if it's about to be" with scenarios {
  with_tool(() => {
    outcome = run_command("run -", input: "delay 0s\narrive\nexpect hook off\nexpect hook on")
    expect outcome.exit_code == 1
    expect outcome.stderr == "dock: line 4, at 0.000: expected hook on\n"
    expect outcome.stdout.ends_with("> expect hook on\n")
  })
}

test "a comment doesn't swallow the rest of a file whose lines end with CR" with scenarios {
  with_tool(() => {
    outcome = run_command("run -", input: "# One visit\rarrive\rexpect signal go\r")
    expect outcome.exit_code == 1
    expect outcome.stderr == "dock: line 3, at 0.000: expected signal go\n"
  })
}

test "a comment that holds another kind of line break is bad input" with scenarios {
  (input, number) = each(
    ("wait 1s\narrive # c\u{2028}expect signal go\n", 2),
    ("# café\tdock\r\narrive\r\n# c\u{c}expect signal go\r\n", 3),
  )
  expect_bad_input(input, "line {number}: only LF or CR can end a comment")
}

test "faults that are still set are listed before ok: losses as given, and then crashes"
    with scenarios {
  input = """
    lose next jammed
    lose next hooked
    lose next closed
    lose next jammed
    arrive
    wait 1.5s
    crash restraint before send
    crash door before save
    wait 10s
    """
  trace = """
        0.000  > lose next jammed
        0.000  > lose next hooked
        0.000  > lose next closed
        0.000  > lose next jammed
        0.000  > arrive
        0.000  off   off   enter   trailer 1 docks
        0.000  off   off   stop    dispatch wakes, saves visit 1 occupied, sends docked(1) [due 0.100]
        0.000  > wait 1.5s
        0.100  off   on    stop    restraint gets docked(1), saves visit 1 holding, sends hooked(1) [lost]
        1.100  on    on    stop    door gets hooked(1), saves visit 1 loading
        1.500  > crash restraint before send
        1.500  > crash door before save
        1.500  > wait 10s
    unused: lose next jammed
    unused: lose next closed
    unused: lose next jammed
    unused: crash door before save
    unused: crash restraint before send
    """
  expect_ok(input, trace, options: "--brief")
}

test "a fault that was ended or replaced isn't listed as unused" with scenarios {
  input = """
    lose next jammed
    crash door before save
    recover
    crash dispatch before save
    crash dispatch before output
    """
  trace = """
        0.000  > lose next jammed
        0.000  > crash door before save
        0.000  > recover
        0.000  off   off   enter   door crashes
        0.000  off   off   enter   door restarts with no visit
        0.000  > crash dispatch before save
        0.000  > crash dispatch before output
    unused: crash dispatch before output
    """
  expect_ok(input, trace)
}

test "a soak, or a run that stops early, lists no unused fault" with scenarios {
  with_tool(() => {
    stopped = run_command("run -", input: "lose next jammed\ncrash door before save\nleave")
    expect stopped.exit_code == 1 and stopped.stdout.ends_with("> leave\n")
    expect [1, 2, 3].any(seed => run_command("random --seed {seed}").stdout.contains("unused"))
    expect not run_command("soak --runs 3").stdout.contains("unused")
  })
}

// Works out how a whole trace should end, from its commands and steps alone.
fn due_ending(trace: Str) -> List<Text> {
  var losses = List<Text>(), crashes = List<Text>()
  for line in trace.lines() {
    if line.ends_with("> recover") { losses.clear() }
    if line.cut_text("> lose next ").1 is some(kind) { losses.push(kind) }
    if losses.find_where(kind => line.contains("sends {kind}(")) is some(at) { losses.remove(at) }
  }

  // A crash is still set if its command is the last word on that controller crashing.
  for node in ["door", "restraint", "dispatch"] {
    about_node = trace.lines().filter(line => line.contains(" {node}") and not is_verdict(line))
    latest = about_node.last_where(line => line.contains("crash")) else continue
    if latest.cut_text("> ").1 is some(command) { crashes.push("unused: {command}") }
  }

  losses.map(kind => "unused: lose next {kind}") + crashes + ["ok: every rule held"]
}

fn is_verdict(line: Str) -> Bool { line.starts_with("unused:") or line.starts_with("ok:") }

fn ending_of(trace: Str) -> List<Text> {
  lines = trace.lines()
  lines[(lines.find_where(is_verdict) else lines.size)..].map(line => "{line}")
}

test "any trace that ends in ok names just the faults that are still set" (seed: u64, cut: u16)
    with scenarios {
  set_time_limit(120s)
  with_tool(() => {
    whole = run_command("random --seed {seed} --trailers 1").stdout
    commands = whole.lines().filter_map(line => line.cut('>').1)
    input = commands.first_items(1 + Int(cut) % commands.size).join("\n")
    for job in ["random --trailers 1", "run -"] {
      trace = run_command("{job} --seed {seed}", input: input).stdout
      brief = run_command("{job} --seed {seed} --brief", input: input).stdout
      expect ending_of(trace) == due_ending(trace)
      expect ending_of(brief) == ending_of(trace)
    }
  })
}

test "bad input runs nothing, and exits with 2" with scenarios {
  with_tool(() => {
    expect run_command("run -", input: "arrive\ncrash gate") == CommandResult {
      exit_code: 2,
      stderr: "dock: line 2: expected door, restraint or dispatch\n",
    }

    expect run_command("run x")
      == CommandResult { exit_code: 2, stderr: "dock: \"x\": no such file or folder\n" }
    expect run_command("run visit --seed -1").exit_code == 2
  })
}

test "the help and a refusal give one lower limit for a count" with scenarios {
  with_tool(() => {
    for (job, counts) in [("random", 1), ("soak", 2)] {
      help = run_command("{job} --help").stdout
      expect help.count("at least") == counts and help.count("(at least 1)") == counts
    }

    expect run_command("random --trailers -1") == CommandResult {
      exit_code: 2,
      stderr: "dock: --trailers must be at least 1 (see --help)\n",
    }
  })
}

test "any count below 1 is told the real limit, and one beyond a Size is refused" (excess: u32)
    with scenarios {
  set_time_limit(120s)
  (job, option) = each(("random", "--trailers"), ("soak", "--trailers"), ("soak", "--runs"))
  with_tool(() => {
    expect run_command("{job} {option} {-Int(excess)}")
      == CommandResult { exit_code: 2, stderr: "dock: {option} must be at least 1 (see --help)\n" }
    expect run_command("{job} {option} {Size.largest() + 1 + excess}").exit_code == 2
  })
}

test "a scenario with no commands is bad input" with scenarios {
  text = each("", "\r\n", "# arrive\n\n   \n# expect signal go\n")
  refusal = CommandResult { exit_code: 2, stderr: "dock: the scenario has no commands\n" }
  with_tool(() => {
    write_file("empty.dock", text)
    expect run_command("run empty.dock") == refusal
    expect run_command("run -", input: text) == refusal
  })
}

test "a time that isn't a whole number of milliseconds is refused, not rounded" with scenarios {
  command = each("wait", "expect lamp on within", "delay", "delay 0s to")
  span = each("1.5ms", "500ns", "1.0000005s", "1.0000000000001s")
  complaint = "line 2: expected a time in whole milliseconds, such as 250ms, 1.5s or 2h"
  expect_bad_input("arrive\n{command} {span}\n", complaint)
}

test "waits of more than a year, or a delay of more than a day, run nothing" with scenarios {
  (input, complaint) = each(
    (
      "wait 364d\nexpect hook off within 1d\nwait 1ms\n",
      "line 3: the simulated clock only runs for one year",
    ),
    ("delay 0s to 86400001ms\narrive\n", "line 1: a delay can't be longer than one day"),
  )
  expect_bad_input(input, complaint)
}

test "exactly a year and exactly a day are allowed, as are whole times in any unit" with scenarios {
  input = "delay 1d\nwait 1000000ns\nwait 1.999000000s\nexpect hook off within 31535998s\n"
  trace = """
        0.000  > delay 86400s to 86400s
        0.000  > wait 1ms
        0.001  > wait 1.999s
        2.000  > expect hook off within 31535998s
    """
  expect_ok(input, trace)
}

const samples = embed "../scenarios/"

test "each sample scenario passes" with scenarios {
  (_, contents) = samples[each(0..samples.size)]
  with_tool(() => {
    outcome = run_command("run - --brief", input: contents.utf8_lossy())
    expect outcome.exit_code == 0 and outcome.stdout.ends_with("ok: every rule held\n")
  })
}

test "the commands in a random trace make a scenario with the same trace" with scenarios {
  seed = each(1, 2, 3)
  with_tool(() => {
    original = run_command("random --seed {seed}")
    expect original.exit_code == 0 and original.stdout.contains("trailer 3 leaves")

    commands = original.stdout.lines().filter_map(line => line.cut('>').1)
    expect run_command("run - --seed {seed}", input: commands.join("\n")) == original
    expect run_command("random --seed {seed + 1}") != original
  })
}

test "a random run lasts until the last trailer that was asked for leaves" with scenarios {
  with_tool(() => {
    trace = run_command("random --trailers 5 --brief").stdout
    expect trace.contains("trailer 5 leaves") and not trace.contains("trailer 6")
  })
}

test "a soak's totals are those of the same runs' traces, and include every fault" with scenarios {
  with_tool(() => {
    traces = [1, 2, 3, 4].map(seed => run_command("random --seed {seed}").stdout).join("")
    totals = run_command("soak --runs 4").stdout
    refused = traces.count("the crew refuses")
    partway = traces.count(", crashes before")
    for (count, label) in [
      (12 - refused, "trailers loaded and left"),
      (refused, "trailers refused and left"),
      (traces.count("the hook jams"), "hook jams"),
      (traces.count(", sends "), "messages sent"),
      (traces.count("[lost]"), "  lost by the network"),
      (
        traces.lines().count(line => line.cut('[').1?.contains(" and ") == true),
        "  repeated by the network",
      ),
      (traces.count(" crashes\n") + partway, "crashes"),
      (partway, "  partway through a decision"),
    ] {
      expect count > 0 and totals.contains(" {count.with_commas()}  {label}\n")
    }

    expect traces.contains("from an earlier visit") and totals.ends_with("ok: every rule held\n")
  })
}

test "a soak's rows for refusals and jams follow the one for loaded trailers" with scenarios {
  with_tool(() => {
    labels = run_command("soak --runs 1").stdout.lines().map(line => line[15..])
    expect labels[1..4] == ["trailers loaded and left", "trailers refused and left", "hook jams"]
  })
}
