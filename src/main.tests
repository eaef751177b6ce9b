// These tests run the real main on a simulated machine, to try `run` and its verdicts. Those in
// end_to_end/ do the same for one subject each, with the helpers here.
import server/scenarios { CommandResult, run_command }

const visit: [u8] = embed "../test/visit.dock"
const visit_trace: [u8] = embed "../test/visit.trace"

pub fn with_tool(scene: fn()) {
  scenarios.run(main, autostart: false, files: [("visit", visit.utf8_lossy())], scene)
}

const heading = "     time  lamp  hook  signal"

// Expects the scenario to print just this trace, between the heading and "ok".
pub fn expect_ok(input: Str, trace: Str, options: Str = "") {
  expect_run(input, options, CommandResult { stdout: "{heading}\n{trace}\nok: every rule held\n" })
}

// Expects the scenario to print just this trace below the heading, and then to stop.
pub fn expect_stop(input: Str, trace: Str, complaint: Str, options: Str = "") {
  stdout = "{heading}\n{trace}\n"
  expect_run(input, options, CommandResult { exit_code: 1, stdout, stderr: "dock: {complaint}\n" })
}

// Expects the scenario to be refused before any of it runs.
pub fn expect_bad_input(input: Str, complaint: Str) {
  expect_run(input, "", CommandResult { exit_code: 2, stderr: "dock: {complaint}\n" })
}

fn expect_run(input: Str, options: Str, expected: CommandResult) {
  with_tool(() => {
    expect run_command("run - {options}", input: input) == expected
  })
}

test "a scenario's whole trace" with scenarios {
  with_tool(() => {
    expect run_command("run visit") == CommandResult { stdout: visit_trace.utf8_lossy() }
  })
}

test "--brief leaves out just the steps that change nothing" with scenarios {
  idle = ["no change", "wakes, sends", "misses"]
  expected = visit_trace.utf8_lossy()
    .lines()
    .filter(line => not idle.any(words => line.contains(words)))
    .join("\n")
  with_tool(() => {
    expect run_command("run visit --brief").stdout == expected + "\n"
  })
}

test "a scenario that goes wrong keeps its trace, names the line and exits with 1" with scenarios {
  (input, complaint) = each(
    ("arrive\nexpect signal go within 2s", "line 2, at 2.000: expected signal go"),
    ("arrive\nwait 1s\nleave", "line 3, at 1.000: no trailer is cleared to leave"),
    ("arrive\nfinish", "line 2, at 0.000: no crew is loading"),
    ("arrive\nrefuse\nrefuse", "line 3, at 0.000: no trailer is waiting to load"),
    ("arrive\njam hook\njam hook", "line 3, at 0.000: the hook is already jammed"),
    ("arrive\nrestart door", "line 2, at 0.000: door isn't down"),
    ("arrive\ncrash door\ncrash door", "line 3, at 0.000: door is already down"),
    (
      "arrive\nreplay closed(1)",
      "line 2, at 0.000: closed(1) was never sent, so it can't be replayed",
    ),
  )
  with_tool(() => {
    outcome = run_command("run -", input: input)
    expect outcome.exit_code == 1 and outcome.stderr == "dock: {complaint}\n"
    expect outcome.stdout.contains("trailer 1 docks") and not outcome.stdout.contains("ok:")
  })
}

test "a plain expect fails unless it's so already, even if it's about to be" with scenarios {
  with_tool(() => {
    outcome = run_command("run -", input: "delay 0s\narrive\nexpect hook off\nexpect hook on")
    expect outcome.exit_code == 1
    expect outcome.stderr == "dock: line 4, at 0.000: expected hook on\n"
    expect outcome.stdout.ends_with("> expect hook on\n")
  })
}

const samples = embed "../scenarios/"

test "each sample scenario passes" with scenarios {
  (_, contents) = samples[each(0..samples.size)]
  with_tool(() => {
    outcome = run_command("run - --brief", input: contents.utf8_lossy())
    expect outcome.exit_code == 0 and outcome.stdout.ends_with("ok: every rule held\n")
  })
}
