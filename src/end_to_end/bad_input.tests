// The scenarios and options that are refused before anything runs, and those just inside the
// limits.
import server/scenarios { CommandResult, run_command, write_file }
import /src/main { expect_bad_input, expect_ok, with_tool }

test "bad input runs nothing, and exits with 2" with scenarios {
  with_tool(() => {
    expect run_command("run -", input: "arrive\ncrash gate") == CommandResult {
      exit_code: 2,
      stderr: "dock: line 2: expected door, restraint or dispatch\n",
    }

    expect run_command("run x")
      == CommandResult { exit_code: 2, stderr: "dock: \"x\": no such file or folder\n" }
    expect run_command("run visit --seed -1").exit_code == 2
  })
}

test "a scenario with no commands is bad input" with scenarios {
  text = each("", "\r\n", "# arrive\n\n   \n# expect signal go\n")
  refusal = CommandResult { exit_code: 2, stderr: "dock: the scenario has no commands\n" }
  with_tool(() => {
    write_file("empty.dock", text)
    expect run_command("run empty.dock") == refusal
    expect run_command("run -", input: text) == refusal
  })
}

test "a comment doesn't swallow the rest of a file whose lines end with CR" with scenarios {
  with_tool(() => {
    outcome = run_command("run -", input: "# One visit\rarrive\rexpect signal go\r")
    expect outcome.exit_code == 1
    expect outcome.stderr == "dock: line 3, at 0.000: expected signal go\n"
  })
}

test "a comment that holds another kind of line break is bad input" with scenarios {
  (input, number) = each(
    ("wait 1s\narrive # c\u{2028}expect signal go\n", 2),
    ("# café\tdock\r\narrive\r\n# c\u{c}expect signal go\r\n", 3),
  )
  expect_bad_input(input, "line {number}: only LF or CR can end a comment")
}

test "a time that isn't a whole number of milliseconds is refused, not rounded" with scenarios {
  command = each("wait", "expect lamp on within", "delay", "delay 0s to")
  span = each("1.5ms", "500ns", "1.0000005s", "1.0000000000001s")
  complaint = "line 2: expected a time in whole milliseconds, such as 250ms, 1.5s or 2h"
  expect_bad_input("arrive\n{command} {span}\n", complaint)
}

test "waits of more than a year, or a delay of more than a day, run nothing" with scenarios {
  (input, complaint) = each(
    (
      "wait 364d\nexpect hook off within 1d\nwait 1ms\n",
      "line 3: the simulated clock only runs for one year",
    ),
    ("delay 0s to 86400001ms\narrive\n", "line 1: a delay can't be longer than one day"),
  )
  expect_bad_input(input, complaint)
}

test "exactly a year and exactly a day are allowed, as are whole times in any unit" with scenarios {
  input = "delay 1d\nwait 1000000ns\nwait 1.999000000s\nexpect hook off within 31535998s\n"
  trace = """
        0.000  > delay 86400s to 86400s
        0.000  > wait 1ms
        0.001  > wait 1.999s
        2.000  > expect hook off within 31535998s
    """
  expect_ok(input, trace)
}

test "the help and a refusal give one lower limit for a count" with scenarios {
  with_tool(() => {
    for (job, counts) in [("random", 1), ("soak", 2)] {
      help = run_command("{job} --help").stdout
      expect help.count("at least") == counts and help.count("(at least 1)") == counts
    }

    expect run_command("random --trailers -1") == CommandResult {
      exit_code: 2,
      stderr: "dock: --trailers must be at least 1 (see --help)\n",
    }
  })
}

test "any count below 1 is told the real limit, and one beyond a Size is refused" (excess: u32)
    with scenarios {
  set_time_limit(120s)
  (job, option) = each(("random", "--trailers"), ("soak", "--trailers"), ("soak", "--runs"))
  with_tool(() => {
    expect run_command("{job} {option} {-Int(excess)}")
      == CommandResult { exit_code: 2, stderr: "dock: {option} must be at least 1 (see --help)\n" }
    expect run_command("{job} {option} {Size.largest() + 1 + excess}").exit_code == 2
  })
}
