// The `dock` command, which drives the simulator and prints its trace.
import cli
import io
import system
import ./commands { Command }
import ./narration
import ./scenario { Line }
import ./simulator { Simulator, Stop, Trace }
import ./storm
import ./tally { Tally }
import ./watcher { Step }

// Simulates a loading bay's door, restraint and dispatch controllers on an unreliable network.
type Job =
  | run(scenario: cli.FileOrDash, RunOptions)  // play a scenario, and print its trace
  | random(RandomOptions)                      // play a random scenario, and print its trace
  | soak(SoakOptions)                          // play many random scenarios, and print totals

data RunOptions {
  seed: u64 = 1,  // decides the network's random faults
  brief: Bool,    // leave out the steps that change nothing
}

data RandomOptions {
  seed: u64 = 1,        // decides the scenario and the network's faults
  trailers: Count = 3,  // how many trailers have to leave, loaded or refused
  brief: Bool,          // leave out the steps that change nothing
}

data SoakOptions {
  runs: Count = 1000,   // how many scenarios to play, with the seeds from 1 up
  trailers: Count = 3,  // how many trailers have to leave in each, loaded or refused
}

// The help and the refusals quote each `where` in turn, so a Size here would add "at least 0".
type Positive = Int where it >= 1
type Count = Positive where it <= Size.largest(), "too large"

Job is cli.Cli
RunOptions is cli.Cli
RandomOptions is cli.Cli
SoakOptions is cli.Cli

// The exit codes.
const run_failed: u8 = 1
const bad_input: u8 = 2

type Printer { is_brief: Bool }

Printer is Trace {
  fn command(self, at: Duration, command: Command) {
    Console.print(narration.command_line(at, command))
  }

  fn step(self, at: Duration, step: Step, arrivals: [Duration]) {
    if @is_brief and step.after == step.before { return }
    if narration.step_line(at, step, arrivals) is some(line) { Console.print(line) }
  }
}

fn run_scenario(file: cli.FileOrDash, options: RunOptions) -> u8 {
  claim if Simulator.run failed _ { result == 1 }

  // A scenario passes only if it has a command, and as many were played as were read.
  claim before report_all_clear() {
    any scenario.parse(_) returned lines { 0 < lines.size == Simulator.run.calls.size }
  }

  contents = io.reader_or_stdin(file.path()).read_all() catch e {
    return complain(bad_input, "{e}")
  }

  text = contents.utf8() else return complain(bad_input, "the scenario isn't UTF-8 text")
  lines = scenario.parse(text) catch bad {
    return complain(bad_input, "line {bad.number}: {bad.problem.message}")
  }

  if lines.is_empty() { return complain(bad_input, "the scenario has no commands") }

  play_and_print(:written(lines), options.seed, options.brief)
}

// Where a run's commands come from.
type Script = written(List<Line>) | random(trailers: Count)

// Prints a whole trace, from its heading to its verdict.
fn play_and_print(script: Script, seed: u64, is_brief: Bool) -> u8 {
  claim if Simulator.run failed _ { result == 1 }

  var simulator = Simulator.new(seed)
  Console.print(narration.heading)
  with Trace = Printer { is_brief } {
    match script {
      :written(lines) => for line in lines {
        simulator.run(line.command) catch stop {
          return report_stop("line {line.number}", simulator, stop)
        }
      }
      :random(trailers) => storm.run(edit simulator, seed, trailers) catch stop {
        return report_stop("seed {seed}", simulator, stop)
      }
    }
  }

  // "ok" says nothing of a fault that never fired, so the reader is told of each one.
  for fault in simulator.unused_faults() { Console.print("unused: {fault}") }
  report_all_clear()
}

fn run_soak(options: SoakOptions) -> u8 {
  claim if Simulator.run failed _ { result == 1 }

  // A soak passes only if it has played every run that was asked for.
  claim if result == 0 { storm.run.calls.size == options.runs }

  var tally = Tally.new()
  with Trace = edit tally {
    for run in 1..=options.runs {
      seed = u64(run)
      var simulator = Simulator.new(seed)
      storm.run(edit simulator, seed, options.trailers) catch stop {
        return report_stop("random --seed {seed} --trailers {options.trailers}", simulator, stop)
      }
    }
  }

  Console.print(tally.report())
  report_all_clear()
}

fn report_all_clear() -> u8 {
  Console.print("ok: every rule held")
  0
}

fn report_stop(place: Str, simulator: Simulator, stop: Stop) -> u8 {
  reason = narration.explain(stop)
  complain(run_failed, "{place}, at {narration.seconds(simulator.now)}: {reason}")
}

fn complain(exit_code: u8, message: Str) -> u8 {
  io.report(exit_code, "dock: {system.unquoted_line(message)}")
}

fn main() -> u8 {
  // Once a run has stopped, no job says "ok", and the exit code is 1.
  claim before report_all_clear() { Simulator.run never failed }
  claim if Simulator.run failed _ { result == 1 }

  job = cli.read<Job>("dock") catch e { return cli.report(e) }
  match job {
    :run(file, options) => run_scenario(file, options)
    :random(options) => play_and_print(:random(options.trailers), options.seed, options.brief)
    :soak(options) => run_soak(options)
  }
}
