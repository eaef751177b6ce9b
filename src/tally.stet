// Counts what happens in many runs, to show how hard they tried the rules.
import ./commands { Command }
import ./protocol { Node }
import ./simulator { Trace }
import ./watcher { Step }

pub type Tally {
  steps: Size = 0,
  loaded: Size = 0,
  refused: Size = 0,
  jams: Size = 0,
  sent: Size = 0,
  lost: Size = 0,
  repeated: Size = 0,
  old: Size = 0,
  crashes: Size = 0,
  crashes_partway: Size = 0,
}

pub fn Tally.new() -> Tally { Tally {} }

pub Tally is Trace {
  fn command(self, _at: Duration, _command: Command) {}

  fn step(edit self, _at: Duration, step: Step, arrivals: [Duration]) {
    @steps += 1
    if step.event is :leave {
      if step.before.trailer?.crew == :refused { @refused += 1 } else { @loaded += 1 }
    }

    if step.event is :jam { @jams += 1 }
    if step.delivers_old_message() { @old += 1 }

    if step.outgoing is :sent(_) {
      @sent += 1
      if arrivals.size == 0 { @lost += 1 }
      if arrivals.size > 1 { @repeated += 1 }
    }

    if Node.all.any(node => step.after.is_down(node) and not step.before.is_down(node)) {
      @crashes += 1
      if step.event is not :crash(_) { @crashes_partway += 1 }
    }
  }
}

pub fn Tally.report(self) -> Text {
  rows = [
    (@steps, "steps checked"),
    (@loaded, "trailers loaded and left"),
    (@refused, "trailers refused and left"),
    (@jams, "hook jams"),
    (@sent, "messages sent"),
    (@lost, "  lost by the network"),
    (@repeated, "  repeated by the network"),
    (@old, "arrivals from an earlier visit"),
    (@crashes, "crashes"),
    (@crashes_partway, "  partway through a decision"),
  ]
  rows.map(((count, label)) => "{count.with_commas().pad_start(13)}  {label}").join("\n")
}
