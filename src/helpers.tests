// What the tests of several modules share.
import ./bay { Bay }
import ./commands { Command }
import ./simulator { Simulator, Trace }
import ./site { Event, Outgoing, Site }
import ./storm
import ./watcher { Step }

// A trace that keeps all that it hears.
pub data Recorder { commands: List<Command> = [], steps: List<Step> = [] }

pub Recorder is Trace {
  fn command(edit self, _at: Duration, command: Command) { @commands.push(command) }
  fn step(edit self, _at: Duration, step: Step, _arrivals: [Duration]) { @steps.push(step) }
}

pub fn record_storm(seed: u64, trailers: Size) -> Recorder {
  var simulation = Simulator.new(seed), recorder = Recorder {}
  with Trace = edit recorder { storm.run(edit simulation, seed, trailers) }
  recorder
}

pub trait Playable { take_step(edit self, event: Event) -> Outgoing }

pub Bay is Playable {
  fn take_step(edit self, event: Event) -> Outgoing { @apply(event) }
}

pub Site is Playable {
  fn take_step(edit self, event: Event) -> Outgoing { @apply(event) }
}

// Applies an event, and then delivers each message that follows from it.
pub fn play<T: Playable>(edit place: T, event: Event) {
  var next = place.take_step(event)
  while next is :sent(message) { next = place.take_step(:deliver(message)) }
}
