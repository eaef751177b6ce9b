import ./simulator { Trace }
import ./watcher { Step }

type Unread {}

Unread is Trace {
  fn command(self, _at: Duration, _command: Command) {}
  fn step(self, _at: Duration, _step: Step, _arrivals: [Duration]) {}
}

test "every trailer gets through any storm safely" (seed: u64) with Trace = Unread {} {
  var simulation = Simulator.new(seed)
  run(edit simulation, seed, trailers: 4)
  expect simulation.site().departures == 4 and simulation.site().trailer is none
}
