// Makes up a scenario as it runs: trailers come and go through random faults, with calm spells in
// which the controllers have to meet their deadline.
import random
import ./commands { Command }
import ./network { Delay, Fault }
import ./protocol { Kind, Message, Node }
import ./simulator { Simulator }
import ./site { CrashPoint }

// Longer than the deadline on a recovered network, so that a bay that's stuck ends the run.
const calm_spell = simulator.wake_interval * 2

table Move  | weight: F64 {
  work      | 4.0
  wait      | 6.0
  crash     | 3.0
  restart   | 4.0
  replay    | 2.0
  disturb   | 3.0
  jam       | 1.0
  refuse    | 0.4
  calm_down | 0.6
}

const weights: List<F64> = Move.all.map(move => move.weight)

type Storm { rng: random.Rng, trailers_to_come: Size }

// Runs until that many trailers have left. It only gives the simulator commands, so the ones in its
// trace make a scenario that repeats the run, given the simulator's seed.
pub fn run(edit simulation: Simulator, seed: u64, trailers: Size) {
  // It doesn't play on after the simulator has stopped, or before the last trailer has left.
  claim if succeeds { Simulator.run never failed }
  claim if succeeds { simulation.site().departures >= trailers }

  var storm = Storm { rng: random.stream(seed, 1), trailers_to_come: trailers }
  while simulation.site().departures < trailers {
    move = Move.all[storm.rng.weighted(weights) else panic("the weights are positive")]
    storm.make_move(move, edit simulation)
  }
}

fn Storm.make_move(edit self, move: Move, edit simulation: Simulator) {
  node = @pick(Node.all)
  is_down = simulation.site().is_down(node)
  match move {
    :work => @work(edit simulation)
    :wait => simulation.run(:wait(@pick([50ms, 100ms, 300ms, 1s])))
    :crash => if not is_down {
      simulation.run(:crash(node, if @rng.chance(0.5) { @pick(CrashPoint.all) } else { none }))
    }
    :restart => if is_down {
      simulation.run(:restart(node))
      @replay(edit simulation, @pick(Kind.all.filter(kind => kind.to == node)))
    }
    :replay => @replay(edit simulation, @pick(Kind.all))
    :disturb => simulation.run(:inject(@fault(node)))
    :jam => simulation.run(if simulation.allows(:jam) { :jam } else { :free })
    :refuse => if simulation.allows(:refuse) { simulation.run(:refuse) }
    :calm_down => {
      simulation.run(:recover)
      simulation.run(:wait(calm_spell))
    }
  }
}

// Does the next thing that's up to a crew or a driver.
fn Storm.work(edit self, edit simulation: Simulator) {
  if simulation.allows(:finish) {
    simulation.run(:finish)
  } else if simulation.allows(:leave) {
    simulation.run(:leave)
  } else if @trailers_to_come > 0 and simulation.queued_trailers == 0 {
    @trailers_to_come -= 1
    simulation.run(:arrive)
  }
}

// Replays a message from this visit or one of the two before it, if it was ever sent.
fn Storm.replay(edit self, edit simulation: Simulator, kind: Kind) {
  latest = simulation.site().trailer_number()
  message = Message { kind, visit: @rng.between(max(latest - 2, 1), latest) }
  if simulation.allows(:deliver(message)) { simulation.run(:replay(message)) }
}

fn Storm.fault(edit self, node: Node) -> Fault {
  @pick([
    Fault.loss(@pick([0, 20, 50, 100])),
    :repeats(@pick([0, 30, 100])),
    :delay(Delay { shortest: 0s, longest: @pick([200ms, 2s, 20s]) }),
    :lose_next(@pick(Kind.all)),
    :disconnect(node),
    :reconnect(node),
  ])
}

fn Storm.pick<T: Copy>(edit self, choices: [T]) -> T {
  @rng.choice(choices) else panic("there's always a choice")
}
