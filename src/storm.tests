import ./helpers { Recorder, record_storm }
import ./needs { Need }
import ./simulator { Trace }
import ./site { Crew }

with Trace = Recorder {}

test "every trailer gets through any storm safely" (seed: u64) {
  var simulation = Simulator.new(seed)
  run(edit simulation, seed, trailers: 4)
  expect simulation.site().departures == 4 and simulation.site().trailer is none
}

// Returns the commands that one move gives to a copy of the simulator.
fn commands_of(move: Move, take simulation: Simulator, seed: u64) -> List<Command> {
  var storm = Storm { rng: random.new(seed), trailers_to_come: 0 }, recorder = Recorder {}
  with Trace = edit recorder { storm.make_move(move, edit simulation) }
  recorder.commands
}

test "a calm spell ends every fault, and outlasts the deadline that starts with it" {
  commands = commands_of(:calm_down, Simulator.new(1), 1)
  expect commands is [:recover, :wait(span)]
    and span > simulator.time_allowed(each(Need.all), network.normal_delay.longest)
}

test "each restart is followed at once by a message from one of the last three visits" {
  var simulation = Simulator.new(1)
  for visit in 1..=4 {
    // The hook sticks at first, so that each visit sends every kind of message.
    for command in [Command.jam, :arrive, :wait(1s), :free, :wait(1s), :finish, :wait(1s)] {
      simulation.run(command)
    }

    if visit < 4 { simulation.run(:leave) }
  }

  for node in Node.all { simulation.run(:crash(node, none)) }

  var replayed = Set<Message>()
  for seed in 0..200 {
    [:restart(node), :replay(message)] = commands_of(:restart, simulation, u64(seed))
      else panic("a restart wasn't followed by a replay")
    expect message.kind.to == node
    replayed.add(message)
  }

  expected = Kind.all.flat_map(kind => [2, 3, 4].map(visit => Message { kind, visit }))
  expect replayed == Set.of(expected)
}

test "a long storm tries every fault on every controller" {
  var expected: List<Command> = [
    :recover,
    :jam,
    :free,
    :refuse,
    :inject(:loss(50)),
    :inject(:loss(100)),
    :inject(:repeats(100)),
    :inject(:delay(Delay { shortest: 0s, longest: 20s })),
  ]
  for kind in Kind.all { expected.push(:inject(:lose_next(kind))) }
  for node in Node.all {
    expected.append([:crash(node, none), :restart(node)])
    expected.append([:inject(:disconnect(node)), :inject(:reconnect(node))])
    for point in CrashPoint.all { expected.push(:crash(node, point)) }
  }

  commands = record_storm(1, trailers: 100).commands
  expect expected.filter(command => not commands.has(command)) == []

  // Random runs don't use the crank.
  expect not commands.has(:wind)

  // A message of any kind also turns up at a controller that hasn't just restarted.
  var kinds = Set<Kind>()
  for at in 1..commands.size {
    if commands[at] is :replay(message) and commands[at - 1] is not :restart(_) {
      kinds.add(message.kind)
    }
  }

  expect kinds == Set.of(Kind.all)

  // Most trailers meet a calm spell, so a bay that's stuck is soon found out.
  expect commands.count(command => command is :recover) > 100
}

test "a long storm jams the hook in both positions, at every stage of a visit" {
  // What the crew had done and whether the hook was on, whenever it was jammed during a visit.
  var seen = Set<(Crew, Bool)>()
  for step in record_storm(1, trailers: 100).steps {
    site = step.after
    if site.is_hook_jammed and site.trailer is some(trailer) and not trailer.is_cleared {
      seen.add((trailer.crew, site.equipment.is_hook_on))
    }
  }

  // A forklift is never inside with the hook off.
  expected = Crew.all.flat_map(crew => [(crew, true), (crew, false)])
  expect seen == Set.of(expected.filter(pair => pair != (:loading, false)))
}
