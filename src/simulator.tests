import ./helpers { Recorder }
import ./site { CrashPoint }

with Trace = Recorder {}

fn after(commands: [Command]) -> Simulator {
  var simulator = Simulator.new(1)
  for command in commands { simulator.run(command) }
  simulator
}

const start_loading: List<Command> = [:arrive, :check(:lamp(true), 1s)]

test "each half of the handshake takes two messages" {
  expect after(start_loading).now == 200ms
  expect after(start_loading + [:finish, :check(:signal(:go), 1s)]).now == 400ms
}

test "a lost answer is asked for again at the next alarm" {
  commands = start_loading + [:inject(:lose_next(:closed)), :finish, :check(:signal(:go), 1m)]
  expect after(commands).now == 1.3s
}

test "a queued trailer docks as soon as the bay is free" {
  site = after(start_loading + [:arrive, :finish, :wait(1s), :leave]).site()
  expect site.departures == 1 and site.trailer is not none and site.saved.dispatch.visit == 2
}

type QueueLength = Int where 0 <= it <= 20

test "every trailer in a queue gets its turn, and no more come" (trailers: QueueLength) {
  var simulator = after(List.filled(trailers, Command.arrive))
  for _ in 0..trailers {
    for command in [Command.wait(1s), :finish, :wait(1s), :leave] { simulator.run(command) }
  }

  expect simulator.site().departures == trailers and simulator.site().trailer is none
}

test "the hook stays on for as long as the door is down, and comes off when it's back" {
  var simulator = after(start_loading + [:crash(:door, none), :finish, :wait(1h)])
  expect simulator.site().equipment.is_hook_on
  simulator.run(:restart(:door))
  simulator.run(:check(:signal(:go), 200ms))
}

test "time passes while every controller is down" {
  var simulator = after(Node.all.map(node => Command.crash(node, none)) + [:arrive, :wait(1m)])
  expect simulator.now == 1m and simulator.site().trailer is none
  simulator.run(:recover)
  simulator.run(:check(:lamp(true), 200ms))
}

test "a scenario stops at what can't happen, or doesn't" {
  unsent = Message { kind: :closed, visit: 1 }
  expect after(start_loading + [:leave]) fails Stop.impossible(:nobody_cleared)
  expect after(start_loading + [:replay(unsent)]) fails Stop.impossible(:never_sent(_))
  expect after([:arrive, :check(:lamp(true), 199ms)]) fails Stop.unmet(:lamp(true))
}

test "a step that the watcher objects to stops the run" {
  var simulator = after(start_loading + [:finish])
  simulator.watcher = Watcher.new()  // It forgets that the door has confirmed.
  expect simulator.run(:wait(1s)) fails Stop.unsafe(:released_unconfirmed)
  expect simulator.now == 300ms
}

test "controllers that never ask again are caught, but only once the network has recovered" {
  var simulator = after(start_loading + [:inject(:loss(100)), :finish])
  simulator.alarms = [1h; 3]
  simulator.run(:wait(10s))
  simulator.run(:recover)
  expect simulator.run(:wait(10s)) fails Stop.stuck(:leave)
  expect simulator.now == 10.2s + 1.3s
}

test "steps that achieve nothing don't put off the deadline" {
  var simulator = after([:inject(:lose_next(:docked)), :arrive])
  simulator.alarms[Int(Node.dispatch)] = 1h
  expect simulator.run(:wait(10s)) fails Stop.stuck(:load)
  expect simulator.now == 1.3s
}

test "a missed deadline stops the run a millisecond later" {
  var simulator = after([:inject(:lose_next(:docked)), :arrive])
  simulator.alarms = [1h; 3]
  simulator.run(:wait(1300ms))
  expect simulator.run(:wait(1ms)) fails Stop.stuck(:load)
}

test "the deadline is just long enough for the worst case" {
  // The restraint's question is lost, and the network recovers at that very moment.
  faults: List<Command> = [:inject(:loss(100)), :finish, :wait(800ms), :recover]
  expect after(start_loading + faults + [:check(:signal(:go), 1m)]).now == 1s + 1.3s
}

test "a slow network gets a longer deadline" {
  slow = network.Delay { shortest: 1m, longest: 1m }
  expect after([:inject(:delay(slow)), :arrive, :check(:lamp(true), 1h)]).now == 2m
}

test "a queued trailer that's never let in is caught, but an empty yard isn't" {
  var simulator = after(start_loading + [:finish, :wait(1s)])
  _ = simulator.bay.apply(:leave)  // Dispatch sleeps through it.
  simulator.alarms = [1h; 3]
  simulator.run(:wait(10s))
  simulator.run(:arrive)
  expect simulator.run(:wait(10s)) fails Stop.stuck(:dock)
  expect simulator.now == 11.2s + 1.3s
}

test "recover brings back a controller from any kind of crash, and starts the deadline" {
  node = each(Node.all)
  points: List<CrashPoint?> = [none, :before_save, :before_output, :before_send]
  var simulator = after(start_loading + [:finish, :crash(node, each(points)), :recover])
  expect simulator.site().power == [:up, :up, :up]
  expect simulator.deadline == Deadline { need: :leave, due: 200ms + 1.3s }
}

test "the deadline is off during a fault that can lose a message, and no other" {
  (fault, is_excuse) = each(
    (Command.crash(:door, none), true),
    (Command.crash(:dispatch, :before_send), true),
    (Command.inject(:loss(1)), true),
    (Command.inject(:lose_next(:released)), true),
    (Command.inject(:disconnect(:door)), true),
    (Command.inject(:repeats(100)), false),
    (Command.inject(:delay(network.Delay { shortest: 0s, longest: 1h })), false),
  )
  expect (after([:arrive, fault]).deadline is none) == is_excuse
}

test "a change to the network starts the deadline again, but a replay or an arrival doesn't" {
  (command, due) = each(
    (Command.inject(:repeats(50)), 1.35s),
    (Command.recover, 1.35s),
    (Command.replay(Message { kind: :docked, visit: 1 }), 1.3s),
    (Command.arrive, 1.3s),
  )
  expect after([:arrive, :wait(50ms), command]).deadline == Deadline { need: :load, due }
}

test "a replay reaches a disconnected controller at once, but not one that's down" {
  (fault, is_heard) =
    each((Command.inject(:disconnect(:restraint)), true), (Command.crash(:restraint, none), false))
  simulator = after([:arrive, fault, :replay(Message { kind: :docked, visit: 1 })])
  expect simulator.now == 0s and simulator.site().equipment.is_hook_on == is_heard
}

test "a message goes before an alarm that's due with it" {
  // Dispatch would ask again at 1s, but the answer arrives just then, and the run stops there.
  var simulator = after(start_loading + [:wait(600ms), :finish, :check(:signal(:go), 1s)])
  expect simulator.now == 1s and simulator.alarms == [1.8s, 1s, 1s]
}

test "an expectation fails unless it's so" {
  (holds, does_not) = each(
    (Condition.lamp(true), Condition.lamp(false)),
    (Condition.hook(true), Condition.hook(false)),
    (Condition.signal(:stop), Condition.signal(:go)),
    (Condition.power(:door, true), Condition.power(:door, false)),
  )
  within = each<Duration?>(none, 0s)
  var simulator = after(start_loading + [:check(holds, within)])
  expect simulator.run(:check(does_not, within)) fails Stop.unmet(_)
}

test "a message with no delay arrives in a wait or a within, even one of no time" {
  no_delay = network.Delay { shortest: 0s, longest: 0s }
  var simulator = after([:inject(:delay(no_delay)), :arrive])
  expect not simulator.site().equipment.is_hook_on
  simulator.run(each(Command.wait(0s), Command.check(:lamp(true), 0s)))
  expect simulator.now == 0s and simulator.site().equipment.is_lamp_on
}

test "a trailer can be refused only while it's docked and its lamp has never come on" {
  commands: List<Command> = each(
    [],
    [:crash(:dispatch, none), :arrive],
    start_loading,
    start_loading + [:crash(:door, none)],
    start_loading + [:finish],
    [:crash(:door, :before_send), :arrive, :wait(1s)],
  )
  expect after(commands + [:refuse]) fails Stop.impossible(:nobody_waiting)
}

test "a refusal leaves with its trailer, and the next one loads" {
  commands: List<Command> = [:arrive, :arrive, :refuse, :check(:signal(:go), 400ms), :leave]
  expect after(commands + [:check(:lamp(true), 200ms)]).site().departures == 1
}

test "a refusal starts a deadline of four delays, which is just long enough" {
  // Dispatch's question is lost, and the network recovers at that very moment.
  var simulator = after([:inject(:lose_next(:docked)), :arrive, :refuse])
  expect simulator.deadline == Deadline { need: :turn_away, due: 1.4s }
  simulator.run(:check(:signal(:go), 1m))
  expect simulator.now == 1.4s
}

test "a refused trailer that's never cleared is caught, counting from the refusal" {
  var simulator = after([:inject(:lose_next(:docked)), :arrive, :wait(500ms), :refuse])
  simulator.alarms = [1h; 3]
  expect simulator.run(:wait(10s)) fails Stop.stuck(:turn_away)
  expect simulator.now == 500ms + 1.4s
}

test "a jam excuses the controllers only while the hook is in the way" {
  hook_on: List<Command> = [:arrive, :wait(100ms), :jam]
  (commands, need): (List<Command>, Need?) = each(
    ([:jam, :arrive], none),
    ([:jam, :arrive, :refuse], :turn_away),
    (hook_on, :load),
    (hook_on + [:refuse], none),
    (hook_on + [:wait(100ms), :finish], none),
    (start_loading + [:finish, :wait(100ms), :jam], :leave),
  )
  var simulator = after(commands)
  expect simulator.deadline?.need == need
  simulator.run(:wait(1m))
}

test "a jam doesn't excuse an empty bay that lets nobody in" {
  var simulator = after(start_loading + [:finish, :wait(1s), :jam])
  _ = simulator.bay.apply(:leave)  // Dispatch sleeps through it.
  simulator.alarms = [1h; 3]
  simulator.run(:arrive)
  expect simulator.run(:wait(10s)) fails Stop.stuck(:dock)
}

test "jamming or freeing starts the deadline again, even if the hook isn't in the way" {
  var simulator = after([:arrive, :wait(120ms), :jam])
  expect simulator.deadline == Deadline { need: :load, due: 120ms + 1.3s }
  for command in [Command.wait(50ms), :free] { simulator.run(command) }
  expect simulator.deadline == Deadline { need: :load, due: 170ms + 1.3s }
}

test "recover mends the network before it frees the hook, and then sees to the restraint" {
  faults: List<Command> = [:inject(:loss(100)), :crash(:restraint, :before_output)]
  var simulator = after([:jam, :arrive, :wait(500ms)] + faults + [:recover])
  expect simulator.site().equipment.is_hook_on and simulator.site().power == [:up, :up, :up]

  // The restraint asked once when the hook was freed, and again when it restarted.
  hooked = Message { kind: :hooked, visit: 1 }
  for _ in 0..2 { expect simulator.network.next_arrival(1h) == (600ms, hooked) }
  expect simulator.network.next_arrival(1h) is none
}

// The door has just confirmed, but its answer is lost, so the restraint is still holding.
const unheard_finish: List<Command> = start_loading + [:jam, :inject(:lose_next(:closed)), :finish]

test "the crank works as soon as the door has confirmed, whether or not the restraint has heard" {
  fault = each(Command.inject(:loss(100)), :crash(:restraint, none), :wait(0s))
  site = after(start_loading + [:jam, fault, :finish, :crash(:door, none), :wind]).site()
  expect site.saved.restraint.is_holding and site.is_hook_jammed and not site.equipment.is_hook_on
}

test "winding wakes nobody, sends nothing and moves no alarm" {
  before = after(unheard_finish + [:crash(:restraint, :before_save), :wait(each(500ms, 850ms))])
  var simulator = copy before, expected = before.site()
  simulator.run(:wind)
  expected.equipment.is_hook_on = false
  expect simulator.site() == expected and simulator.alarms == before.alarms

  var network_before = copy before.network
  for _ in 0..3 {
    expect simulator.network.next_arrival(1h) == network_before.next_arrival(1h)
  }
}

test "a trailer that's still held after a winding is caught, counting from the winding" {
  (commands, need, allowed): (List<Command>, Need, Duration) = each(
    (start_loading + [:jam, :finish], :leave, 1.3s),
    ([:arrive, :wait(100ms), :jam, :refuse, :wait(100ms)], :turn_away, 1.4s),
  )
  var simulator = after(commands + [:wait(5.3s), :wind])
  simulator.alarms = [1h; 3]
  expect simulator.run(:wait(10s)) fails Stop.stuck(_)
  expect simulator.now == 5.5s + allowed and simulator.deadline?.need == need
}

test "a hook that's wound off early stays off through a restart, and its trailer is cleared" {
  restart: List<Command> = each([], [:crash(:restraint, none), :restart(:restraint)])
  commands = unheard_finish + [:wind] + restart + [:check(:hook(false), none)]
  site = after(commands + [:check(:signal(:go), 1.3s)]).site()
  expect site.is_hook_jammed and not site.equipment.is_hook_on
}

test "a wound hook goes back on if it's freed before the restraint has heard from the door" {
  var simulator = after(unheard_finish + [:wind, each(Command.free, :recover)])
  expect simulator.site().equipment.is_hook_on
  simulator.run(:check(:signal(:go), 300ms))
}
