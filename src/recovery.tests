import random
import ./protocol { Kind }

// One whole round: each controller wakes, and every message of the first two visits arrives.
fn round() -> List<Turn> {
  Node.all.map(node => Turn.wake(node))
    + [1, 2].flat_map(visit => Kind.all.map(kind => Turn.deliver(Message { kind, visit })))
}

test "recovery alone takes trailers through, though every message before it is lost" (seed: u64) {
  var bay = Bay.new(), rng = random.new(seed)
  for _ in 0..2 {
    for event in [Event.dock, :finish, :leave] {
      _ = bay.apply(event)
      for node in Node.all {
        _ = bay.apply(:wake(node))
        _ = bay.apply(if rng.chance(0.5) { :crash(node) } else { :fail_at(node, :before_send) })
      }

      var turns = List<Turn>()
      for _ in 0..4 {
        var shuffled = round()
        rng.shuffle(edit shuffled)
        turns.append(shuffled)
      }

      expect play_rounds(edit bay, turns) >= 4
    }
  }

  expect bay.site.departures == 2
}

test "a round waits for every controller, and for the messages of the round before" {
  waking = Node.all.map(node => Turn.wake(node))
  docked = Turn.deliver(Message { kind: :docked, visit: 1 })
  (turns, rounds) = each(
    (waking[1..] + waking[1..], 0),
    (waking + waking + waking, 1),
    (waking + [docked], 1),
    (waking + [docked] + waking, 2),
  )
  var bay = Bay.new()
  _ = bay.apply(:dock)
  expect play_rounds(edit bay, turns) == rounds
}

test "recovery clears a refused trailer with the hook jammed off, but not jammed on" {
  is_hook_on = each(true, false)
  var bay = Bay.new()
  _ = bay.apply(:dock)
  if is_hook_on {
    _ = play_rounds(edit bay, [:wake(:dispatch), :deliver(Message { kind: :docked, visit: 1 })])
  }

  for event in [Event.jam, :refuse] { _ = bay.apply(event) }

  expect play_rounds(edit bay, List.filled(5, round()).join([])) >= 5
  expect bay.allows(:leave) == not is_hook_on
}
