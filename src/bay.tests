import ./helpers { play }
import ./protocol { Kind, Node }

test "the network can't invent a message" {
  var bay = Bay.new()
  play(edit bay, :dock)
  play(edit bay, :wake(:dispatch))
  expect bay.allows(:deliver(Message { kind: :hooked, visit: 1 }))
  expect not bay.allows(:deliver(Message { kind: :closed, visit: 1 }))
}

test "the last trailer's messages change nothing at any point of a visit, even after a restart" {
  // The hook sticks at first, so that each visit sends every kind of message.
  events: List<Event> = [
    :jam,
    :dock,
    :wake(:dispatch),
    :free,
    :wake(:restraint),
    :finish,
    :wake(:door),
    :leave,
    :wake(:dispatch),
  ]
  var bay = Bay.new()
  for event in events { play(edit bay, event) }
  for event in events[..each(0..=events.size)] { play(edit bay, event) }
  for node in Node.all {
    play(edit bay, :crash(node))
    play(edit bay, :restart(node))
  }

  before = bay.site
  play(edit bay, :deliver(Message { kind: each(Kind.all), visit: 1 }))
  expect bay.site == before
}
