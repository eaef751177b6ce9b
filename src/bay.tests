import ./protocol { Kind, Node }

// Applies an event, and then delivers each message that follows from it.
fn Bay.play(edit self, event: Event) {
  var next = @apply(event)
  while next is some(message) { next = @apply(:deliver(message)) }
}

test "the network can't invent a message" {
  var bay = Bay.new()
  bay.play(:dock)
  bay.play(:wake(:dispatch))
  expect bay.allows(:deliver(Message { kind: :hooked, visit: 1 }))
  expect not bay.allows(:deliver(Message { kind: :closed, visit: 1 }))
}

test "the last trailer's messages change nothing at any point of a visit, even after a restart" {
  // The hook sticks at first, so that each visit sends every kind of message.
  events: List<Event> = [
    :jam,
    :dock,
    :wake(:dispatch),
    :free,
    :wake(:restraint),
    :finish,
    :wake(:door),
    :leave,
    :wake(:dispatch),
  ]
  var bay = Bay.new()
  for event in events { bay.play(event) }
  for event in events[..each(0..=events.size)] { bay.play(event) }
  for node in Node.all {
    bay.play(:crash(node))
    bay.play(:restart(node))
  }

  before = bay.site
  bay.play(:deliver(Message { kind: each(Kind.all), visit: 1 }))
  expect bay.site == before
}
