import ./protocol { Kind }

test "the door permits loading from when the hook is on until the crew finishes" {
  var door = Door {}
  expect door.receive(Message { kind: :hooked, visit: 1 }) is none
  expect door.wake(is_crew_finished: false) is none
  expect door == Door { visit: 1, permits_loading: true }

  expect door.wake(is_crew_finished: true) == Message { kind: :closed, visit: 1 }
  expect door == Door { visit: 1, permits_loading: false }
}

test "a repeated question is answered only when loading is over, and doesn't reopen the door" {
  permits_loading = each(true, false)
  var door = Door { visit: 2, permits_loading }
  answer = door.receive(Message { kind: :hooked, visit: 2 })
  expect answer == if permits_loading { none } else { Message { kind: :closed, visit: 2 } }
  expect door == Door { visit: 2, permits_loading }
}

test "the door ignores an earlier visit" {
  before = Door { visit: 2, permits_loading: each(true, false) }
  var door = copy before
  expect door.receive(Message { kind: each(Kind.all), visit: 1 }) is none
  expect door == before
}
