import ./protocol { Kind }

test "the door permits loading from when the hook is on until the crew finishes" {
  var door = Door {}
  expect door.receive(Message { kind: :hooked, visit: 1 }, is_refused: false) is none
  expect door.wake(is_crew_done: false) is none
  expect door == Door { visit: 1, permits_loading: true }

  expect door.wake(is_crew_done: true) == Message { kind: :closed, visit: 1 }
  expect door == Door { visit: 1, permits_loading: false }
}

test "a repeated question is answered only when loading is over, and doesn't reopen the door" {
  permits_loading = each(true, false)
  var door = Door { visit: 2, permits_loading }
  answer =
    door.receive(Message { kind: each(:hooked, :jammed), visit: 2 }, is_refused: each(true, false))
  expect answer == if permits_loading { none } else { Message { kind: :closed, visit: 2 } }
  expect door == Door { visit: 2, permits_loading }
}

test "the door ignores an earlier visit" {
  before = Door { visit: 2, permits_loading: each(true, false) }
  var door = copy before
  expect door.receive(Message { kind: each(Kind.all), visit: 1 }, is_refused: each(true, false))
    is none
  expect door == before
}

test "the door closes a refused trailer's visit without permitting loading" {
  var door = Door { visit: 1 }
  answer = door.receive(Message { kind: each(:hooked, :jammed), visit: 2 }, is_refused: true)
  expect answer == Message { kind: :closed, visit: 2 }
  expect door == Door { visit: 2, permits_loading: false }
}

test "a jam doesn't open or close a visit that the crew hasn't refused" {
  var door = Door { visit: 1 }
  expect door.receive(Message { kind: :jammed, visit: 2 }, is_refused: false) is none
  expect door == Door { visit: 1 }
}
