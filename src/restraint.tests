import ./protocol { Kind }

test "the restraint holds, and keeps asking, until the door has closed" {
  var restraint = Restraint {}
  hooked = Message { kind: :hooked, visit: 1 }
  expect restraint.receive(Message { kind: :docked, visit: 1 }) == hooked
  expect restraint.receive(Message { kind: :docked, visit: 1 }) is none
  expect restraint.wake() == hooked and restraint.is_holding

  expect restraint.receive(Message { kind: :closed, visit: 1 })
    == Message { kind: :released, visit: 1 }
  expect restraint.wake() is none and not restraint.is_holding
}

test "a repeated question is answered again, and doesn't hook a released trailer" {
  var restraint = Restraint { visit: 2, is_holding: false }
  expect restraint.receive(Message { kind: :docked, visit: 2 })
    == Message { kind: :released, visit: 2 }
  expect not restraint.is_holding
}

test "the restraint ignores an earlier visit" {
  before = Restraint { visit: 2, is_holding: each(true, false) }
  var restraint = copy before
  expect restraint.receive(Message { kind: each(Kind.all), visit: 1 }) is none
  expect restraint == before
}

test report {
  Message { kind: :hooked, visit: 2 }, true    => Message { kind: :hooked, visit: 2 }
  Message { kind: :hooked, visit: 2 }, false   => Message { kind: :jammed, visit: 2 }
  Message { kind: :released, visit: 2 }, true  => none
  Message { kind: :released, visit: 2 }, false => Message { kind: :released, visit: 2 }
}
