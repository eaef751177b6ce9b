import ./protocol { Kind }

test "dispatch numbers each visit, and keeps asking until the hook is off" {
  var dispatch = Dispatch {}
  for visit in 1..=2 {
    expect dispatch.wake(is_trailer_present: false) is none
    expect dispatch.signal(is_trailer_present: false) == :enter

    for _ in 0..2 {
      expect dispatch.wake(is_trailer_present: true) == Message { kind: :docked, visit }
      expect dispatch.signal(is_trailer_present: true) == :stop
    }

    dispatch.receive(Message { kind: :released, visit })
    expect dispatch.wake(is_trailer_present: true) is none
    expect dispatch.signal(is_trailer_present: true) == :go
  }
}

test "a repeated answer doesn't clear an empty bay" {
  var dispatch = Dispatch { visit: 1, phase: :vacant }
  dispatch.receive(Message { kind: :released, visit: 1 })
  expect dispatch.phase == :vacant
}

test "dispatch ignores an earlier visit" {
  before = Dispatch { visit: 2, phase: each(Phase.all) }
  var dispatch = copy before
  dispatch.receive(Message { kind: each(Kind.all), visit: 1 })
  expect dispatch == before
}
