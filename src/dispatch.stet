// Yard dispatch's rules. It lets one trailer in at a time, numbers its visit, and authorizes its
// departure when the restraint says that this visit's hook is off.
must only panic explicitly

import ./protocol { Message, Visit }

// What dispatch shows to drivers. It's dark only while dispatch is down.
pub type Signal = dark | enter | stop | go

pub type Phase = vacant | occupied | cleared

// All that dispatch knows. It's saved before the signal changes or a message is sent.
pub data Dispatch { visit: Visit = 0, phase: Phase = :vacant }

// Handles a message. None of them needs an answer.
pub fn Dispatch.receive(edit self, message: Message) {
  if message.kind is :released and message.visit == @visit and @phase is :occupied {
    @phase = :cleared
  }
}

// Reads the bay's sensor, and returns the question to send or repeat. Dispatch has to see the bay
// empty before it lets the next trailer in, so that one can't inherit another's clearance.
pub fn Dispatch.wake(edit self, is_trailer_present: Bool) -> Message? {
  if @phase is :vacant and is_trailer_present {
    @visit += 1
    @phase = :occupied
  } else if @phase is :cleared and not is_trailer_present {
    @phase = :vacant
  }

  if @phase is :occupied { Message { kind: :docked, visit: @visit } } else { none }
}

// What was saved isn't enough to wave a driver on, since a trailer may have docked just before a
// crash, or left during one.
pub fn Dispatch.signal(self, is_trailer_present: Bool) -> Signal {
  match @phase {
    :vacant if not is_trailer_present => :enter
    :cleared if is_trailer_present => :go
    else => :stop
  }
}
