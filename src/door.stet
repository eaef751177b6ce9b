// The door's rules. It permits loading once for each visit, after it hears that the hook is on,
// unless the crew has refused the trailer.
must only panic explicitly

import ./protocol { Message, Visit }

// All that the door knows. It's saved before the lamp changes or a message is sent.
pub data Door { visit: Visit = 0, permits_loading: Bool = false }

// Handles a message, reading the crew's "refused" switch, and returns the one to send.
pub fn Door.receive(edit self, message: Message, is_refused: Bool) -> Message? {
  if message.kind is not :hooked | :jammed or message.visit < @visit { return none }
  if message.visit > @visit {
    if message.kind is :jammed and not is_refused { return none }
    @visit = message.visit
    @permits_loading = not is_refused
  }

  if @permits_loading { none } else { Message { kind: :closed, visit: @visit } }
}

// Reads the crew's switches, and returns the message to send. They're done if either one is set.
pub fn Door.wake(edit self, is_crew_done: Bool) -> Message? {
  if not (@permits_loading and is_crew_done) { return none }
  @permits_loading = false
  Message { kind: :closed, visit: @visit }
}

// What was saved isn't enough to light the lamp, since the crew can finish or refuse while the door
// is down.
pub fn Door.lights_lamp(self, is_crew_done: Bool) -> Bool { @permits_loading and not is_crew_done }
