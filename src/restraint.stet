// The restraint's rules. It hooks each trailer once, and lets go only when the door says that this
// visit's loading is over. There's deliberately no timeout: a silent door may still be loading.
must only panic explicitly

import ./protocol { Message, Visit }

// All that the restraint knows. It's saved before the hook moves or a message is sent.
pub data Restraint { visit: Visit = 0, is_holding: Bool = false }

// Handles a message, and returns the one to send.
pub fn Restraint.receive(edit self, message: Message) -> Message? {
  match message.kind {
    :docked if message.visit > @visit => {
      @visit = message.visit
      @is_holding = true
      Message { kind: :hooked, visit: @visit }
    }
    :docked if message.visit == @visit and not @is_holding => {
      Message { kind: :released, visit: @visit }
    }
    :closed if message.visit == @visit and @is_holding => {
      @is_holding = false
      Message { kind: :released, visit: @visit }
    }
    else => none
  }
}

// Returns the question to repeat, if the door hasn't answered it yet.
pub fn Restraint.wake(self) -> Message? {
  if @is_holding { Message { kind: :hooked, visit: @visit } } else { none }
}

// Reads the hook's sensor just before a message goes out, and returns the one that's really sent.
// What was saved only says where the hook should be.
pub fn report(message: Message, is_hook_on: Bool) -> Message? {
  match message.kind {
    :hooked if not is_hook_on => Message { kind: :jammed, visit: message.visit }
    :released if is_hook_on => none
    else => message
  }
}
