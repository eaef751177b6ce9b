// States that the bay can't get stuck, as a function whose claims are proved for every state that a
// bay can be in. The simulator doesn't call it, but gets the same effect from its timers.
must only panic explicitly

import ./bay { Bay }
import ./protocol { Node }

// Brings every controller back, and then wakes each one once, on a network that loses nothing.
pub fn recover(edit bay: Bay) {
  // A finished trailer gets to leave.
  claim if old bay.site.trailer?.crew == :finished { bay.allows(:leave) }

  // A trailer that hasn't finished gets to load.
  claim if old bay.site.trailer is some(trailer) and trailer.crew is not :finished {
    bay.site.equipment.is_lamp_on
  }

  // An empty bay lets the next trailer in.
  claim if old bay.site.trailer is none { bay.allows(:dock) }

  bring_back(edit bay, :door)
  bring_back(edit bay, :restraint)
  bring_back(edit bay, :dispatch)
  exchange(edit bay, :door)
  exchange(edit bay, :restraint)
  exchange(edit bay, :dispatch)
}

fn bring_back(edit bay: Bay, node: Node) {
  if bay.site.power_of(node) is :failing(_) { _ = bay.apply(:crash(node)) }
  if bay.site.is_down(node) { _ = bay.apply(:restart(node)) }
}

// Wakes a controller, and passes on its message and the two that can follow from it.
fn exchange(edit bay: Bay, node: Node) {
  proved require not bay.site.is_down(node)

  first = bay.apply(:wake(node)) else return
  second = bay.apply(:deliver(first)) else return
  third = bay.apply(:deliver(second)) else return
  _ = bay.apply(:deliver(third))
}
