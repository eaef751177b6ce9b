// States that the bay recovers from any state, whatever order the controllers wake in and the
// messages arrive in. It assumes nothing about time, so it also holds for timers and networks that
// aren't the simulator's.
//
// This module is here for its claims, and only its tests run it. A scenario's `recover` command
// runs Simulator.recover.
must only panic explicitly

import ./bay { Bay }
import ./leads
import ./protocol { Message, Node }
import ./site { Event, Site }

// A controller wakes, or a message arrives. That may be any message that was ever sent.
pub type Turn = wake(Node) | deliver(Message)

// Brings every controller back, plays the turns, and returns how many whole rounds they made. A
// round lasts until each controller has woken, and each message that was sent in the round before
// has arrived. It may hold any number of other turns, so any recovered network keeps making rounds.
// A jammed hook is left as it is.
pub fn play_rounds(edit bay: Bay, turns: [Turn]) -> Int {
  // A finished or refused trailer gets to leave, unless the hook is jammed on.
  claim if result >= 4 and old bay.site.trailer?.crew == :finished {
    bay.allows(:leave) or leads.is_jammed_on(old bay.site)
  }

  claim if result >= 5 and old bay.site.trailer?.crew == :refused {
    bay.allows(:leave) or leads.is_jammed_on(old bay.site)
  }

  // Any other trailer gets to load, unless the hook is jammed off.
  claim if result >= 4 and old bay.site.trailer?.crew is some(:waiting | :loading) {
    bay.site.equipment.is_lamp_on or leads.is_jammed_off(old bay.site)
  }

  // An empty bay lets the next trailer in.
  claim if result >= 4 and old bay.site.trailer is none { bay.allows(:dock) }

  bring_back(edit bay, :door)
  bring_back(edit bay, :restraint)
  bring_back(edit bay, :dispatch)

  var rounds = 0, this_round = wakes(), next_round = wakes()
  for turn in turns {
    invariant leads.is_running(bay.site)
    invariant (bay.site.trailer is none) == (old bay.site.trailer is none)
    invariant (bay.site.trailer?.crew == :finished) == (old bay.site.trailer?.crew == :finished)
    invariant (bay.site.trailer?.crew == :refused) == (old bay.site.trailer?.crew == :refused)
    invariant leads.is_jammed_on(bay.site) == leads.is_jammed_on(old bay.site)
    invariant leads.is_jammed_off(bay.site) == leads.is_jammed_off(old bay.site)
    invariant if leads.is_owed(bay.site) {
      has_lead(this_round, bay.site, leads.longest_chain(bay.site) - rounds)
        or has_lead(next_round, bay.site, leads.longest_chain(bay.site) - 1 - rounds)
    }

    event: Event = match turn {
      :wake(node) => :wake(node)
      :deliver(message) => :deliver(message)
    }

    if not bay.allows(event) { continue }
    _ = this_round.swap_remove(event)
    if bay.apply(event) is :sent(message) { next_round.add(:deliver(message)) }
    if this_round.is_empty() {
      rounds += 1
      this_round = replace(edit next_round, wakes())
    }
  }

  rounds
}

fn bring_back(edit bay: Bay, node: Node) {
  if bay.site.power_of(node) is :failing(_) { _ = bay.apply(:crash(node)) }
  if bay.site.is_down(node) { _ = bay.apply(:restart(node)) }
}

fn wakes() -> Set<Event> {
  Set.of([Event.wake(:door), :wake(:restraint), :wake(:dispatch)])
}

spec fn has_lead(events: Set<Event>, site: Site, most: Int) -> Bool {
  any lead in events {
    leads.messages_after(lead, site) is some(count) and count <= most
  }
}
