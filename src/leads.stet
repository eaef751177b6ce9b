// Says why the bay can't get stuck, in whatever order things happen. While the controllers owe a
// trailer something, one of them has only to wake to start a chain of messages that delivers it. A
// *lead* is that wake, or the arrival of a message in that chain. Bay.apply claims that no other
// wake or message spoils a lead, and the proofs of recovery count the leads down.
import ./protocol { Message }
import ./site { Event, Site }

// The bay has yet to be opened, or its trailer has yet to be allowed to load or to leave and no
// jam is in the way.
pub spec fn is_owed(site: Site) -> Bool {
  trailer = site.trailer else return site.equipment.signal is not :enter
  if trailer.crew is :waiting { return not is_jammed_off(site) }
  trailer.crew is :finished | :refused and not trailer.is_cleared and not is_jammed_on(site)
}

pub spec fn is_jammed_on(site: Site) -> Bool { site.is_hook_jammed and site.equipment.is_hook_on }

pub spec fn is_jammed_off(site: Site) -> Bool {
  site.is_hook_jammed and not site.equipment.is_hook_on
}

// The most messages that a chain can take. A refused trailer's may have to open its visit first.
pub spec fn longest_chain(site: Site) -> Int {
  if site.trailer?.crew == :refused { 4 } else { 3 }
}

// No controller is down, or set to crash.
pub spec fn is_running(site: Site) -> Bool {
  site.power[0] is :up and site.power[1] is :up and site.power[2] is :up
}

// The most messages that have to arrive after this event, or none if it isn't a lead.
pub spec fn messages_after(lead: Event, site: Site) -> Int? {
  saved = site.saved
  if lead == first_lead(site) { return longest_chain(site) }
  :deliver(message) = lead else return none
  if saved.dispatch.phase is not :occupied or message.visit != saved.dispatch.visit { return none }

  is_holding = saved.restraint.is_holding
  is_refused = site.trailer?.crew == :refused
  match message.kind {
    :docked if is_refused and saved.restraint.visit < message.visit => 3
    :docked if not is_holding => 1
    :hooked if is_holding and saved.door.visit < message.visit and not is_refused => 0
    :jammed if saved.door.visit < message.visit and not is_refused => none
    :hooked | :jammed if is_holding and not saved.door.permits_loading => 2
    :closed if is_holding => 1
    :released => 0
    else => none
  }
}

// Wakes the controller whose turn it is to ask, or to read its sensor.
pub spec fn first_lead(site: Site) -> Event {
  if site.saved.door.permits_loading { return :wake(:door) }
  if site.saved.restraint.is_holding { :wake(:restraint) } else { :wake(:dispatch) }
}

// After a step, the lead is still to come and as good as ever, or the step sent a closer one.
pub spec fn is_kept(lead: Event, before: Site, event: Event, after: Site, sent: Message?) -> Bool {
  count = messages_after(lead, before) else return true
  if event != lead and messages_after(lead, after) == count { return true }
  sent is some(message) and messages_after(:deliver(message), after) is some(left) and left < count
}
