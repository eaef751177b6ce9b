// The terms in the bay's claims.
part of bay

// A controller's saved decision counts as well as its equipment, since a restart would act on it.
spec fn is_loading_permitted(site: Site) -> Bool {
  site.saved.door.permits_loading or site.equipment.is_lamp_on
}

spec fn is_departure_authorized(site: Site) -> Bool {
  site.saved.dispatch.phase is :cleared
    or site.equipment.signal is :go
    or site.trailer?.is_cleared == true
}

spec fn has_same_trailer(before: Site, after: Site) -> Bool {
  (after.trailer is none) == (before.trailer is none)
    and (after.trailer?.crew == :finished) == (before.trailer?.crew == :finished)
}

spec fn actor(event: Event) -> Node? {
  match event {
    :wake(node) => node
    :deliver(message) => message.kind.to
    else => none
  }
}

spec fn has_same_memory(node: Node, before: Saved, after: Saved) -> Bool {
  match node {
    :door => after.door == before.door
    :restraint => after.restraint == before.restraint
    :dispatch => after.dispatch == before.dispatch
  }
}

// How many decisions have been saved. A whole visit counts as seven.
spec fn progress(site: Site) -> Int {
  saved = site.saved
  by_door = 2 * saved.door.visit - if saved.door.permits_loading { 1 } else { 0 }
  by_restraint = 2 * saved.restraint.visit - if saved.restraint.is_holding { 1 } else { 0 }
  left_to_dispatch = match saved.dispatch.phase {
    :occupied => 2
    :cleared => 1
    :vacant => 0
  }

  by_door + by_restraint + 3 * saved.dispatch.visit - left_to_dispatch
}

// A visit opens at dispatch, the restraint and the door in turn, and closes in the opposite order.
spec fn controllers_agree(site: Site) -> Bool {
  door = site.saved.door
  restraint = site.saved.restraint
  dispatch = site.saved.dispatch
  is_door_done = door.visit == restraint.visit and not door.permits_loading
  is_restraint_done = restraint.visit == dispatch.visit and not restraint.is_holding

  door_follows = door.visit == restraint.visit
    or (door.visit == restraint.visit - 1 and not door.permits_loading)
  restraint_follows = restraint.visit == dispatch.visit
    or (restraint.visit == dispatch.visit - 1 and not restraint.is_holding)

  door_follows
    and restraint_follows
    and (restraint.is_holding or is_door_done)
    and (dispatch.phase is :occupied or is_restraint_done)
}

// Equipment shows what its controller saved, unless that's down. Each part gives its exceptions.
spec fn equipment_agrees(site: Site) -> Bool {
  lamp_agrees(site) and hook_agrees(site) and signal_agrees(site)
}

// The lamp may be off as soon as the crew has finished or refused, before the door has saved that.
spec fn lamp_agrees(site: Site) -> Bool {
  is_door_open = site.saved.door.permits_loading and not site.is_down(:door)
  if site.equipment.is_lamp_on { return is_door_open }
  not is_door_open or site.trailer?.crew is some(:finished | :refused)
}

// A crash or a jam can leave the hook behind, but then no other controller has heard that it moved.
spec fn hook_agrees(site: Site) -> Bool {
  saved = site.saved
  is_hook_on = site.equipment.is_hook_on
  may_be_behind = site.is_down(:restraint) or site.is_hook_jammed
  is_restraint_engaged =
    saved.dispatch.phase is :occupied and saved.restraint.visit == saved.dispatch.visit

  (may_be_behind or is_hook_on == saved.restraint.is_holding)
    and (is_hook_on or not saved.door.permits_loading)
    and (is_restraint_engaged or not is_hook_on)
}

// The signal may say "stop" for a docking or a departure that dispatch has yet to save.
spec fn signal_agrees(site: Site) -> Bool {
  signal = site.equipment.signal
  if site.is_down(:dispatch) { return signal is :dark }
  match site.saved.dispatch.phase {
    :vacant => signal is :enter or (signal is :stop and site.trailer is not none)
    :occupied => signal is :stop
    :cleared => signal is :go or (signal is :stop and site.trailer is none)
  }
}

// The visit that dispatch has open belongs to the trailer that's really in the bay.
spec fn trailer_agrees(site: Site) -> Bool {
  door = site.saved.door
  dispatch = site.saved.dispatch
  trailer =
    site.trailer else return dispatch.phase is not :occupied and dispatch.visit == site.departures
  if dispatch.phase is :vacant {
    return dispatch.visit == site.departures
      and trailer.crew is :waiting | :refused
      and not trailer.is_cleared
  }

  crew_agrees = if door.visit < dispatch.visit {
    trailer.crew is :waiting | :refused
  } else if door.permits_loading {
    trailer.crew is not :waiting or site.is_down(:door)
  } else {
    trailer.crew is :finished | :refused
  }

  dispatch.visit == site.departures + 1
    and crew_agrees
    and (if trailer.is_cleared {
      dispatch.phase is :cleared
    } else {
      site.equipment.signal is not :go
    })
}

// Once a message has been sent, what it says stays true for good, or its visit is over.
spec fn is_still_true(message: Message, site: Site) -> Bool {
  door = site.saved.door
  restraint = site.saved.restraint
  is_hook_on = site.equipment.is_hook_on
  visit = message.visit

  match message.kind {
    :docked => visit <= site.saved.dispatch.visit
    :hooked => visit <= door.visit or (visit == restraint.visit and is_hook_on)
    :jammed => visit <= restraint.visit
    :closed => visit < door.visit or (visit == door.visit and not door.permits_loading)
    :released => visit < restraint.visit
      or (visit == restraint.visit and not restraint.is_holding and not is_hook_on)
  }
}
