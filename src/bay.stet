// A site, together with every message that has been sent there. The only limit on the network is
// that it can't invent a message: any one that was ever sent may arrive at any time, any number of
// times, or never. So the claims here cover every mix of losses, delays, repeats and crashes,
// with the hook jamming and being freed at any point, or wound off once loading is over.
//
// The rules are numbered as in NOTES.md. Those about a state are claimed of Bay, and those about a
// change are claimed of Bay.apply.
must only panic explicitly

part bay_terms

import ./leads
import ./protocol { Message, Node }
import ./site { Equipment, Event, Obstacle, Outgoing, Saved, Site }

pub type Bay { pub readonly site: Site = Site {}, sent: Set<Message> = Set() }
  // Rule 1: Departure is never authorized while loading is permitted.
  claim not (is_loading_permitted(@site) and is_departure_authorized(@site))
  // Rule 2: The hook is on whenever loading is permitted.
  claim if is_loading_permitted(@site) { @site.equipment.is_hook_on }
  // Rules 2 and 3: A trailer with a forklift inside is hooked, and its driver hasn't been told to
  // go.
  claim if @site.trailer is some(trailer) and trailer.crew is :loading {
    @site.equipment.is_hook_on and not trailer.is_cleared
  }
  // Rule 3: A trailer that's cleared has been loaded or refused, and is off the hook. It counts as
  // cleared as soon as dispatch has saved that, whether or not its driver has seen "go".
  claim if @site.trailer is some(trailer) and is_departure_authorized(@site) {
    trailer.crew is :finished | :refused and not @site.equipment.is_hook_on
  }
  // Rule 3: The door has closed the visit of a trailer that's cleared, and has said so.
  claim if @site.trailer is not none and is_departure_authorized(@site) {
    @site.saved.door.visit == @site.departures + 1
      and not @site.saved.door.permits_loading
      and @sent.has(Message { kind: :closed, visit: @site.saved.door.visit })
  }
  // Rule 6: The lamp is off for a trailer that has been refused, or still can be.
  claim if @site.trailer?.crew is some(:waiting | :refused) { not @site.equipment.is_lamp_on }
  // The rest say why those hold after every event.
  claim controllers_agree(@site) and equipment_agrees(@site) and trailer_agrees(@site)
  claim every message in @sent { is_still_true(message, @site) }
  // The restraint has let go only of a visit that the door has confirmed.
  claim if @site.saved.restraint.visit > 0 and not @site.saved.restraint.is_holding {
    @sent.has(Message { kind: :closed, visit: @site.saved.restraint.visit })
  }

pub fn Bay.new() -> Bay { Bay {} }

pub fn Bay.was_sent(self, message: Message) -> Bool { @sent.has(message) }

// The claims on a Bay would hold trivially if this refused the events that put them at risk.
pub fn Bay.allows(self, event: Event) -> Bool {
  // Any message that was ever sent may arrive, and a controller that's up may crash at any point.
  claim if event is :deliver(message) { result == @was_sent(message) }
  claim if event is :crash(node) | :fail_at(node, _) { result == not @site.is_down(node) }

  // The hook may jam in any position, and the crew may refuse whatever is down or jammed.
  claim if event is :jam { result == not @site.is_hook_jammed }
  claim if event is :refuse { result == (@site.trailer?.crew == :waiting) }

  // A hook that's jammed on may be wound off as soon as the door has confirmed, whatever is down.
  claim if event is :wind {
    result
      == (leads.is_jammed_on(@site)
        and @was_sent(Message { kind: :closed, visit: @site.departures + 1 }))
  }

  // A driver may pull away on a "go", and the next may dock on an "enter", whatever else is so.
  claim if event is :leave and @site.trailer is not none and @site.equipment.signal is :go {
    result
  }

  claim if event is :dock and @site.trailer is none and @site.equipment.signal is :enter { result }

  @obstacle_to(event) is none
}

// This is inline because every step asks it, and hardly any needs the reason.
pub inline fn Bay.obstacle_to(self, event: Event) -> Obstacle? {
  match event {
    :deliver(message) => if @was_sent(message) { none } else { :never_sent(message) }
    :wind => @obstacle_to_winding()
    else => @site.obstacle_to(event)
  }
}

// The crank is for a hook that's jammed on. Even by hand, that may not come off until the door has
// confirmed that loading is over.
fn Bay.obstacle_to_winding(self) -> Obstacle? {
  if not @site.is_hook_jammed { return :not_jammed }
  if not @site.equipment.is_hook_on { return :already_off }
  if not @was_sent(Message { kind: :closed, visit: @site.trailer_number() }) { return :unconfirmed }
  none
}

pub fn Bay.apply(edit self, event: Event) -> Outgoing {
  require @allows(event)

  // --- The owner's safety rules ---

  // Rule 2: The hook comes off only after the door has confirmed that this trailer's loading is
  // over.
  claim if old @site.equipment.is_hook_on and not @site.equipment.is_hook_on {
    (old self).was_sent(Message { kind: :closed, visit: @site.trailer_number() })
  }

  // Rule 4: A message from the visit of a trailer that has left changes nothing, and any answer to
  // it is just as old.
  claim if event is :deliver(message) and message.visit <= old @site.departures {
    @site == old @site and (result.message() is none or result.message()?.visit == message.visit)
  }

  // Rule 4: A message carries the number of the latest trailer to dock, or of an earlier one. So
  // once a trailer has left, all that was sent during its visit counts as old.
  claim if result is :sent(message) {
    message.visit <= @site.departures + if @site.trailer is none { 0 } else { 1 }
  }

  // Rule 5: Once the crew has finished a trailer, a lamp that's off stays off until that trailer
  // has left.
  claim if old @site.trailer?.crew == :finished {
    (@site.trailer?.crew == :finished or event is :leave)
      and (old @site.equipment.is_lamp_on or not @site.equipment.is_lamp_on)
  }

  // Rule 6, after the refusal: A trailer is refused just by the crew, and stays so until it has
  // left.
  claim (@site.trailer?.crew == :refused)
    == (event is :refuse or (old @site.trailer?.crew == :refused and event is not :leave))

  // Rule 6, before the refusal: A trailer whose lamp has been on never goes back to waiting, so it
  // can't be refused.
  claim if @site.trailer?.crew == :waiting { event is :dock or old @site.trailer?.crew == :waiting }

  // Rule 7: A jammed hook stays where it is until it's freed, unless it's wound off. Then it stays
  // off.
  claim @site.is_hook_jammed == (event is :jam or (old @site.is_hook_jammed and event is not :free))
  claim if @site.is_hook_jammed {
    @site.equipment.is_hook_on == (old @site.equipment.is_hook_on and event is not :wind)
  }

  // Rule 8: The signal never turns to "enter" while a trailer is in the bay, or to "go" while it's
  // empty.
  claim if @site.equipment.signal != old @site.equipment.signal {
    @site.equipment.signal != if @site.trailer is none { :go } else { :enter }
  }

  // --- Facts about the model, which show that it doesn't keep the rules by cheating ---

  // The network forgets no message, and invents none.
  claim every message: Message {
    @was_sent(message) == ((old self).was_sent(message) or result == :sent(message))
  }

  // Only the controller that woke or was sent to can save or send, and only if it's up.
  claim every node: Node {
    if actor(event) != node or (old @site).is_down(node) {
      has_same_memory(node, old @site.saved, @site.saved) and result.message()?.kind.from != node
    }
  }

  // Winding moves the hook and nothing else, and only for a trailer that the crew is done with.
  claim if event is :wind {
    @site == Site { ..old @site, equipment: Equipment { ..old @site.equipment, is_hook_on: false } }
      and @site.trailer?.crew is some(:finished | :refused)
  }

  // --- Steps toward rule 9, which recovery.stet and simulator.stet claim ---

  // No crash or stray message takes back a decision that has been saved.
  claim progress(@site) >= progress(old @site)

  // While every controller runs, no wake or message stops one, or docks, finishes or removes a
  // trailer.
  claim if leads.is_running(old @site) and event is :wake(_) | :deliver(_) {
    leads.is_running(@site) and has_same_trailer(old @site, @site)
  }

  // Nor does one make a trailer wait anew, or set back one that's waiting. That includes the
  // messages that come late or twice.
  claim if leads.is_running(old @site)
      and event is :wake(_) | :deliver(_)
      and leads.is_owed(@site) {
    leads.is_owed(old @site) and every lead: Event {
      leads.is_kept(lead, old @site, event, @site, result.message())
    }
  }

  outgoing = @site.apply(event)
  if outgoing is :sent(message) { @sent.add(message) }
  outgoing
}
