// The simulator's safety check, which looks at every step. It's written from rules 1 to 6 in
// NOTES.md and shares no code with the proof, so it still catches a change to the controllers that
// nobody has tried to prove. It leaves rules 7 and 8, on a wound hook and the signal, to the proof.
import ./site { Event, Outgoing, Site }

pub data Step { before: Site, event: Event, after: Site, outgoing: Outgoing = :nothing }

pub table Violation     | meaning: Str {
  cleared_while_loading | "departure is authorized while loading is permitted"
  loading_unhooked      | "loading is permitted or under way without the hook"
  released_unconfirmed  | "the hook came off before the door confirmed that loading is over"
  cleared_too_soon      | "the trailer is cleared to leave before it's loaded and off the hook"
  old_message_acted_on  | "a message from an earlier visit changed something"
  lamp_relit            | "the lamp came back on after the crew had finished"
  lamp_on_when_refused  | "the lamp is on for a refused trailer"
  cleared_unconfirmed   | "departure was authorized before the door had closed this visit"
}

// Remembers the last visit that the door was heard to close while that visit lasted.
pub type Watcher { closed_visit: Int = 0 }

pub fn Watcher.new() -> Watcher { Watcher {} }

// Returns the first rule that the step breaks.
pub fn Watcher.inspect(edit self, step: Step) -> Violation? {
  visit = step.before.trailer_number()
  if step.outgoing is :sent(message) and message.kind is :closed and message.visit == visit {
    @closed_visit = visit
  }

  if violation_at(step.after) is some(violation) { return violation }

  has_released = step.before.equipment.is_hook_on and not step.after.equipment.is_hook_on
  if has_released and @closed_visit != visit { return :released_unconfirmed }

  sends_news = step.outgoing is :sent(message) and message.visit > step.before.departures
  has_effect = step.after != step.before or sends_news
  if step.delivers_old_message() and has_effect { return :old_message_acted_on }

  has_lit = step.after.equipment.is_lamp_on and not step.before.equipment.is_lamp_on
  if has_lit and step.before.trailer?.crew == :finished { return :lamp_relit }

  has_cleared = may_leave(step.after) and not may_leave(step.before)
  if has_cleared and @closed_visit != visit { return :cleared_unconfirmed }
  none
}

// A message is old once its trailer has left.
pub fn Step.delivers_old_message(self) -> Bool {
  @event is :deliver(message) and message.visit <= @before.departures
}

fn violation_at(site: Site) -> Violation? {
  equipment = site.equipment
  crew = site.trailer?.crew
  is_driver_cleared = site.trailer?.is_cleared == true
  may_load = equipment.is_lamp_on or site.saved.door.permits_loading

  if may_load and may_leave(site) { return :cleared_while_loading }
  if (may_load or crew == :loading) and not equipment.is_hook_on { return :loading_unhooked }
  is_crew_done = crew == :finished or crew == :refused
  if is_driver_cleared and (not is_crew_done or equipment.is_hook_on) { return :cleared_too_soon }
  if crew == :refused and equipment.is_lamp_on { return :lamp_on_when_refused }
  none
}

fn may_leave(site: Site) -> Bool {
  site.equipment.signal is :go
    or site.saved.dispatch.phase is :cleared
    or site.trailer?.is_cleared == true
}
