// What a trailer is waiting for the controllers to do. Once the faults are over, the simulator
// holds them to a deadline for it.
import ./site { Site, Trailer }

pub table Need | meaning: Str {
  dock         | "a queued trailer wasn't let into the empty bay"
  load         | "a docked trailer wasn't permitted to load"
  leave        | "a finished trailer wasn't cleared to leave"
  turn_away    | "a refused trailer wasn't cleared to leave"
}

// Returns none while it's up to the crew or a driver to act, or a jammed hook is in the way.
pub fn need_at(site: Site, has_queue: Bool) -> Need? {
  trailer = site.trailer else return if has_queue { :dock } else { none }
  is_jammed_on = site.is_hook_jammed and site.equipment.is_hook_on
  is_jammed_off = site.is_hook_jammed and not site.equipment.is_hook_on
  match trailer.crew {
    :waiting => if is_jammed_off { none } else { :load }
    :loading => none
    :finished => if trailer.is_cleared or is_jammed_on { none } else { :leave }
    :refused => if trailer.is_cleared or is_jammed_on { none } else { :turn_away }
  }
}

test need_at {
  Site {}, false                                      => none
  Site {}, true                                       => :dock
  Site { trailer: Trailer { crew: :waiting } }, true  => :load
  Site { trailer: Trailer { crew: :loading } }, true  => none
  Site { trailer: Trailer { crew: :finished } }, true => :leave
  Site { trailer: Trailer { crew: :finished, is_cleared: true } }, true => none
  Site { trailer: Trailer { crew: :refused } }, true  => :turn_away
  Site { trailer: Trailer { crew: :refused, is_cleared: true } }, true => none
}
