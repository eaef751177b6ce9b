// The terms in the simulator's claims. They restate when the deadline runs and how long it is, and
// mustn't call the code that decides those.
part of simulator

// Where Durations stop counting. No deadline that far off can be missed.
const end_of_time = 1 << 60

// True of a new simulator, and after every command that doesn't stop the run.
pub spec fn Simulator.is_sound(self) -> Bool {
  @is_on_course(none) and @deadline?.need == @need_due() and not @keeps_queue_waiting()
}

// The faults are over: every controller is running, and the network can't lose a message.
pub spec fn Simulator.is_calm(self) -> Bool {
  leads.is_running(@bay.site) and @network.delivers_within() is not none
}

// What the controllers are being timed on.
pub spec fn Simulator.need_due(self) -> Need? {
  if not @is_calm() or (@bay.site.trailer is none and @queued_trailers == 0) { return none }
  next_need(@bay.site)
}

// One second, and three of the longest delays, or four for a refused trailer.
pub spec fn Simulator.micros_allowed(self) -> Int {
  if @bay.site.trailer?.crew == :refused { return 1_000_000 + 4 * @longest_micros() }
  1_000_000 + 3 * @longest_micros()
}

pub spec fn is_met(need: Need, site: Site) -> Bool {
  trailer = site.trailer else return false
  match need {
    :dock => true
    :load => trailer.crew is :loading | :finished
    :leave | :turn_away => trailer.is_cleared
  }
}

// A jam is an excuse only while the hook is off for a trailer that waits to load, or on for one
// that waits to leave.
spec fn next_need(site: Site) -> Need? {
  trailer = site.trailer else return :dock
  if trailer.crew is :waiting and not leads.is_jammed_off(site) { return :load }
  if trailer.is_cleared or leads.is_jammed_on(site) { return none }
  if trailer.crew is :refused { return :turn_away }
  if trailer.crew is :finished { :leave } else { none }
}

spec fn Simulator.longest_micros(self) -> Int { (@network.delivers_within() else 0s).micros() }

spec fn Simulator.keeps_queue_waiting(self) -> Bool {
  @queued_trailers > 0 and @bay.site.allows(:dock)
}

// `imminent` is an event that has come off the network or the alarms, and is about to happen.
spec fn Simulator.is_on_course(self, imminent: Event?) -> Bool {
  @keeps_time() and if @deadline is some(deadline) { @will_meet(deadline, imminent) } else { true }
}

// Nothing is overdue, and no controller sleeps for more than a second.
spec fn Simulator.keeps_time(self) -> Bool {
  @now >= 0s
    and @network.has_nothing_before(@now)
    and @has_alarm(:door)
    and @has_alarm(:restraint)
    and @has_alarm(:dispatch)
}

spec fn Simulator.has_alarm(self, node: Node) -> Bool {
  @bay.site.is_down(node) or @now <= @alarms[Int(node)] <= @now + 1s
}

spec fn Simulator.will_meet(self, deadline: Deadline, imminent: Event?) -> Bool {
  due = deadline.due.micros()
  @is_calm()
    and next_need(@bay.site) == deadline.need
    and @now.micros() <= due <= @now.micros() + @micros_allowed()
    and (not leads.is_owed(@bay.site) or due == end_of_time or @has_lead_in_time(due, imminent))
}

spec fn Simulator.has_lead_in_time(self, due: Int, imminent: Event?) -> Bool {
  visit = @bay.site.saved.dispatch.visit
  @is_in_time(leads.first_lead(@bay.site), due, imminent)
    or @is_in_time(:deliver(Message { kind: :docked, visit }), due, imminent)
    or @is_in_time(:deliver(Message { kind: :hooked, visit }), due, imminent)
    or @is_in_time(:deliver(Message { kind: :jammed, visit }), due, imminent)
    or @is_in_time(:deliver(Message { kind: :closed, visit }), due, imminent)
    or @is_in_time(:deliver(Message { kind: :released, visit }), due, imminent)
}

// The lead comes soon enough for the messages after it to arrive by `due`, however slow they are.
spec fn Simulator.is_in_time(self, lead: Event, due: Int, imminent: Event?) -> Bool {
  count = leads.messages_after(lead, @bay.site) else return false
  latest = due - count * @longest_micros()
  is_coming = match lead {
    :wake(node) => @alarms[Int(node)].micros() <= latest
    :deliver(message) => @network.brings(message, latest)
    else => false
  }

  @now.micros() <= latest and (is_coming or imminent == lead)
}

// Nothing that was met has been undone, and a deadline that was running has been met or still runs.
spec fn Simulator.carries_on_from(self, earlier: Simulator) -> Bool {
  (if earlier.deadline is some(deadline) {
    is_met(deadline.need, @bay.site) or @deadline == deadline
  } else {
    true
  })
    and every need: Need {
      if is_met(need, earlier.bay.site) { is_met(need, @bay.site) }
    }
}

// An event that's no excuse for a new deadline, unless it meets the need.
spec fn Simulator.is_routine(self, event: Event) -> Bool {
  event is :dock or (event is :wake(_) | :deliver(_) and @deadline?.need == @need_due())
}

// Only a crash or a restart changes a controller's power, unless it was set to crash.
spec fn has_due_power(node: Node, before: Site, event: Event, after: Site) -> Bool {
  power = after.power_of(node)
  match event {
    :crash(other) if other == node => power is :down
    :restart(other) if other == node => power is :up
    :fail_at(_, _) => true
    else =>
      power == before.power_of(node) or (before.power_of(node) is :failing(_) and power is :down)
  }
}
