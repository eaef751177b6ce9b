// Runs a bay in simulated time, over the simulated network, and has the watcher check every step.
part simulator_terms

import ./bay { Bay }
import ./commands { Command, Condition }
import ./leads
import ./needs { Need }
import ./network { Network }
import ./protocol { Message, Node }
import ./site { Event, Obstacle, Site }
import ./watcher { Step, Violation, Watcher }

// How long a controller sleeps, unless its sensor changes first.
pub const wake_interval = 1s

// How long the controllers get to meet a need, once the faults are over. At worst, they sleep until
// an alarm, and then pass three messages: hooked, closed and released. A trailer can be refused
// before the restraint has heard of it, so that one may need `docked` as well.
pub fn time_allowed(need: Need, longest_delay: Duration) -> Duration {
  wake_interval + longest_delay * (if need is :turn_away { 4 } else { 3 })
}

// Hears of everything that happens, in order.
pub port Trace {
  command(at: Duration, command: Command)

  // `arrivals` says when each copy of the message that the step sent is due.
  step(at: Duration, step: Step, arrivals: [Duration])
}

// Why a run ended early.
pub type Stop =
  | unsafe(Violation)
  | stuck(Need)           // The faults ended, and the controllers still missed their deadline.
  | impossible(Obstacle)  // The scenario asked for something that can't happen at that point.
  | unmet(Condition)

data Deadline { need: Need, due: Duration }

pub type Simulator {
  pub readonly now: Duration = 0s,
  bay: Bay = Bay.new(),
  network: Network,
  watcher: Watcher = Watcher.new(),
  alarms: [Duration; 3] = [wake_interval; 3],  // When each controller next wakes, if it's up.
  pub readonly queued_trailers: Size = 0,
  deadline: Deadline? = none,
}

pub fn Simulator.new(seed: u64) -> Simulator {
  claim result.is_sound()

  Simulator { network: Network.new(seed) }
}

pub fn Simulator.site(self) -> Site { @bay.site }

pub fn Simulator.allows(self, event: Event) -> Bool { @bay.allows(event) }

// Returns the command that set each fault that has yet to fire: the losses, and then the crashes.
pub fn Simulator.unused_faults(self) -> List<Command> {
  var faults = @network.kinds_to_lose().map(kind => Command.inject(:lose_next(kind)))
  for node in Node.all {
    if @bay.site.power_of(node) is :failing(point) { faults.push(:crash(node, point)) }
  }

  faults
}

pub fn Simulator.run(edit self, command: Command) {
  // The controllers meet every deadline, in any scenario and with any seed.
  claim if (old self).is_sound() { never fails Stop.stuck(_) }
  claim if (old self).is_sound() and succeeds { @is_sound() }

  // `recover` ends every fault.
  claim if (old self).is_sound() and succeeds and command is :recover {
    @is_calm()
      and not @bay.site.is_hook_jammed
      and @micros_allowed()
        == if @bay.site.trailer?.crew == :refused { 1_400_000 } else { 1_300_000 }
  }

  // Once the faults are over, no trailer waits longer than is allowed to dock, load or be cleared.
  claim if (old self).is_sound() and succeeds and (old self).need_due() is some(need) {
    is_met(need, @bay.site) or @now.micros() - old @now.micros() <= (old self).micros_allowed()
  }

  // Once the hook is wound off, the jam is no excuse, so that limit applies to clearing the
  // trailer.
  claim if (old self).is_sound() and succeeds and command is :wind and @is_calm() {
    @need_due() is some(:leave | :turn_away) and @now == old @now
  }

  // Splitting that wait up, or replaying messages during it, doesn't put the deadline off.
  claim if (old self).is_sound()
      and succeeds
      and command is :wait(_) | :check(_, _) | :replay(_) | :arrive {
    @carries_on_from(old self)
  }

  // A wait lasts as long as was asked, so the rules have held for all of that time.
  claim if (old self).is_sound() and succeeds and command is :wait(span) { @now == old @now + span }

  // An expectation that passes is true. A plain one only looks, and passes just if it's so already.
  claim if succeeds and command is :check(condition, _) { condition.holds_at(@bay.site) }
  claim if command is :check(condition, none) {
    succeeds == condition.holds_at(old @bay.site) and identical(self, old self)
  }

  // One that's given time fails only when all of it has passed, and never takes more.
  claim if (old self).is_sound() and command is :check(_, some(within)) {
    (if succeeds { @now <= old @now + within })
      and (if fails Stop.unmet(_) { @now == old @now + within })
  }

  // Every step is shown to the watcher, and nothing on the way back here hides its objection.
  claim never uses Bay.apply except [Simulator.step]
  claim if succeeds { Simulator.step never failed }

  Trace.command(@now, command)
  match command {
    :arrive => {
      @queued_trailers += 1
      @admit_trailer()
      @update_deadline()
    }
    :finish => @cause(:finish)
    :refuse => @cause(:refuse)
    :leave => @cause(:leave)
    :jam => @cause(:jam)
    :free => @cause(:free)
    :wind => @cause(:wind)
    :crash(node, none) => @cause(:crash(node))
    :crash(node, some(point)) => @cause(:fail_at(node, point))
    :restart(node) => @cause(:restart(node))
    :replay(message) => @cause(:deliver(message))
    :inject(fault) => {
      @network.inject(fault)
      @restart_deadline()
    }
    :recover => @recover()
    :wait(span) => {
      limit = @now + span
      while @advance(limit) {
        invariant if (old self).is_sound() {
          @is_sound() and @now <= limit and @carries_on_from(old self)
        }
      }
    }
    :check(condition, none) => if not condition.holds_at(@bay.site) { fail Stop.unmet(condition) }
    :check(condition, some(within)) => {
      limit = @now + within
      while not condition.holds_at(@bay.site) {
        invariant if (old self).is_sound() {
          @is_sound() and @now <= limit and @carries_on_from(old self)
        }

        if not @advance(limit) { fail Stop.unmet(condition) }
      }
    }
  }
}

// Ends every fault. The network comes first, so that it loses nothing that the other repairs send.
fn Simulator.recover(edit self) {
  claim if succeeds { Simulator.step never failed }
  claim never fails Stop.stuck(_)
  claim if (old self).is_sound() and succeeds { @is_sound() and @is_calm() }
  claim if succeeds {
    @network.delivers_within() == 100ms and not @bay.site.is_hook_jammed
  }

  // As with any change to the network, the old deadline was worked out for other delays. No time
  // passes below, so the steps there keep this one up to date.
  @network.recover()
  @restart_deadline()
  if @bay.site.is_hook_jammed { @cause(:free) }

  for at, node in Node.all {
    invariant if (old self).is_sound() { @is_sound() }
    invariant every other in Node.all[..at] { @bay.site.power_of(other) is not :failing(_) }

    if @bay.site.power_of(node) is :failing(_) { @cause(:crash(node)) }
  }

  for at, node in Node.all {
    invariant @network.delivers_within() == 100ms and @now == old @now
    invariant if (old self).is_sound() { @is_sound() }
    invariant every other: Node { @bay.site.power_of(other) is not :failing(_) }
    invariant every other in Node.all[..at] { not @bay.site.is_down(other) }

    if @bay.site.is_down(node) { @cause(:restart(node)) }
  }
}

// Moves on to the next arrival or alarm. If there's none by `limit`, moves to that and returns
// false.
fn Simulator.advance(edit self, limit: Duration) -> Bool {
  claim never fails Stop.unmet(_)
  claim if succeeds { Simulator.step never failed }
  claim if (old self).is_sound() and old @now <= limit { never fails Stop.stuck(_) }
  claim if (old self).is_sound() and old @now <= limit and succeeds {
    @is_sound() and @carries_on_from(old self) and @now <= limit and (result or @now == limit)
  }

  sleeper = Node.all.filter(node => not @bay.site.is_down(node)).min_by(node => @alarms[Int(node)])
  alarm = sleeper.map(node => @alarms[Int(node)]) else limit

  if @network.next_arrival(min(alarm, limit)) is some((due, message)) {
    @pass_time(due)
    @cause(:deliver(message))
  } else if sleeper is some(node) and alarm <= limit {
    @pass_time(alarm)
    @cause(:wake(node))
  } else {
    @pass_time(limit)
    return false
  }

  true
}

fn Simulator.pass_time(edit self, until: Duration) {
  if @deadline is some(deadline) and deadline.due < until {
    @now = deadline.due
    fail Stop.stuck(deadline.need)
  }

  @now = until
}

// Returns the deadline that would start now, or none while a fault excuses the controllers.
fn Simulator.fresh_deadline(self) -> Deadline? {
  if @bay.site.power.any(power => power is not :up) { return none }
  longest_delay = try @network.delivers_within()
  need = try needs.need_at(@bay.site, has_queue: @queued_trailers > 0)
  Deadline { need, due: @now + time_allowed(need, longest_delay) }
}

fn Simulator.restart_deadline(edit self) { @deadline = @fresh_deadline() }

// A deadline keeps running for as long as the same need is unmet.
fn Simulator.update_deadline(edit self) {
  fresh = @fresh_deadline()
  if fresh?.need != @deadline?.need { @deadline = fresh }
}

// Makes an event happen, and then whatever follows from it at the same moment.
fn Simulator.cause(edit self, event: Event) {
  // It never blames an expectation, so a `within` fails only when its time is over.
  claim never fails Stop.unmet(_)

  // It doesn't hide the watcher's objection to any of its steps.
  claim if succeeds { Simulator.step never failed }

  // No time passes, so no deadline can be missed here.
  claim @now == old @now and not fails Stop.stuck(_)

  // A network that can't lose a message stays as good, so `recover` only has to mend it once.
  claim if (old @network).delivers_within() is some(longest) {
    @network.delivers_within() == longest
  }

  // A controller that `recover` has brought back stays up while it sees to the others.
  claim every node: Node {
    if succeeds { has_due_power(node, old @bay.site, event, @bay.site) }
  }

  // The hook doesn't jam or come free by itself, so one that `recover` has freed stays free.
  claim if succeeds and event is not :jam {
    @bay.site.is_hook_jammed == (old @bay.site.is_hook_jammed and event is not :free)
  }

  // A winding leaves a trailer that waits to be cleared with no jam in its way, so it can be timed.
  claim if succeeds and event is :wind {
    leads.is_jammed_off(@bay.site)
      and @bay.site.trailer is some(trailer)
      and trailer.crew is :finished | :refused
      and not trailer.is_cleared
  }

  // The controllers can still meet their deadline, and no trailer that could dock is left queued.
  claim if (old self).is_on_course(event) and succeeds { @is_sound() }

  // A wake, a message or a docking doesn't put the deadline off, or undo a need that was met.
  claim if (old self).is_on_course(event) and (old self).is_routine(event) and succeeds {
    @carries_on_from(old self)
  }

  if @bay.obstacle_to(event) is some(obstacle) { fail Stop.impossible(obstacle) }
  @step(event)
  if woken_by(event) is some(node) and not @bay.site.is_down(node) { @step(:wake(node)) }
  @admit_trailer()
}

fn woken_by(event: Event) -> Node? {
  match event {
    :dock | :leave => :dispatch
    :finish | :refuse => :door
    :free => :restraint
    :restart(node) => node
    :jam | :wind | :crash(_) | :fail_at(_, _) | :wake(_) | :deliver(_) => none
  }
}

fn Simulator.admit_trailer(edit self) {
  claim if succeeds { Simulator.step never failed }

  if @queued_trailers > 0 and @bay.allows(:dock) {
    @queued_trailers -= 1
    @cause(:dock)
  }
}

// This is the only place where the bay changes, so no step escapes the trace or the watcher.
fn Simulator.step(edit self, event: Event) {
  claim if succeeds { Trace.step called }
  claim if succeeds {
    any Watcher.inspect(_, shown) returned none {
      shown.before == old @bay.site and shown.event == event and shown.after == @bay.site
    }
  }

  claim if (old self).is_on_course(event) and succeeds {
    @is_on_course(none) and @deadline?.need == @need_due()
  }

  claim if (old self).is_on_course(event) and (old self).is_routine(event) and succeeds {
    @carries_on_from(old self)
  }

  before = @bay.site
  outgoing = @bay.apply(event)
  step = Step { before, event, after: @bay.site, outgoing }
  if event is :wake(node) | :restart(node) { @alarms[Int(node)] = @now + wake_interval }
  arrivals: List<Duration> = if outgoing is :sent(message) {
    @network.send(message, @now)
  } else {
    []
  }

  Trace.step(@now, step, arrivals)
  if @watcher.inspect(step) is some(violation) { fail Stop.unsafe(violation) }
  if restarts_deadline(event) { @restart_deadline() } else { @update_deadline() }
}

// The time allowed is for one chain of messages, so it starts again when an event from outside may
// call for a different chain.
fn restarts_deadline(event: Event) -> Bool {
  match event {
    // These change what the restraint will sense, and so what it can send.
    :jam | :free | :wind => true
    // The trailer now waits to be cleared instead of loaded.
    :refuse => true
    // These matter only if they meet a need or make one, which update_deadline sees.
    :dock | :finish | :leave | :wake(_) | :deliver(_) => false
    // It also sees that there's no deadline while a controller is down or set to crash.
    :crash(_) | :fail_at(_, _) | :restart(_) => false
  }
}
