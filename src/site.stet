// Everything at one loading bay apart from the network: the controllers, their equipment and the
// trailer. It changes one event at a time, and has no clock.
must only panic explicitly

import ./dispatch { Dispatch, Signal }
import ./door { Door }
import ./protocol { Message, Node }
import ./restraint { Restraint }

// What the controllers have saved. They keep nothing else, so this is all that they restart with.
pub data Saved {
  door: Door = Door {},
  restraint: Restraint = Restraint {},
  dispatch: Dispatch = Dispatch {},
}

// What the controllers drive.
pub data Equipment { is_lamp_on: Bool = false, is_hook_on: Bool = false, signal: Signal = :enter }

// The forklift is taken to be inside from the moment that the lamp comes on until the crew
// finishes. They can refuse a trailer only before that.
pub type Crew = waiting | loading | finished | refused

// A driver who has once seen "go" is cleared, even if the signal then goes dark.
pub data Trailer { crew: Crew = :waiting, is_cleared: Bool = false }

// A controller saves, then drives its equipment, and then sends. It can crash before any of those.
pub table CrashPoint | words: Str {
  before_save        | "before save"
  before_output      | "before output"
  before_send        | "before send"
}

// A failing controller works until it next has something to save, and then crashes partway.
pub type Power = up | failing(CrashPoint) | down

pub type Event =
  | dock
  | finish
  | refuse
  | leave
  | jam
  | free
  | wind  // A hook that's jammed on is wound off by hand, and is still jammed.
  | crash(Node)
  | fail_at(Node, CrashPoint)
  | restart(Node)
  | wake(Node)  // The controller reads its sensor, and repeats any unanswered question.
  | deliver(Message)

// Why an event can't happen.
pub type Obstacle =
  | bay_not_free
  | nobody_loading
  | nobody_waiting
  | nobody_cleared
  | already_jammed
  | not_jammed
  | already_off
  | unconfirmed  // The door hasn't sent `closed` for this trailer.
  | already_down(Node)
  | not_down(Node)
  | never_sent(Message)

// What an event caused a controller to send.
pub type Outgoing =
  | nothing
  | sent(Message)
  | withheld  // The restraint would have sent `released`, but sensed that the hook was still on.

pub fn Outgoing.message(self) -> Message? {
  if self is :sent(message) { message } else { none }
}

pub data Site {
  saved: Saved = Saved {},
  power: [Power; 3] = [:up, :up, :up],  // In the order of Node's cases.
  equipment: Equipment = Equipment {},
  is_hook_jammed: Bool = false,  // The restraint can only sense where the hook is, and not this.
  trailer: Trailer? = none,
  departures: Size = 0,
}

pub fn Site.power_of(self, node: Node) -> Power { @power[Int(node)] }

pub fn Site.is_down(self, node: Node) -> Bool { @power_of(node) is :down }

// Counts the trailers themselves, so it doesn't depend on how dispatch numbers the visits.
pub fn Site.trailer_number(self) -> Int { @departures + 1 }

// Drivers obey the signal and nothing else. In particular, they don't look for a hook or a
// forklift.
pub fn Site.obstacle_to(self, event: Event) -> Obstacle? {
  match event {
    :dock => unless(@trailer is none and @equipment.signal is :enter, :bay_not_free)
    :finish => unless(@trailer?.crew == :loading, :nobody_loading)
    :refuse => unless(@trailer?.crew == :waiting, :nobody_waiting)
    :leave => unless(@trailer?.is_cleared == true, :nobody_cleared)
    :jam => unless(not @is_hook_jammed, :already_jammed)
    :free => unless(@is_hook_jammed, :not_jammed)
    :crash(node) | :fail_at(node, _) | :wake(node) =>
      unless(not @is_down(node), :already_down(node))
    :restart(node) => unless(@is_down(node), :not_down(node))
    :wind | :deliver(_) => none  // These depend on what has been sent, so the Bay decides them.
  }
}

fn unless(is_possible: Bool, obstacle: Obstacle) -> Obstacle? {
  if is_possible { none } else { obstacle }
}

pub fn Site.allows(self, event: Event) -> Bool { @obstacle_to(event) is none }

pub fn Site.apply(edit self, event: Event) -> Outgoing {
  require @allows(event)

  match event {
    :dock => @trailer = Trailer {}
    :finish => if edit @trailer is some(trailer) { trailer.crew = :finished }
    :refuse => if edit @trailer is some(trailer) { trailer.crew = :refused }
    :leave => {
      @trailer = none
      @departures += 1
    }
    :jam => @is_hook_jammed = true
    :free => {
      @is_hook_jammed = false
      if not @is_down(:restraint) { @drive_equipment(:restraint) }
    }
    :wind => @equipment.is_hook_on = false
    :crash(node) => @crash(node)
    :fail_at(node, point) => @power[Int(node)] = :failing(point)
    :restart(node) => {
      @power[Int(node)] = :up
      @drive_equipment(node)
    }
    :wake(node) => {
      var next = copy @saved
      message = next.wake(node, @trailer)
      return @carry_out(node, next, message)
    }
    :deliver(message) => if not @is_down(message.kind.to) {
      var next = copy @saved
      reply = next.receive(message, @trailer)
      return @carry_out(message.kind.to, next, reply)
    }
  }

  :nothing
}

// Each controller gets only its own state and its own sensor.
fn Saved.wake(edit self, node: Node, trailer: Trailer?) -> Message? {
  match node {
    :door => @door.wake(is_crew_done(trailer))
    :restraint => @restraint.wake()
    :dispatch => @dispatch.wake(is_trailer_present: trailer is not none)
  }
}

fn Saved.receive(edit self, message: Message, trailer: Trailer?) -> Message? {
  match message.kind.to {
    :door => @door.receive(message, is_refused: trailer?.crew == :refused)
    :restraint => @restraint.receive(message)
    :dispatch => {
      @dispatch.receive(message)
      none
    }
  }
}

fn is_crew_done(trailer: Trailer?) -> Bool { trailer?.crew is some(:finished | :refused) }

// Saves, drives the equipment and sends, in that order, as far as the controller gets.
fn Site.carry_out(edit self, node: Node, next: Saved, message: Message?) -> Outgoing {
  if next != @saved {
    if @crashes_at(node, :before_save) { return :nothing }
    @saved = next
    if @crashes_at(node, :before_output) { return :nothing }
    @drive_equipment(node)
    if @crashes_at(node, :before_send) { return :nothing }
  }

  if message is some(intended) { @send(node, intended) } else { :nothing }
}

fn Site.crashes_at(edit self, node: Node, point: CrashPoint) -> Bool {
  if @power_of(node) != :failing(point) { return false }
  @crash(node)
  true
}

fn Site.crash(edit self, node: Node) {
  @power[Int(node)] = :down
  match node {
    :door => @equipment.is_lamp_on = false
    :restraint => {}  // The hook stays where it is.
    :dispatch => @equipment.signal = :dark
  }
}

// Sets a controller's equipment from what it has saved. The door also reads the crew's switches,
// and dispatch the bay's sensor. The crew and the driver react at once.
fn Site.drive_equipment(edit self, node: Node) {
  match node {
    :door => @equipment.is_lamp_on = @saved.door.lights_lamp(is_crew_done(@trailer))
    :restraint => if not @is_hook_jammed { @equipment.is_hook_on = @saved.restraint.is_holding }
    :dispatch => @equipment.signal = @saved.dispatch.signal(@trailer is not none)
  }

  if edit @trailer is some(trailer) {
    if @equipment.is_lamp_on and trailer.crew is :waiting { trailer.crew = :loading }
    if @equipment.signal is :go { trailer.is_cleared = true }
  }
}

// The restraint reads the hook's sensor first, since a jam may have kept the hook from moving.
fn Site.send(self, node: Node, intended: Message) -> Outgoing {
  match node {
    :door | :dispatch => :sent(intended)
    :restraint => match restraint.report(intended, @equipment.is_hook_on) {
      some(message) => :sent(message)
      none => :withheld
    }
  }
}
