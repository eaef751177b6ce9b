// What a scenario can tell the simulator to do.
import ./dispatch { Signal }
import ./network { Fault }
import ./protocol { Message, Node }
import ./site { CrashPoint, Site }

pub type Span = Duration where it >= 0s

pub type Command =
  | arrive  // A trailer joins the queue in the yard, and docks when it's signaled to.
  | finish
  | refuse
  | leave
  | jam
  | free
  | wind
  | crash(Node, CrashPoint?)
  | restart(Node)
  | replay(Message)  // A copy of a message that was once sent arrives now.
  | inject(Fault)
  | recover
  | wait(Span)
  | check(Condition, within: Span?)  // With no time given, it only looks.

pub type Condition =
  | lamp(is_on: Bool)
  | hook(is_on: Bool)
  | signal(Signal)
  | power(Node, is_up: Bool)

pub fn Condition.holds_at(self, site: Site) -> Bool {
  match self {
    :lamp(is_on) => site.equipment.is_lamp_on == is_on
    :hook(is_on) => site.equipment.is_hook_on == is_on
    :signal(signal) => site.equipment.signal == signal
    :power(node, is_up) => site.is_down(node) != is_up
  }
}

// A command prints as the line of a scenario that means it.
Command is Shown {
  fn text(self) -> Text {
    match self {
      :arrive => "arrive"
      :finish => "finish"
      :refuse => "refuse"
      :leave => "leave"
      :jam => "jam hook"
      :free => "free hook"
      :wind => "wind hook off"
      :crash(node, none) => "crash {node}"
      :crash(node, some(point)) => "crash {node} {point.words}"
      :restart(node) => "restart {node}"
      :replay(message) => "replay {message}"
      :inject(:loss(percent)) => "loss {percent}%"
      :inject(:repeats(percent)) => "repeats {percent}%"
      :inject(:delay(delay)) => "delay {delay.shortest} to {delay.longest}"
      :inject(:lose_next(kind)) => "lose next {kind}"
      :inject(:disconnect(node)) => "disconnect {node}"
      :inject(:reconnect(node)) => "reconnect {node}"
      :recover => "recover"
      :wait(span) => "wait {span}"
      :check(condition, none) => "expect {condition}"
      :check(condition, some(within)) => "expect {condition} within {within}"
    }
  }
}

Condition is Shown {
  fn text(self) -> Text {
    match self {
      :lamp(is_on) => "lamp {on_or_off(is_on)}"
      :hook(is_on) => "hook {on_or_off(is_on)}"
      :signal(signal) => "signal {signal}"
      :power(node, is_up) => "{node} {if is_up { "up" } else { "down" }}"
    }
  }
}

pub fn on_or_off(is_on: Bool) -> Str {
  if is_on { "on" } else { "off" }
}
