// What a scenario can tell the simulator to do.
import ./dispatch { Signal }
import ./network { Fault }
import ./protocol { Message, Node }
import ./site { CrashPoint, Site }

pub type Span = Duration where it >= 0s

pub type Command =
  | arrive  // A trailer joins the queue in the yard, and docks when it's signaled to.
  | finish
  | leave
  | crash(Node, CrashPoint?)
  | restart(Node)
  | replay(Message)  // A copy of a message that was once sent arrives now.
  | inject(Fault)
  | recover
  | wait(Span)
  | check(Condition, within: Span)

pub type Condition =
  | lamp(is_on: Bool)
  | hook(is_on: Bool)
  | signal(Signal)
  | power(Node, is_up: Bool)

pub fn Condition.holds_at(self, site: Site) -> Bool {
  match self {
    :lamp(is_on) => site.equipment.is_lamp_on == is_on
    :hook(is_on) => site.equipment.is_hook_on == is_on
    :signal(signal) => site.equipment.signal == signal
    :power(node, is_up) => site.is_down(node) != is_up
  }
}
