// Puts the simulator's steps into words, as the lines of a trace.
import ./commands { Command, on_or_off }
import ./protocol { Message, Node }
import ./simulator { Stop }
import ./site { Obstacle, Saved }
import ./watcher { Step }

pub const heading = "     time  lamp  hook  signal"

pub fn command_line(at: Duration, command: Command) -> Text {
  "{seconds(at).pad_start(9)}  > {command}"
}

// Shows the equipment as the step left it. Returns none for a step with nothing to tell.
pub fn step_line(at: Duration, step: Step, arrivals: [Duration]) -> Text? {
  var story = try what_happened(step)
  if step.outgoing is :sent(message) { story.add(", sends {message} [{fate(arrivals)}]") }

  equipment = step.after.equipment
  lamp = on_or_off(equipment.is_lamp_on).pad_end(4)
  hook = on_or_off(equipment.is_hook_on).pad_end(4)
  "{seconds(at).pad_start(9)}  {lamp}  {hook}  {equipment.signal.name.pad_end(6)}  {story}"
}

pub fn explain(stop: Stop) -> Text {
  match stop {
    :unsafe(violation) => "UNSAFE: {violation.meaning}"
    :stuck(need) => "STUCK: {need.meaning} in time, though the faults had ended"
    :impossible(obstacle) => why_impossible(obstacle)
    :unmet(condition) => "expected {condition}"
  }
}

pub fn seconds(at: Duration) -> Text { "{at.ms() / 1000}.{(at.ms() % 1000).zero_pad(3)}" }

fn what_happened(step: Step) -> Text? {
  trailer = "trailer {step.before.trailer_number()}"
  match step.event {
    :dock => "{trailer} docks"
    :finish => "the crew finishes {trailer}"
    :refuse => "the crew refuses {trailer}"
    :leave => "{trailer} leaves"
    :jam => "the hook jams"
    :free => "the hook is freed"
    :wind => "the hook is wound off by hand"
    :crash(node) => "{node} crashes"
    :fail_at(_, _) => none
    :restart(node) => "{node} restarts with {state_of(node, step.after.saved)}"
    :wake(_) if step.after == step.before and step.outgoing is :nothing => none
    :wake(node) => "{node} wakes{reaction(node, step)}"
    :deliver(message) => delivery(message, step)
  }
}

fn delivery(message: Message, step: Step) -> Text {
  node = message.kind.to
  if step.before.is_down(node) { return "{node} is down, and misses {message}" }
  age = if step.delivers_old_message() { " from an earlier visit" } else { "" }
  effect = if step.after == step.before { ", no change" } else { reaction(node, step) }
  hitch = if step.outgoing is :withheld { ", but the hook is jammed" } else { "" }
  "{node} gets {message}{age}{effect}{hitch}"
}

fn reaction(node: Node, step: Step) -> Text {
  var text = ""
  if step.after.saved != step.before.saved {
    text.add(", saves {state_of(node, step.after.saved)}")
  }

  if step.before.power_of(node) is :failing(point) and step.after.is_down(node) {
    text.add(hidden_by_crash(step))
    text.add(", crashes {point.words}")
  }

  text
}

// The columns show what a crash left, so they miss an output that somebody acted on just before it.
fn hidden_by_crash(step: Step) -> Str {
  (some(before), some(after)) = (step.before.trailer, step.after.trailer) else return ""
  if before.crew is :waiting and after.crew is :loading { return ", lights the lamp" }
  if after.is_cleared and not before.is_cleared { ", shows go" } else { "" }
}

fn state_of(node: Node, saved: Saved) -> Text {
  (visit, state) = match node {
    :door => (saved.door.visit, if saved.door.permits_loading { "loading" } else { "closed" })
    :restraint =>
      (saved.restraint.visit, if saved.restraint.is_holding { "holding" } else { "released" })
    :dispatch => (saved.dispatch.visit, saved.dispatch.phase.name)
  }

  if visit == 0 { "no visit" } else { "visit {visit} {state}" }
}

fn fate(arrivals: [Duration]) -> Text {
  if arrivals.is_empty() { "lost" } else { "due {arrivals.map(due => seconds(due)).join(" and ")}" }
}

fn why_impossible(obstacle: Obstacle) -> Text {
  match obstacle {
    :bay_not_free => "the bay isn't free"
    :nobody_loading => "no crew is loading"
    :nobody_waiting => "no trailer is waiting to load"
    :nobody_cleared => "no trailer is cleared to leave"
    :already_jammed => "the hook is already jammed"
    :not_jammed => "the hook isn't jammed"
    :already_off => "the hook is already off"
    :unconfirmed => "the door hasn't confirmed that loading is over"
    :already_down(node) => "{node} is already down"
    :not_down(node) => "{node} isn't down"
    :never_sent(message) => "{message} was never sent, so it can't be replayed"
  }
}
