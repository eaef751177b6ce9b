# Notes

## Open questions about the spec
- **What does a crashed controller's equipment do?** The spec doesn't say. Here the door's lamp and
  dispatch's signal go dark, and the hook stays where it is. Darkness takes nothing back: a forklift
  may still be inside, and a driver who has seen "go" may still pull away.
- **May the lamp come back on after the crew has finished?** Here it does, for an instant, if the door
  was down when they finished: it restarts with what it saved, and then reads their switch. The hook
  is still on, and the crew is taken not to go back in. The door could read the switch first instead.
- **May a trailer dock while dispatch is down?** Here it may not: it waits in the yard for dispatch's
  "enter" signal. Otherwise one trailer could replace another unseen, and inherit its clearance.
- **Is answering an old message a change?** Here it isn't. A controller that hasn't yet heard of a
  newer visit repeats its old answer, which is itself an old message and changes nothing. It
  can't keep quiet, since it doesn't know that the trailer has left. That answer can use up a
  scenario's `lose next`, which could instead skip old messages.
- **Can a hook jam, a sensor lie or saved data be lost?** The spec lists only lost, late and repeated
  messages, and crashes. So here they can't, and a hook has moved by the time it's reported.
- **How long can a real scenario be?** Here every simulated second is played, so a week takes
  a fraction of a second, a year up to 10 seconds, and the 1,000 years that are allowed take hours.
  Each repeated message is also kept until it arrives, so a `delay` of years can take gigabytes. The
  limit could be lowered, or the repeats could slow down, which would lengthen the time to recover.
- **Should a scenario with no commands pass?** Here it does, since no rule broke. It could be refused
  as bad input, in case the file was emptied by mistake.

## Rules that must always hold
1. Departure is never authorized while loading is permitted.
2. The hook is on whenever loading is permitted, and stays on until the door has confirmed that this
   trailer's loading is over, however long that takes.
3. No trailer is cleared to leave with a forklift inside, with the hook on, or before it's loaded.
4. A message from an earlier trailer's visit changes nothing, even just after a restart.
5. Once the network and the controllers recover, a finished trailer gets to leave, and the next one
   gets to dock and load.

## Other rules that a user would notice
- The crew starts loading the moment that the lamp comes on, and can finish while the door is down.
- A network fault applies to the messages that are sent after it. Those on their way still arrive.
- `replay` delivers at once, even to a disconnected controller, but not to one that's down.
- `recover` first crashes any controller that's still set to crash, and then restarts it.
- Any change to the network's faults starts the deadline again.
- A message with no delay arrives in the next `wait` or `within`, even one of 0s. A plain `expect`
  only looks, so it doesn't see what that message will do.
- When a message and a controller's alarm are due together, the message goes first.
- A scenario is read whole before it runs, so a mistyped line runs nothing. A line may end with LF,
  CR LF or CR.
- A scenario's times are whole milliseconds, and its waits may add up to 1,000 years at most, which
  keeps the simulated clock in range.
