# Notes

## Rules that must always hold
1. Departure is never authorized while loading is permitted.
2. However the hook jams, it's really on whenever loading is permitted, and stays on until the door
   has confirmed that this trailer's loading is over, however long that takes.
3. No trailer is cleared to leave with a forklift inside, with the hook really on, before it's loaded
   or refused, or before the door has closed its visit.
4. A message from an earlier trailer's visit changes nothing, even just after a restart.
5. Once the network and the controllers recover, a finished or refused trailer gets to leave, unless
   the hook is jammed on. The next one gets to dock, and to load unless the hook is jammed off.
6. Once the crew has finished a trailer, a lamp that's off stays off until that trailer has left,
   whatever crashes or arrives.
7. The lamp never comes on for a refused trailer, whatever crashes or arrives.
8. The program says "ok" only of a scenario that has a command, and that it played with exactly the
   times written.
9. A hook that has been wound off stays off until it's freed, whatever crashes or arrives.
10. Once its hook has been wound off, and the network and the controllers are working, a finished or
    refused trailer gets to leave without waiting for a repair.
11. The signal never turns to `enter` while a trailer is in the bay, or to `go` while it's empty,
    whatever crashes or arrives.
12. A trace that ends in "ok" names every `lose next` and `crash ... before` that's still set.

## Other rules that a user would notice
- A crashed door's lamp and a crashed dispatch's signal go dark, and the hook stays where it is.
  Darkness takes nothing back: a forklift may still be inside, and a driver who has seen "go" may
  still pull away.
- No trailer docks while dispatch is down. It waits in the yard for the "enter" signal, so that one
  trailer can't replace another unseen and inherit its clearance.
- Dispatch restarts with `stop` if a trailer has docked or left since it last saved, and wakes at once.
  The line on which a trailer docks or leaves shows the signal as it was, before dispatch wakes.
- Answering an old message isn't a change. A controller that hasn't yet heard of a newer visit repeats
  its old answer, and that answer can use up a scenario's `lose next`.
- Sensors don't lie and saved data isn't lost. A hook that isn't jammed has moved by the time it's
  reported.
- The hook can jam or be freed at any time, even in an empty bay or while the restraint is down. Once
  it's freed, it moves to match what's saved, and the restraint wakes. If that's down, both wait for
  its restart. Moving a freed hook isn't a decision, so it doesn't set off a `crash restraint before`.
- The crank waits until the door has sent `closed` for this trailer, whichever controller is down. It
  isn't enough that the crew is done, or that the door saved and then crashed. Once that's sent, the
  crank works, even if the message was lost.
- A repair puts a wound hook back on if the restraint hasn't heard `closed`.
- Winding wakes no controller and moves no alarm. A `released` that was held back goes out in answer to
  the next `docked`. A restraint that hasn't yet heard `closed` asks with `jammed`.
- A line ends ", but the hook is jammed" just where the restraint would have sent `released`. One that
  crashes partway wouldn't have, so its line ends with the crash.
- The crew starts loading the moment that the lamp comes on, and can finish while the door is down. A
  door that restarts with its visit loading lights the lamp just if the crew hasn't finished or
  refused.
- A trailer can be refused once, while it's docked and its lamp has never come on, even while the door
  is down. A door that crashes `before send` has lit the lamp for a moment, so it's then too late.
  A refused trailer can't be finished.
- The door acts on a refusal when it next gets `hooked` or `jammed`, or restarts with the visit loading.
  Without a refusal, `jammed` changes nothing, but gets `closed` if that's so of the door's latest visit.
- A network fault applies to the messages that are sent after it. Those on their way still arrive.
- `replay` delivers at once, even to a disconnected controller, but not to one that's down.
- `recover` mends the network, frees a jammed hook, crashes any controller that's still set to crash,
  and then restarts those that are down.
- Any change to the network's faults starts the deadline again, and so does a jam, a freeing, a
  winding or a refusal.
- A jam stops the deadline only while the hook is off and the trailer waits to load, or is on and the
  trailer waits to leave. A refused trailer has one second plus four of the longest delays to be cleared.
- `--trailers` counts refused trailers too. A soak totals the loaded and the refused apart.
- A message with no delay arrives in the next `wait` or `within`, even one of 0s. A plain `expect`
  only looks, so it doesn't see what that message will do.
- When a message and a controller's alarm are due together, the message goes first.
- A scenario is read whole before it runs, so a mistyped line runs nothing. A line may end with LF,
  CR LF or CR. The first bad line is reported, and another kind of line break in its comment comes
  before its other problems.
- A scenario's times are exactly whole milliseconds. It's the total that counts, so `0.5ms500us` is
  allowed. One that isn't whole is refused for that, even if it's also too long.
- A scenario's `wait` and `within` times may add up to one year, and a `delay` may be one day. A
  `within` counts in full, however soon it's met. Times that are too long are refused as such, however
  long they are.
- The trace's time column widens after about 28 hours.
