# Notes

## Rules that must always hold
1. Departure is never authorized while loading is permitted.
2. However the hook jams, it's really on whenever loading is permitted, and stays on until the door
   has confirmed that this trailer's loading is over, however long that takes.
3. No trailer is cleared to leave with a forklift inside, with the hook really on, before it's loaded
   or refused, or before the door has closed its visit.
4. A message from an earlier trailer's visit changes nothing, even just after a restart.
5. Once the crew has finished a trailer, a lamp that's off stays off until that trailer has left,
   whatever crashes or arrives.
6. The lamp never comes on for a refused trailer, whatever crashes or arrives.
7. A hook that has been wound off stays off until it's freed, whatever crashes or arrives.
8. The signal never turns to `enter` while a trailer is in the bay, or to `go` while it's empty,
   whatever crashes or arrives.
9. Once the network and the controllers recover, a finished or refused trailer gets to leave, unless
   the hook is jammed on. So one whose hook has been wound off doesn't wait for a repair. The next
   trailer gets to dock, and to load unless the hook is jammed off.
10. The program says "ok" only of a scenario that has a command, and that it played with exactly the
    times written.
11. A trace that ends in "ok" names every `lose next` and `crash ... before` that's still set.

## Other rules that a user would notice
### Crashes
- Sensors don't lie and saved data isn't lost.
- A crashed door's lamp and a crashed dispatch's signal go dark, and the hook stays where it is.
  Darkness takes nothing back: a forklift may still be inside, and a driver who has seen "go" may
  still pull away.
- No trailer docks while dispatch is down. It waits in the yard for the "enter" signal, so that one
  trailer can't replace another unseen and inherit its clearance.
- Dispatch restarts with `stop` if a trailer has docked or left since it last saved, and wakes at once.
- `recover` works in this order: the network, the hook, a crash of each controller that's still set to
  crash, and a restart of each that's down.

### The crew
- The crew starts loading the moment that the lamp comes on. A door that restarts with its visit
  loading lights the lamp again, unless they've finished or refused.
- A trailer can be refused only once, and then can't be finished. It's too late once the door has lit
  the lamp, even for the moment before a crash `before send`.
- The door acts on a refusal only when it next gets `hooked` or `jammed`, or restarts with the visit
  loading. Without a refusal, `jammed` changes nothing, but gets `closed` if that's so of the door's
  latest visit.

### The hook
- A hook that isn't jammed has moved by the time it's reported.
- The hook can jam or be freed even in an empty bay, or while the restraint is down. Freeing it wakes
  a restraint that's up. Moving a freed hook isn't a decision, so it doesn't set off a
  `crash restraint before`.
- After a winding, a `released` that was withheld goes out in answer to the next `docked`. A restraint
  that hasn't yet heard `closed` asks with `jammed`, and a repair then puts the hook back on.

### Messages
- A network fault applies to the messages that are sent after it. Those on their way still arrive.
- A controller that hasn't yet heard of a newer visit repeats its answer to an old message, and that
  answer can use up a scenario's `lose next`.
- `replay` reaches a disconnected controller, but not one that's down.
- A message with no delay arrives in the next `wait` or `within`, even one of 0s. A plain `expect`
  doesn't see what that message will do.
- When a message and a controller's alarm are due together, the message goes first.

### Reading and printing
- A scenario's line may end with LF, CR LF or CR. The first bad line is reported, and another kind of
  line break in its comment comes before its other problems.
- It's a time's total that has to be whole, so `0.5ms500us` is allowed. One that isn't whole is refused
  for that, even if it's also too long. Any other that's too long is refused as such, however long.
- A `within` counts in full toward the limit on a scenario's time, however soon it's met.
- The line on which a trailer docks or leaves shows the signal as it was, before dispatch wakes.
- A restraint that crashes partway wouldn't have sent `released` anyway, so its line ends with the
  crash, and doesn't blame a jam.
- The trace's time column widens after about 28 hours.
