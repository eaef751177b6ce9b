# Trailer departure handshake

Three controllers keep a truck from pulling away with a forklift inside. The **door** permits loading
with a lamp, the **restraint** hooks the trailer to the dock, and **dispatch** signals the driver to
`enter`, `stop` or `go`. This project has the rules that each one follows, and `dock`, a command that
runs them on a simulated network that loses, delays and repeats messages while controllers crash
and the hook jams.

    stet build -o tmp/dock
    tmp/dock run scenarios/one-visit.dock     # play a scenario (- reads standard input)
    tmp/dock random --seed 7 --trailers 2     # play a random one
    tmp/dock soak --runs 10000                # play many, and print totals

A trace has a line for each command and each step, with the equipment as the step left it. `--brief`
leaves out the steps that change nothing, and `--seed` picks the random faults. The first one prints:

```
     time  lamp  hook  signal
    0.000  > arrive
    0.000  off   off   enter   trailer 1 docks
    0.000  off   off   stop    dispatch wakes, saves visit 1 occupied, sends docked(1) [due 0.100]
    0.000  > expect lamp on within 1s
    0.100  off   on    stop    restraint gets docked(1), saves visit 1 holding, sends hooked(1) [due 0.200]
    0.200  on    on    stop    door gets hooked(1), saves visit 1 loading
    0.200  > finish
    0.200  on    on    stop    the crew finishes trailer 1
    0.200  off   on    stop    door wakes, saves visit 1 closed, sends closed(1) [due 0.300]
    0.200  > expect signal go within 1s
    0.300  off   off   stop    restraint gets closed(1), saves visit 1 released, sends released(1) [due 0.400]
    0.400  off   off   go      dispatch gets released(1), saves visit 1 cleared
    0.400  > leave
    0.400  off   off   go      trailer 1 leaves
    0.400  off   off   enter   dispatch wakes, saves visit 1 vacant
ok: every rule held
```

A controller that crashes `before send` has already moved its equipment, but the columns show what the
crash left. So if the crew went in or the driver was cleared in that moment, the line says "lights the
lamp" or "shows go" before the crash.

Just before "ok", `run` and `random` print a line such as `unused: lose next jammed` for each `lose next`
and `crash ... before` that's still set, even with `--brief`. The run never tried that fault. The losses
come in the order given, and then the crashes of the door, the restraint and dispatch. One that `recover`
ended or a later `crash` replaced isn't listed. A soak, or a run that stops early, lists nothing.

**While such a fault is set, the `STUCK` check is off,** even if the fault never fires. So "ok" doesn't
show that trailers were served in time during that part of the run.

The exit code is 0 if every rule held, 1 if a rule broke or the scenario didn't go as written, 2 for
bad input, and 101 if the output couldn't be written.

## The handshake

    dispatch --docked(n)--> restraint --hooked(n)--> door
    dispatch <-released(n)- restraint <--closed(n)-- door

- Dispatch gives each visit the next number, n, and every message carries it. Each controller saves
  the latest visit that it knows of and how far that has got, and ignores earlier ones.
- A controller saves, then moves its equipment, and only then sends. It remembers nothing unsaved.
- The restraint senses the hook before it sends. While the hook is off, `jammed(n)` takes the place of
  `hooked(n)`. While it's on, `released(n)` isn't sent, and the line ends ", but the hook is jammed".
- If the crew has refused the trailer, the door answers `hooked(n)` or `jammed(n)` by closing the visit
  without loading. That's the way out for a trailer that can't be hooked.
- The door reads the crew's switches before it lights the lamp, since they may finish or refuse while
  it's down.
- Dispatch reads the bay's sensor before it shows `enter` or `go`, since a trailer may have docked just
  before a crash, or left during one.
- `docked`, `hooked` and `jammed` are repeated every second until they're answered. Nothing ever times out.

The rules are in src/door.stet, src/restraint.stet and src/dispatch.stet. NOTES.md says what's assumed
about the equipment.

## Scenarios

A scenario has one command on each line, and `#` starts a comment. Only LF or CR can end a comment, so
one that holds U+2028, U+2029, U+0085, a form feed or a vertical tab is refused as bad input. There are
samples in scenarios/.

Time passes only in `wait` and `within`. The network starts out taking 100ms and losing nothing.

Every time has to be exactly a whole number of milliseconds. Those in `wait` and `within` may add up to
one year (365 days), and a `delay`, or each end of its range, may be one day. A scenario that breaks
one of these rules, or has no commands, is refused as bad input before anything runs. A
simulated year takes a few seconds, or a minute or two if the network is busy all that time, as it is
in slow/busy-year.sh.

| Command | What happens |
|-|-|
| `arrive` | A trailer joins the queue, and docks when the signal says `enter`. |
| `finish`, `leave` | The crew finishes loading. A cleared driver pulls away. |
| `refuse` | The crew refuses a docked trailer whose lamp has never come on. |
| `jam hook`, `free hook` | The hook sticks where it is, on or off. Once freed, it moves to match what the restraint saved, as soon as that's up. |
| `wind hook off` | A hook that's jammed on is wound off by hand, even while the restraint is down. It's still jammed, now off. The run fails unless the door has already confirmed that this trailer's loading is over, by sending `closed`. That counts even if it was lost, but a door that only saved its decision hasn't confirmed. |
| `wait 1.5s` | Time passes. Other units include `ms`, `m`, `h` and `d`. |
| `crash door`, `restart door` | The controller goes down, or comes back with what it saved. |
| `crash door before save` | It crashes partway through its next decision. Also `before output` and `before send`. |
| `loss 30%`, `repeats 10%` | That share of messages is lost, or arrives twice. |
| `delay 2s`, `delay 50ms to 3s` | Messages take that long, so with a range they can pass each other. |
| `lose next closed` | The next message of that kind is lost. Of several for one kind, the earliest is used first. |
| `disconnect door`, `reconnect door` | Every message that's sent to or from it is lost, until it's reconnected. Those already on their way still arrive. |
| `replay closed(1)` | A copy of a message that was once sent arrives now. |
| `recover` | The network is mended, a jammed hook is freed, and every controller is brought back. |
| `expect hook on` | The run fails unless that's so already. Also `lamp off`, `signal go`, `door down` and the like. |
| `expect signal go within 5s` | Time passes until that's so, and the run fails if it takes longer. |

Random runs try all of these faults, and refuse some trailers. `--trailers` counts those too, and a
soak totals them apart from the loaded ones. Random runs never wind the hook off.

To turn a random run into a scenario that you can edit, keep its commands:

    tmp/dock random --seed 7 | sed -n 's/.*> //p' > tmp/mine.dock
    tmp/dock run tmp/mine.dock --seed 7

## What's proved

The proofs are about the code that the simulator runs. They take its model of the equipment, crews
and drivers (src/site.stet) as given, and say nothing about a run that panics or never ends. Nor do they
show that a run tried the faults that you asked for: that a command such as `crash door` or `jam hook`
makes that happen is only tested.

**Safety** (src/bay.stet) holds for any number of trailers, whatever is lost, delayed or repeated,
whenever the controllers crash, and however the hook jams.

- Departure is never authorized while loading is permitted.
- The hook is really on whenever loading is permitted or a forklift is inside. It comes off only after
  the door has confirmed that this trailer's loading is over. For the hand crank, that's checked on
  every `wind hook off`, which stops the run if it comes too soon. No controller prevents it.
- A trailer that's cleared to leave has been loaded or refused, is really off the hook, and has had its
  visit closed by the door.
- A message from the visit of a trailer that has left changes nothing, even just after a restart. It
  may get an answer, but only about that same visit.
- Once the crew has finished a trailer, a lamp that's off stays off until that trailer has left.
- The lamp is never on for a refused trailer, before or after the refusal, which lasts until it leaves.
- A hook that has been wound off stays off until it's freed. Winding changes nothing else at the bay.
- No step turns the signal to `enter` while a trailer is in the bay, or to `go` while it's empty. That
  covers the signal as each step leaves it, and not one that's shown just before a crash `before send`.

It's also proved that the model doesn't keep those rules by leaving out the hard cases:

- Any message that was ever sent may arrive at any time, any controller that's up may crash, and a
  driver may always pull away on a "go".
- The hook may jam at any time, and then stays where it is until it's freed or wound off. One that's
  jammed on may be wound off as soon as the door has confirmed, whichever controllers are down.
- Only the controller that woke or got a message saves or sends anything.

**Recovery** holds from any state that those faults can leave. A jam is an excuse only while the hook is
off and the trailer waits to load, or is on and the trailer waits to leave. So once its hook has been
wound off, a finished or refused trailer gets to leave without a repair.

- In any order (src/recovery.stet). Bring the controllers back, and let them wake and messages arrive
  in any order, with late and repeated ones among them. Call it a round once each controller has
  woken, and the messages sent in the round before have arrived. After four rounds, a finished trailer
  may leave, an unfinished one may load, and an empty bay lets the next one in. After five, a refused
  one may leave. The code that counts the rounds is only tested.
- In time (src/simulator.stet). While no controller is down or set to crash, and no message can be
  lost, a trailer waits no more than one second plus three of the longest delays to dock in an empty
  bay, load or be cleared. A refused one gets four delays. That time starts again when the network's
  faults change, the trailer is refused, or the hook jams, is freed or is wound off. After `recover`
  it's 1.3s, or 1.4s for a refused trailer. So no scenario and no seed ends with `STUCK`, the verdict
  for a longer wait. That a run doesn't stop for some other reason first is only tested.

**Limits** (src/scenario.stet). In a scenario that's accepted, the times that were read for `wait` and
`within` add up to a year at most, and no delay is longer than a day. That a scenario within those
limits is accepted is only tested.

**Verdicts** (src/main.stet and src/simulator.stet).

- Each step of a run is shown to the watcher, the safety check described below, and the run goes on
  only if that has no objection. A run that's stopped early doesn't report success, and exits with 1.
- A scenario passes only if it has a command, and as many commands were played as were read.
- A soak passes only after playing as many runs as were asked for. That each has its own seed, and as
  many trailers as were asked for, is only tested.
- A `wait` lasts as long as was asked. A plain `expect` changes nothing, and one with `within` gives up
  only when its time is over. That each time is read exactly as it's written is only tested.

## What's checked as it runs, or only tested

Two checks run all the time, for whoever changes a controller and hasn't yet proved it.

- A separate watcher checks the first six safety rules after every step, and stops the run with
  `UNSAFE`. One test takes it through every state that two visits can reach.
- A trailer that waits longer than the time above stops the run with `STUCK`.

That these two catch a broken controller is only tested. test/planted.sh builds the command with one
bug at a time, and expects `soak`, `random` and `run` to report it. It also expects a harmless change
to pass.

Also only tested: the model of the equipment and of crashes partway through a step, the yard's queue,
how each network fault takes effect, when `jammed` is sent, the order of `recover`'s steps, that
winding wakes no controller and moves no alarm, the faults that a random scenario tries, what an
`expect` looks at, reading scenarios, and all that's printed, including the list of unused faults.
