# Trailer departure handshake

At a warehouse loading bay, a truck that pulls away with a forklift still inside can kill someone.
Three controllers share the job of preventing that. The **door** permits loading with a lamp, the
**restraint** hooks the trailer to the dock, and **dispatch** signals the driver to `enter`, `stop` or
`go`.

This project has the rules that each controller follows, and a command called `dock` that lets a dock
engineer try them. It runs them on a simulated network that loses, delays and repeats messages, while
controllers crash and the hook jams.

## A first run

A *scenario* is a file of commands, which say what happens at the bay and what you expect to see. This
one is scenarios/one-visit.dock:

```
# One trailer docks, loads and leaves, and nothing goes wrong.
arrive
expect lamp on within 1s
finish
expect signal go within 1s
leave
```

From the top of the project, build the command and play that scenario:

    stet build -o tmp/dock
    tmp/dock run scenarios/one-visit.dock

It prints this *trace*:

```
     time  lamp  hook  signal
    0.000  > arrive
    0.000  off   off   enter   trailer 1 docks
    0.000  off   off   stop    dispatch wakes, saves visit 1 occupied, sends docked(1) [due 0.100]
    0.000  > expect lamp on within 1s
    0.100  off   on    stop    restraint gets docked(1), saves visit 1 holding, sends hooked(1) [due 0.200]
    0.200  on    on    stop    door gets hooked(1), saves visit 1 loading
    0.200  > finish
    0.200  on    on    stop    the crew finishes trailer 1
    0.200  off   on    stop    door wakes, saves visit 1 closed, sends closed(1) [due 0.300]
    0.200  > expect signal go within 1s
    0.300  off   off   stop    restraint gets closed(1), saves visit 1 released, sends released(1) [due 0.400]
    0.400  off   off   go      dispatch gets released(1), saves visit 1 cleared
    0.400  > leave
    0.400  off   off   go      trailer 1 leaves
    0.400  off   off   enter   dispatch wakes, saves visit 1 vacant
ok: every rule held
```

Each line begins with the simulated time in seconds. A line with `>` repeats one of your commands. Each
other line is a step, and shows the lamp, the hook and the signal as that step left them. The next
section explains the messages, such as `docked(1)`, and `due` says when one will arrive.

## The handshake

One trailer's stay at the bay is a *visit*. Two messages start its loading, and two more clear it to
leave once the crew has finished.

    dispatch --docked(n)--> restraint --hooked(n)--> door
    dispatch <-released(n)- restraint <--closed(n)-- door

- Dispatch gives each visit the next number, n, and every message carries it. Each controller saves
  the latest visit that it knows of and how far that has got, and ignores earlier ones.
- A controller saves, then moves its equipment, and only then sends. It remembers nothing unsaved.
  It can crash before any of those three stages.
- The restraint senses the hook before it sends. While the hook is off, `jammed(n)` takes the place of
  `hooked(n)`. While it's on, `released(n)` isn't sent, and the line ends ", but the hook is jammed".
- If the crew has refused the trailer, the door answers `hooked(n)` or `jammed(n)` by closing the visit
  without loading. That's the way out for a trailer that can't be hooked.
- The door reads the crew's switches before it lights the lamp, since they may finish or refuse while
  it's down.
- Dispatch reads the bay's sensor before it shows `enter` or `go`, since a trailer may have docked just
  before a crash, or left during one.
- `docked`, `hooked` and `jammed` are repeated every second until they're answered. Nothing ever times out.

The rules are in src/door.stet, src/restraint.stet and src/dispatch.stet. NOTES.md says what's assumed
about the equipment.

## Scenarios

`dock run FILE` plays a scenario, and `dock run -` reads one from standard input. `--seed` picks the
network's random faults, so the same scenario and seed always give the same trace.

A scenario has one command on each line, and `#` starts a comment. Only LF or CR can end a comment, so
one that holds U+2028, U+2029, U+0085, a form feed or a vertical tab is refused as bad input. There are
samples in scenarios/.

Time passes only in `wait` and `within`. The network starts out taking 100ms and losing nothing.

Every time has to be exactly a whole number of milliseconds. Those in `wait` and `within` may add up to
one year (365 days), and a `delay`, or each end of its range, may be one day. A scenario that breaks
one of these rules, has a mistyped line or has no commands is refused as bad input before anything runs.

| Command | What happens |
|-|-|
| `arrive` | A trailer joins the queue, and docks when the signal says `enter`. |
| `finish`, `leave` | The crew finishes loading. A cleared driver pulls away. |
| `refuse` | The crew refuses a docked trailer whose lamp has never come on. |
| `jam hook`, `free hook` | The hook sticks where it is, on or off. Once freed, it moves to match what the restraint saved, as soon as that's up. |
| `wind hook off` | A hook that's jammed on is wound off by hand, even while the restraint is down. It's still jammed, now off. The run fails unless the door has already confirmed that this trailer's loading is over, by sending `closed`. That counts even if it was lost, but a door that only saved its decision hasn't confirmed. |
| `wait 1.5s` | Time passes. Other units include `ms`, `m`, `h` and `d`. |
| `crash door`, `restart door` | The controller goes down, or comes back with what it saved. |
| `crash door before save` | It crashes partway through its next decision. Also `before output` and `before send`. |
| `loss 30%`, `repeats 10%` | That share of messages is lost, or arrives twice. |
| `delay 2s`, `delay 50ms to 3s` | Messages take that long, so with a range they can pass each other. |
| `lose next closed` | The next message of that kind is lost. Of several for one kind, the earliest is used first. |
| `disconnect door`, `reconnect door` | Every message that's sent to or from it is lost, until it's reconnected. Those already on their way still arrive. |
| `replay closed(1)` | A copy of a message that was once sent arrives now. |
| `recover` | The network is mended, a jammed hook is freed, and every controller is brought back. |
| `expect hook on` | The run fails unless that's so already. Also `lamp off`, `signal go`, `door down` and the like. |
| `expect signal go within 5s` | Time passes until that's so, and the run fails if it takes longer. |

Every simulated second is played, so a long scenario takes a while. These are rough times for a year
with `--brief`, where `;` stands for a new line. Another machine or scenario may take longer.

| Scenario | Real time |
|-|-|
| `arrive; wait 1y` | 10 to 25 seconds |
| `repeats 100%; delay 0s to 1d; arrive; wait 1y`, as in slow/busy-year.sh | one to two minutes |
| `repeats 100%; delay 23h to 1d`, and then `arrive; wait 2d; finish; wait 2d; leave` 91 times | two to five minutes |

## Traces and verdicts

`--brief` leaves out of a trace the steps that change nothing.

A controller that crashes `before send` has already moved its equipment, but the columns show what the
crash left. So if the crew went in or the driver was cleared in that moment, the line says "lights the
lamp" or "shows go" before the crash.

A run ends with "ok" if every rule held and the scenario went as written, and the exit code is then 0.
It's 1 if the run stopped early, 2 for bad input, and 101 if the output couldn't be written.

Two checks can stop a run. They're there for whoever changes a controller and hasn't yet proved it.

**The watcher** looks at every step, and stops the run with `UNSAFE` if it sees any of these:

- Departure is authorized while loading is permitted.
- The hook is off while loading is permitted or under way, or comes off before the door has confirmed
  that loading is over.
- A trailer is cleared before it's loaded or refused, with the hook on, or before the door has closed
  its visit.
- A message from an earlier visit changes something.
- The lamp comes back on after the crew has finished.
- The lamp is on for a refused trailer.

It leaves two safety rules to the proofs, so a run won't tell you if you break them. One is that a hook
that has been wound off stays off until it's freed. The other is that the signal never turns to `enter`
at an occupied bay, or to `go` at an empty one.

**The deadline** stops the run with `STUCK` if a trailer waits too long once the faults are over. It
runs while no controller is down or set to crash, and no message can be lost.

- A trailer may wait one second plus three of the longest delays to dock in an empty bay, to load or to
  be cleared. A refused one gets four delays. After `recover` that's 1.3s, or 1.4s for a refused trailer.
- The time starts again when the network's faults change, the trailer is refused, or the hook jams, is
  freed or is wound off.
- A jam is an excuse only while the hook is off and the trailer waits to load, or is on and the trailer
  waits to leave.

So **the deadline is off while a `lose next` or a `crash ... before` is set,** even if that fault never
fires, and "ok" doesn't show that trailers were served in time during that part of the run.

To warn you, a trace has a line such as `unused: lose next jammed` just before "ok" for each
such fault that's still set, even with `--brief`. The losses come in the order given, and then the
crashes of the door, the restraint and dispatch. One that `recover` ended or a later `crash` replaced
isn't listed, and a run that stops early lists nothing.

## Random runs

`random` makes up a scenario and prints its trace. `soak` plays many of those, and prints only their
totals and a verdict, with no list of unused faults.

    tmp/dock random --seed 7 --trailers 2
    tmp/dock soak --runs 10000

Random runs try every kind of fault, but never wind the hook off. They also refuse some trailers.
`--trailers` counts those too, and a soak totals them apart from the loaded ones.

To turn a random run into a scenario that you can edit, keep its commands:

    tmp/dock random --seed 7 | sed -n 's/.*> //p' > tmp/mine.dock
    tmp/dock run tmp/mine.dock --seed 7

## What's proved

The proofs are about the code that the simulator runs. They take its model of the equipment, crews
and drivers (src/site.stet) as given, and say nothing about a run that panics or never ends. Nor do they
show that a run tried the faults that you asked for. The next section lists what's only tested.

**Safety** (src/bay.stet) holds for any number of trailers, whatever is lost, delayed or repeated,
whenever the controllers crash, and however the hook jams.

- Departure is never authorized while loading is permitted.
- The hook is really on whenever loading is permitted or a forklift is inside. It comes off only after
  the door has confirmed that this trailer's loading is over. For the hand crank, that's checked on
  every `wind hook off`, which stops the run if it comes too soon. No controller prevents it.
- A trailer that's cleared to leave has been loaded or refused, is really off the hook, and has had its
  visit closed by the door.
- A message from the visit of a trailer that has left changes nothing, even just after a restart. It
  may get an answer, but only about that same visit.
- Once the crew has finished a trailer, a lamp that's off stays off until that trailer has left.
- The lamp is never on for a refused trailer, before or after the refusal, which lasts until it leaves.
- A hook that has been wound off stays off until it's freed. Winding changes nothing else at the bay.
- No step turns the signal to `enter` while a trailer is in the bay, or to `go` while it's empty. That
  covers the signal as each step leaves it, and not one that's shown just before a crash `before send`.

It's also proved that the model doesn't keep those rules by leaving out the hard cases:

- Any message that was ever sent may arrive at any time, any controller that's up may crash, and a
  driver may always pull away on a "go".
- The hook may jam at any time, and then stays where it is until it's freed or wound off. One that's
  jammed on may be wound off as soon as the door has confirmed, whichever controllers are down.
- Only the controller that woke or got a message saves or sends anything.

**Recovery** holds from any state that those faults can leave, unless a jam is an excuse, as it is for
the deadline. So once its hook has been wound off, a finished or refused trailer gets to leave without
a repair.

- It holds in any order (src/recovery.stet). Bring the controllers back, and let them wake and messages
  arrive in any order, with late and repeated ones among them. Call it a round once each controller has
  woken, and the messages sent in the round before have arrived. After four rounds, a finished trailer
  may leave, an unfinished one may load, and an empty bay lets the next one in. After five, a refused
  one may leave.
- It holds in time (src/simulator.stet). While the deadline runs, no trailer waits longer than the time
  given above. So no scenario and no seed ends with `STUCK`.

**Limits** (src/scenario.stet) hold for any scenario that's accepted. The times that were read for
`wait` and `within` add up to a year at most, and no delay is longer than a day.

**Verdicts** (src/main.stet and src/simulator.stet) can be relied on in these ways:

- Each step of a run is shown to the watcher, and the run goes on only if that has no objection. A run
  that's stopped early doesn't report success, and exits with 1.
- A scenario passes only if it has a command, and as many commands were played as were read.
- A soak passes only after playing as many runs as were asked for.
- A `wait` lasts as long as the time that was read for it. A plain `expect` changes nothing, and one
  with `within` gives up only when its time is over.

## What's only tested

- **The model is only tested.** That covers the equipment, crashes partway through a step, the yard's
  queue, how each network fault takes effect, and when `jammed` is sent.
- **So is most of what the commands do.** Tests show that one such as `crash door` or `jam hook` makes
  that happen, the order of `recover`'s steps, that winding wakes no controller and moves no alarm, and
  what an `expect` looks at.
- **Recovery rests on two tested things.** One is the code that counts the rounds. The other is that a
  run doesn't stop for some other reason before its trailer is served.
- **That the watcher and the deadline catch a broken controller is only tested.** test/planted.sh builds
  the command with one bug at a time, and expects it to report that bug. It also expects a harmless
  change to pass. Another test takes the watcher through every state that two visits can reach.
- **Random runs are only tested** for the faults that they try, and that each run of a soak has its own
  seed and as many trailers as were asked for.
- **Reading scenarios is only tested,** apart from the limits above. That includes reading each time
  exactly as it's written, and accepting a scenario that's within the limits.
- **All that's printed is only tested,** including the list of unused faults.

## Changing the code

`stet prove --thorough` checks the proofs, and `stet test --thorough --scripts` runs the tests. Each
module's tests are beside it in src/. Those of the whole command are in src/main.tests, and by subject
in src/end_to_end/. The scripts in test/ try the built command. slow/busy-year.sh is run by hand, as
`PROGRAM=tmp/dock sh slow/busy-year.sh`.
