# Reviews

## 2027-01-06, at 9823cee: no bug found

### Tried
- 10,000 generated scenarios of up to 200 commands, against a throwaway model of the bay that was
  written after reading the code. They mixed crashes partway, replays, ties, zero delays, refusals, jams
  and 10,632 windings, with fixed delays and with loss and repeats at 0% or 100%. Every step's line,
  error and exit code matched.
- 500 random runs piped back in as scenarios, each giving the same trace, and a soak of 50,000 runs.
- Some 60 spellings of a time, each line ending, a byte-order mark, bad UTF-8, bad options, a link, a
  pipe, a folder, an empty file and a full output device.
- A queue of 100,000 trailers, each wound off (1.5 s), 86,400 `lose next` lines (0.4 s), and whole
  years spent idle, loading, wound off and busy.
- Each sentence that README.md calls proved, against its claims. In a scratch copy, all 90 claims were
  still proved when `crash door` and `jam hook` did nothing, and a soak asked for no trailers. The real
  program does those correctly, but that's only tested.

### For the owner to decide
None of these breaks a safety rule. In the scenarios, `;` stands for a new line.

1. **Should the crank work before the door has sent `closed`?** This is the open question in NOTES.md.
   It also stops the crank where the door is up and no forklift is inside, if the restraint is down,
   though the ticket says that the crank works then. Both of these exit with 1 and "the door hasn't
   confirmed that loading is over". Neither trailer could be cleared until the restraint was back anyway.
   - The trailer was refused, and its lamp never came on:
     `lose next hooked; arrive; wait 100ms; jam hook; crash restraint; refuse; wait 1h; wind hook off`
   - The trace has just said "door restarts with visit 1 closed":
     `arrive; wait 1.5s; jam hook; crash restraint; crash door before send; finish; restart door; wait 1h; wind hook off`
2. **Should a repair put a wound hook back on?** It does if the restraint hasn't heard `closed`, as
   NOTES.md says. That could surprise whoever is working on the hook.
   `arrive; wait 1s; jam hook; disconnect door; finish; wind hook off; wait 1h; free hook` ends with the
   hook on. The trailer hasn't been cleared.
3. **Should the trace show a lamp or a signal that was on just before a crash?** In
   `arrive; wait 1s; finish; crash dispatch before send; wait 1s; leave`, the trailer leaves though no
   line has shown `go`, so it reads as if the driver left on a dark signal. NOTES.md gives only the
   door's case: in `arrive; crash door before send; wait 1s; refuse`, it's too late to refuse, though no
   line has shown the lamp on.
4. **Is it all right for a year to take longer than README.md says?** That gives "a few seconds, or a
   minute or two". `arrive; wait 1y` took 14 s. `repeats 100%; delay 23h to 1d`, and then
   `arrive; wait 2d; finish; wait 2d; leave` 91 times, took 174 s and 227 s in two runs. slow/busy-year.sh,
   which calls itself the busiest year, took 94 s. All were run with `--brief`.
