# Reviews

Each review describes the program at its commit. The owner has since answered the first review's
questions 1 to 3, and the second's 1, 2 and 4. NOTES.md and README.md have the rules as they stand.

## 2027-01-06, at 9823cee: no bug found

### Tried
- 10,000 generated scenarios of up to 200 commands, against a throwaway model of the bay that was
  written after reading the code. They mixed crashes partway, replays, ties, zero delays, refusals, jams
  and 10,632 windings, with fixed delays and with loss and repeats at 0% or 100%. Every step's line,
  error and exit code matched.
- 500 random runs piped back in as scenarios, each giving the same trace, and a soak of 50,000 runs.
- Some 60 spellings of a time, each line ending, a byte-order mark, bad UTF-8, bad options, a link, a
  pipe, a folder, an empty file and a full output device.
- A queue of 100,000 trailers, each wound off (1.5 s), 86,400 `lose next` lines (0.4 s), and whole
  years spent idle, loading, wound off and busy.
- Each sentence that README.md calls proved, against its claims. In a scratch copy, all 90 claims were
  still proved when `crash door` and `jam hook` did nothing, and a soak asked for no trailers. The real
  program does those correctly, but that's only tested.

### For the owner to decide
None of these breaks a safety rule. In the scenarios, `;` stands for a new line.

1. **Should the crank work before the door has sent `closed`?** This is the open question in NOTES.md.
   It also stops the crank where the door is up and no forklift is inside, if the restraint is down,
   though the ticket says that the crank works then. Both of these exit with 1 and "the door hasn't
   confirmed that loading is over". Neither trailer could be cleared until the restraint was back anyway.
   - The trailer was refused, and its lamp never came on:
     `lose next hooked; arrive; wait 100ms; jam hook; crash restraint; refuse; wait 1h; wind hook off`
   - The trace has just said "door restarts with visit 1 closed":
     `arrive; wait 1.5s; jam hook; crash restraint; crash door before send; finish; restart door; wait 1h; wind hook off`
2. **Should a repair put a wound hook back on?** It does if the restraint hasn't heard `closed`, as
   NOTES.md says. That could surprise whoever is working on the hook.
   `arrive; wait 1s; jam hook; disconnect door; finish; wind hook off; wait 1h; free hook` ends with the
   hook on. The trailer hasn't been cleared.
3. **Should the trace show a lamp or a signal that was on just before a crash?** In
   `arrive; wait 1s; finish; crash dispatch before send; wait 1s; leave`, the trailer leaves though no
   line has shown `go`, so it reads as if the driver left on a dark signal. NOTES.md gives only the
   door's case: in `arrive; crash door before send; wait 1s; refuse`, it's too late to refuse, though no
   line has shown the lamp on.
4. **Is it all right for a year to take longer than README.md says?** That gives "a few seconds, or a
   minute or two". `arrive; wait 1y` took 14 s. `repeats 100%; delay 23h to 1d`, and then
   `arrive; wait 2d; finish; wait 2d; leave` 91 times, took 174 s and 227 s in two runs. slow/busy-year.sh,
   which calls itself the busiest year, took 94 s. All were run with `--brief`.

## 2027-01-06, at a20c80c: a second review, and no bug found

### Tried
- The tickets' promises that old output stays the same, against builds of the old commits. Random runs
  matched b0567c7, from before the crank, on 2,000 seeds from 0 to the largest. 2,000 scenarios matched
  3b1baa6, from before jams.
- 9,000 windings in 3,000 scenarios, with loss and repeats between 10% and 90%, ranges of delay, and any
  mix of controllers down. Once the faults had ended, each trailer was cleared within README.md's time.
  `--brief` left out just the lines that changed nothing.
- Those traces and 2,000 random ones, read by a script that knows only the printed lines. They kept the
  safety rules, and each of a million arrivals was a replay or came once, at the time given as `due`.
- A soak's totals, against the traces of its 1,000 runs. Every row matched, apart from "steps checked",
  which can't be counted from a trace.
- The shares lost and repeated, and the range and mean of the delays, over some 170,000 messages for each
  of four settings. They were as asked.
- Some 80 spellings of a time, with long unit names and ISO 8601. Those that were accepted moved the clock
  by the right time. An error comes after the trace when both go to one pipe or file.
- Memory: 22 MB for 13 days of `repeats 100%` and `delay 1d`, and 100 MB for a million trailers in one run
  (13 s). A week with 10,000 unused `lose next` lines took 0.4 s.

### For the owner to decide
None of these breaks a safety rule in the program as it is. The first review's four questions still stand.

1. **Should "ok" say that a fault was never used?**
   `arrive; wait 300ms; lose next jammed; crash restraint before send; wait 1h` says "ok: every rule held",
   though nothing was lost and nothing crashed. The restraint sends every second, but a repeat isn't a
   decision. An unused fault also keeps the `STUCK` check off for as long as it's set. In a scratch copy
   whose door never repeats `closed`, `arrive; wait 300ms; lose next closed; finish; wait 1h` is `STUCK`.
   With `lose next jammed` in front it's "ok", and the trailer is still hooked after the hour.
2. **Should dispatch look at the bay before it shows a signal on a restart?** An earlier ticket left the
   signal as it was, when it had the door check before lighting the lamp.
   `crash dispatch before save; arrive; arrive; wait 1s; restart dispatch` shows `enter` with one trailer in
   the bay and another queued. It turns to `stop` at the same instant, and the simulated driver doesn't
   move, but a real one might. 33 of the first 1,000 random runs have such a line, and 232 have a restart
   that shows `go` to an empty bay.
3. **Should the watcher check that a wound hook stays off?** That's proved, but as README.md says, the
   watcher has only the first six rules. So whoever changes the code and only runs scenarios isn't told. In
   a scratch copy whose restraint can put a jammed hook on, this ends with the hook on and "ok":
   `arrive; wait 300ms; jam hook; lose next closed; finish; wind hook off; crash restraint; restart restraint`
4. **Should Unicode's line breaks end a comment?** Only LF and CR do, as NOTES.md says. If `arrive # c` and
   `expect signal go` are parted by U+2028, U+0085 or a form feed, the `expect` is taken as part of the
   comment, and the run says "ok". That could mislead someone whose editor shows them as two lines.
