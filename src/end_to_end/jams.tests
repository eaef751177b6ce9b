// A hook that jams on or off, and is freed.
import server/scenarios { run_command }
import /src/main { expect_ok, expect_stop, with_tool }

test "a hook that's jammed off keeps the lamp off until it's freed" with scenarios {
  input = """
    jam hook
    lose next jammed
    arrive
    wait 1.5s
    expect lamp off
    free hook
    expect lamp on within 100ms
    replay jammed(1)
    expect lamp on
    """
  trace = """
        0.000  > jam hook
        0.000  off   off   enter   the hook jams
        0.000  > lose next jammed
        0.000  > arrive
        0.000  off   off   enter   trailer 1 docks
        0.000  off   off   stop    dispatch wakes, saves visit 1 occupied, sends docked(1) [due 0.100]
        0.000  > wait 1.5s
        0.100  off   off   stop    restraint gets docked(1), saves visit 1 holding, sends jammed(1) [lost]
        1.000  off   off   stop    restraint wakes, sends jammed(1) [due 1.100]
        1.000  off   off   stop    dispatch wakes, sends docked(1) [due 1.100]
        1.100  off   off   stop    door gets jammed(1), no change
        1.100  off   off   stop    restraint gets docked(1), no change
        1.500  > expect lamp off
        1.500  > free hook
        1.500  off   on    stop    the hook is freed
        1.500  off   on    stop    restraint wakes, sends hooked(1) [due 1.600]
        1.500  > expect lamp on within 100ms
        1.600  on    on    stop    door gets hooked(1), saves visit 1 loading
        1.600  > replay jammed(1)
        1.600  on    on    stop    door gets jammed(1), no change
        1.600  > expect lamp on
    """
  expect_ok(input, trace)
}

test "a hook that's jammed on keeps the trailer from being cleared until it's freed"
    with scenarios {
  input = """
    arrive
    wait 300ms
    jam hook
    finish
    wait 1.2s
    expect signal stop
    free hook
    expect hook off
    expect signal go within 700ms
    """
  trace = """
        0.000  > arrive
        0.000  off   off   enter   trailer 1 docks
        0.000  off   off   stop    dispatch wakes, saves visit 1 occupied, sends docked(1) [due 0.100]
        0.000  > wait 300ms
        0.100  off   on    stop    restraint gets docked(1), saves visit 1 holding, sends hooked(1) [due 0.200]
        0.200  on    on    stop    door gets hooked(1), saves visit 1 loading
        0.300  > jam hook
        0.300  on    on    stop    the hook jams
        0.300  > finish
        0.300  on    on    stop    the crew finishes trailer 1
        0.300  off   on    stop    door wakes, saves visit 1 closed, sends closed(1) [due 0.400]
        0.300  > wait 1.2s
        0.400  off   on    stop    restraint gets closed(1), saves visit 1 released, but the hook is jammed
        1.000  off   on    stop    dispatch wakes, sends docked(1) [due 1.100]
        1.100  off   on    stop    restraint gets docked(1), no change, but the hook is jammed
        1.500  > expect signal stop
        1.500  > free hook
        1.500  off   off   stop    the hook is freed
        1.500  > expect hook off
        1.500  > expect signal go within 700ms
        2.000  off   off   stop    dispatch wakes, sends docked(1) [due 2.100]
        2.100  off   off   stop    restraint gets docked(1), no change, sends released(1) [due 2.200]
        2.200  off   off   go      dispatch gets released(1), saves visit 1 cleared
    """
  expect_ok(input, trace)
}

test "a hook that's freed while the restraint is down moves at its restart, and recover frees one"
    with scenarios {
  input = """
    jam hook
    arrive
    wait 300ms
    crash restraint
    free hook
    expect hook off
    restart restraint
    wait 100ms
    jam hook
    crash dispatch
    finish
    wait 100ms
    loss 100%
    recover
    expect signal go within 200ms
    """
  trace = """
        0.000  > jam hook
        0.000  off   off   enter   the hook jams
        0.000  > arrive
        0.000  off   off   enter   trailer 1 docks
        0.000  off   off   stop    dispatch wakes, saves visit 1 occupied, sends docked(1) [due 0.100]
        0.000  > wait 300ms
        0.100  off   off   stop    restraint gets docked(1), saves visit 1 holding, sends jammed(1) [due 0.200]
        0.200  off   off   stop    door gets jammed(1), no change
        0.300  > crash restraint
        0.300  off   off   stop    restraint crashes
        0.300  > free hook
        0.300  off   off   stop    the hook is freed
        0.300  > expect hook off
        0.300  > restart restraint
        0.300  off   on    stop    restraint restarts with visit 1 holding
        0.300  off   on    stop    restraint wakes, sends hooked(1) [due 0.400]
        0.300  > wait 100ms
        0.400  on    on    stop    door gets hooked(1), saves visit 1 loading
        0.400  > jam hook
        0.400  on    on    stop    the hook jams
        0.400  > crash dispatch
        0.400  on    on    dark    dispatch crashes
        0.400  > finish
        0.400  on    on    dark    the crew finishes trailer 1
        0.400  off   on    dark    door wakes, saves visit 1 closed, sends closed(1) [due 0.500]
        0.400  > wait 100ms
        0.500  off   on    dark    restraint gets closed(1), saves visit 1 released, but the hook is jammed
        0.500  > loss 100%
        0.500  > recover
        0.500  off   off   dark    the hook is freed
        0.500  off   off   stop    dispatch restarts with visit 1 occupied
        0.500  off   off   stop    dispatch wakes, sends docked(1) [due 0.600]
        0.500  > expect signal go within 200ms
        0.600  off   off   stop    restraint gets docked(1), no change, sends released(1) [due 0.700]
        0.700  off   off   go      dispatch gets released(1), saves visit 1 cleared
    """
  expect_ok(input, trace)
}

test "a hook can't be freed twice" with scenarios {
  input = """
    jam hook
    free hook
    free hook
    """
  trace = """
        0.000  > jam hook
        0.000  off   off   enter   the hook jams
        0.000  > free hook
        0.000  off   off   enter   the hook is freed
        0.000  > free hook
    """
  expect_stop(input, trace, "line 3, at 0.000: the hook isn't jammed")
}

test "a line blames the jam only where the restraint would have sent released" with scenarios {
  (commands, ending) = each(
    (
      "crash restraint before send\nfinish\nwait 100ms",
      "saves visit 1 released, crashes before send",
    ),
    ("finish\nwait 100ms\nreplay closed(1)", "restraint gets closed(1), no change"),
    ("finish\nreplay docked(1)", "restraint gets docked(1), no change"),
    ("finish\nwait 100ms\nreplay docked(1)", "no change, but the hook is jammed"),
  )
  with_tool(() => {
    outcome = run_command("run -", input: "arrive\nwait 300ms\njam hook\n{commands}")
    expect outcome.stdout.ends_with("{ending}\nok: every rule held\n")
  })
}
