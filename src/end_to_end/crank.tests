// Winding a jammed hook off by hand.
import server/scenarios { run_command }
import /src/main { expect_ok, expect_stop, with_tool }

test "a finished trailer is cleared at dispatch's next question, once its hook is wound off"
    with scenarios {
  input = """
    arrive
    wait 1s
    jam hook
    finish
    wait 1.5s
    wind hook off
    expect hook off
    expect signal stop
    expect signal go within 1.3s
    leave
    """
  trace = """
        0.000  > arrive
        0.000  off   off   enter   trailer 1 docks
        0.000  off   off   stop    dispatch wakes, saves visit 1 occupied, sends docked(1) [due 0.100]
        0.000  > wait 1s
        0.100  off   on    stop    restraint gets docked(1), saves visit 1 holding, sends hooked(1) [due 0.200]
        0.200  on    on    stop    door gets hooked(1), saves visit 1 loading
        1.000  on    on    stop    restraint wakes, sends hooked(1) [due 1.100]
        1.000  on    on    stop    dispatch wakes, sends docked(1) [due 1.100]
        1.000  > jam hook
        1.000  on    on    stop    the hook jams
        1.000  > finish
        1.000  on    on    stop    the crew finishes trailer 1
        1.000  off   on    stop    door wakes, saves visit 1 closed, sends closed(1) [due 1.100]
        1.000  > wait 1.5s
        1.100  off   on    stop    door gets hooked(1), no change, sends closed(1) [due 1.200]
        1.100  off   on    stop    restraint gets docked(1), no change
        1.100  off   on    stop    restraint gets closed(1), saves visit 1 released, but the hook is jammed
        1.200  off   on    stop    restraint gets closed(1), no change
        2.000  off   on    stop    dispatch wakes, sends docked(1) [due 2.100]
        2.100  off   on    stop    restraint gets docked(1), no change, but the hook is jammed
        2.500  > wind hook off
        2.500  off   off   stop    the hook is wound off by hand
        2.500  > expect hook off
        2.500  > expect signal stop
        2.500  > expect signal go within 1.3s
        3.000  off   off   stop    dispatch wakes, sends docked(1) [due 3.100]
        3.100  off   off   stop    restraint gets docked(1), no change, sends released(1) [due 3.200]
        3.200  off   off   go      dispatch gets released(1), saves visit 1 cleared
        3.200  > leave
        3.200  off   off   go      trailer 1 leaves
        3.200  off   off   enter   dispatch wakes, saves visit 1 vacant
    """
  expect_ok(input, trace)
}

test "a refused trailer is cleared once its hook is wound off" with scenarios {
  input = """
    lose next hooked
    arrive
    wait 100ms
    jam hook
    refuse
    wait 2s
    wind hook off
    expect signal go within 1.4s
    leave
    """
  trace = """
        0.000  > lose next hooked
        0.000  > arrive
        0.000  off   off   enter   trailer 1 docks
        0.000  off   off   stop    dispatch wakes, saves visit 1 occupied, sends docked(1) [due 0.100]
        0.000  > wait 100ms
        0.100  off   on    stop    restraint gets docked(1), saves visit 1 holding, sends hooked(1) [lost]
        0.100  > jam hook
        0.100  off   on    stop    the hook jams
        0.100  > refuse
        0.100  off   on    stop    the crew refuses trailer 1
        0.100  > wait 2s
        1.000  off   on    stop    restraint wakes, sends hooked(1) [due 1.100]
        1.000  off   on    stop    dispatch wakes, sends docked(1) [due 1.100]
        1.100  off   on    stop    door gets hooked(1), saves visit 1 closed, sends closed(1) [due 1.200]
        1.100  off   on    stop    restraint gets docked(1), no change
        1.200  off   on    stop    restraint gets closed(1), saves visit 1 released, but the hook is jammed
        2.000  off   on    stop    dispatch wakes, sends docked(1) [due 2.100]
        2.100  off   on    stop    restraint gets docked(1), no change, but the hook is jammed
        2.100  > wind hook off
        2.100  off   off   stop    the hook is wound off by hand
        2.100  > expect signal go within 1.4s
        3.000  off   off   stop    dispatch wakes, sends docked(1) [due 3.100]
        3.100  off   off   stop    restraint gets docked(1), no change, sends released(1) [due 3.200]
        3.200  off   off   go      dispatch gets released(1), saves visit 1 cleared
        3.200  > leave
        3.200  off   off   go      trailer 1 leaves
        3.200  off   off   enter   dispatch wakes, saves visit 1 vacant
    """
  expect_ok(input, trace)
}

test "the crank works while the restraint is down" with scenarios {
  input = """
    arrive
    wait 1s
    jam hook
    finish
    wait 1.5s
    crash restraint
    wind hook off
    wait 1s
    expect signal stop
    restart restraint
    expect hook off
    expect signal go within 1.3s
    """
  trace = """
        0.000  > arrive
        0.000  off   off   enter   trailer 1 docks
        0.000  off   off   stop    dispatch wakes, saves visit 1 occupied, sends docked(1) [due 0.100]
        0.000  > wait 1s
        0.100  off   on    stop    restraint gets docked(1), saves visit 1 holding, sends hooked(1) [due 0.200]
        0.200  on    on    stop    door gets hooked(1), saves visit 1 loading
        1.000  on    on    stop    restraint wakes, sends hooked(1) [due 1.100]
        1.000  on    on    stop    dispatch wakes, sends docked(1) [due 1.100]
        1.000  > jam hook
        1.000  on    on    stop    the hook jams
        1.000  > finish
        1.000  on    on    stop    the crew finishes trailer 1
        1.000  off   on    stop    door wakes, saves visit 1 closed, sends closed(1) [due 1.100]
        1.000  > wait 1.5s
        1.100  off   on    stop    door gets hooked(1), no change, sends closed(1) [due 1.200]
        1.100  off   on    stop    restraint gets docked(1), no change
        1.100  off   on    stop    restraint gets closed(1), saves visit 1 released, but the hook is jammed
        1.200  off   on    stop    restraint gets closed(1), no change
        2.000  off   on    stop    dispatch wakes, sends docked(1) [due 2.100]
        2.100  off   on    stop    restraint gets docked(1), no change, but the hook is jammed
        2.500  > crash restraint
        2.500  off   on    stop    restraint crashes
        2.500  > wind hook off
        2.500  off   off   stop    the hook is wound off by hand
        2.500  > wait 1s
        3.000  off   off   stop    dispatch wakes, sends docked(1) [due 3.100]
        3.100  off   off   stop    restraint is down, and misses docked(1)
        3.500  > expect signal stop
        3.500  > restart restraint
        3.500  off   off   stop    restraint restarts with visit 1 released
        3.500  > expect hook off
        3.500  > expect signal go within 1.3s
        4.000  off   off   stop    dispatch wakes, sends docked(1) [due 4.100]
        4.100  off   off   stop    restraint gets docked(1), no change, sends released(1) [due 4.200]
        4.200  off   off   go      dispatch gets released(1), saves visit 1 cleared
    """
  expect_ok(input, trace)
}

test "a hook that was wound off is still jammed for the next trailer" with scenarios {
  input = """
    arrive
    arrive
    wait 1s
    jam hook
    finish
    wait 1.5s
    wind hook off
    expect signal go within 1.3s
    leave
    wait 2s
    expect hook off
    expect lamp off
    free hook
    expect lamp on within 1s
    """
  trace = """
        0.000  > arrive
        0.000  off   off   enter   trailer 1 docks
        0.000  off   off   stop    dispatch wakes, saves visit 1 occupied, sends docked(1) [due 0.100]
        0.000  > arrive
        0.000  > wait 1s
        0.100  off   on    stop    restraint gets docked(1), saves visit 1 holding, sends hooked(1) [due 0.200]
        0.200  on    on    stop    door gets hooked(1), saves visit 1 loading
        1.000  > jam hook
        1.000  on    on    stop    the hook jams
        1.000  > finish
        1.000  on    on    stop    the crew finishes trailer 1
        1.000  off   on    stop    door wakes, saves visit 1 closed, sends closed(1) [due 1.100]
        1.000  > wait 1.5s
        1.100  off   on    stop    restraint gets closed(1), saves visit 1 released, but the hook is jammed
        2.500  > wind hook off
        2.500  off   off   stop    the hook is wound off by hand
        2.500  > expect signal go within 1.3s
        3.200  off   off   go      dispatch gets released(1), saves visit 1 cleared
        3.200  > leave
        3.200  off   off   go      trailer 1 leaves
        3.200  off   off   enter   dispatch wakes, saves visit 1 vacant
        3.200  off   off   enter   trailer 2 docks
        3.200  off   off   stop    dispatch wakes, saves visit 2 occupied, sends docked(2) [due 3.300]
        3.200  > wait 2s
        3.300  off   off   stop    restraint gets docked(2), saves visit 2 holding, sends jammed(2) [due 3.400]
        5.200  > expect hook off
        5.200  > expect lamp off
        5.200  > free hook
        5.200  off   on    stop    the hook is freed
        5.200  > expect lamp on within 1s
        5.300  on    on    stop    door gets hooked(2), saves visit 2 loading
    """
  expect_ok(input, trace, options: "--brief")
}

test "a hook that was wound off can't jam again" with scenarios {
  input = """
    arrive
    wait 1s
    jam hook
    finish
    wait 1.5s
    wind hook off
    jam hook
    """
  trace = """
        0.000  > arrive
        0.000  off   off   enter   trailer 1 docks
        0.000  off   off   stop    dispatch wakes, saves visit 1 occupied, sends docked(1) [due 0.100]
        0.000  > wait 1s
        0.100  off   on    stop    restraint gets docked(1), saves visit 1 holding, sends hooked(1) [due 0.200]
        0.200  on    on    stop    door gets hooked(1), saves visit 1 loading
        1.000  > jam hook
        1.000  on    on    stop    the hook jams
        1.000  > finish
        1.000  on    on    stop    the crew finishes trailer 1
        1.000  off   on    stop    door wakes, saves visit 1 closed, sends closed(1) [due 1.100]
        1.000  > wait 1.5s
        1.100  off   on    stop    restraint gets closed(1), saves visit 1 released, but the hook is jammed
        2.500  > wind hook off
        2.500  off   off   stop    the hook is wound off by hand
        2.500  > jam hook
    """
  expect_stop(input, trace, "line 7, at 2.500: the hook is already jammed", options: "--brief")
}

test "a hook that isn't jammed can't be wound off" with scenarios {
  input = """
    wind hook off
    """
  trace = """
        0.000  > wind hook off
    """
  expect_stop(input, trace, "line 1, at 0.000: the hook isn't jammed")
}

test "a hook that's jammed off can't be wound off" with scenarios {
  input = """
    jam hook
    wind hook off
    """
  trace = """
        0.000  > jam hook
        0.000  off   off   enter   the hook jams
        0.000  > wind hook off
    """
  expect_stop(input, trace, "line 2, at 0.000: the hook is already off")
}

test "the hook can't be wound off until the door has confirmed that loading is over"
    with scenarios {
  commands = each(
    "wait 100ms\njam hook",  // `hooked` is on its way to the door.
    "wait 100ms\njam hook\nrefuse",
    "wait 1s\njam hook",  // A forklift is inside.
    "wait 1s\njam hook\ncrash door",
    "wait 1s\njam hook\ncrash door\nfinish",
    "wait 1s\njam hook\ncrash door before send\nfinish",
    "lose next hooked\nwait 100ms\njam hook\ncrash restraint\nrefuse\nwait 10s",
    "wait 1.5s\njam hook\ncrash restraint\ncrash door before send\nfinish\nrestart door\nwait 10s",
    "wait 1s\nfinish\nwait 1s\nleave\narrive\nwait 1s\njam hook\nreplay closed(1)",
  )
  with_tool(() => {
    outcome = run_command("run -", input: "arrive\n{commands}\nwind hook off")
    expect outcome.exit_code == 1 and outcome.stdout.ends_with("> wind hook off\n")
    expect outcome.stderr.ends_with(": the door hasn't confirmed that loading is over\n")
  })
}

test "a release that a crash and then a jam held back goes out after a winding" with scenarios {
  input = """
    arrive
    wait 300ms
    jam hook
    crash restraint before send
    finish
    wait 100ms
    restart restraint
    replay closed(1)
    replay docked(1)
    wind hook off
    replay docked(1)
    expect signal go within 100ms
    """
  trace = """
        0.000  > arrive
        0.000  off   off   enter   trailer 1 docks
        0.000  off   off   stop    dispatch wakes, saves visit 1 occupied, sends docked(1) [due 0.100]
        0.000  > wait 300ms
        0.100  off   on    stop    restraint gets docked(1), saves visit 1 holding, sends hooked(1) [due 0.200]
        0.200  on    on    stop    door gets hooked(1), saves visit 1 loading
        0.300  > jam hook
        0.300  on    on    stop    the hook jams
        0.300  > crash restraint before send
        0.300  > finish
        0.300  on    on    stop    the crew finishes trailer 1
        0.300  off   on    stop    door wakes, saves visit 1 closed, sends closed(1) [due 0.400]
        0.300  > wait 100ms
        0.400  off   on    stop    restraint gets closed(1), saves visit 1 released, crashes before send
        0.400  > restart restraint
        0.400  off   on    stop    restraint restarts with visit 1 released
        0.400  > replay closed(1)
        0.400  off   on    stop    restraint gets closed(1), no change
        0.400  > replay docked(1)
        0.400  off   on    stop    restraint gets docked(1), no change, but the hook is jammed
        0.400  > wind hook off
        0.400  off   off   stop    the hook is wound off by hand
        0.400  > replay docked(1)
        0.400  off   off   stop    restraint gets docked(1), no change, sends released(1) [due 0.500]
        0.400  > expect signal go within 100ms
        0.500  off   off   go      dispatch gets released(1), saves visit 1 cleared
    """
  expect_ok(input, trace)
}

test "a repair puts a wound hook back on until the restraint hears closed" with scenarios {
  input = """
    arrive
    wait 300ms
    jam hook
    lose next closed
    finish
    wind hook off
    wait 750ms
    free hook
    expect hook on
    expect signal go within 1.3s
    """
  trace = """
        0.000  > arrive
        0.000  off   off   enter   trailer 1 docks
        0.000  off   off   stop    dispatch wakes, saves visit 1 occupied, sends docked(1) [due 0.100]
        0.000  > wait 300ms
        0.100  off   on    stop    restraint gets docked(1), saves visit 1 holding, sends hooked(1) [due 0.200]
        0.200  on    on    stop    door gets hooked(1), saves visit 1 loading
        0.300  > jam hook
        0.300  on    on    stop    the hook jams
        0.300  > lose next closed
        0.300  > finish
        0.300  on    on    stop    the crew finishes trailer 1
        0.300  off   on    stop    door wakes, saves visit 1 closed, sends closed(1) [lost]
        0.300  > wind hook off
        0.300  off   off   stop    the hook is wound off by hand
        0.300  > wait 750ms
        1.000  off   off   stop    restraint wakes, sends jammed(1) [due 1.100]
        1.000  off   off   stop    dispatch wakes, sends docked(1) [due 1.100]
        1.050  > free hook
        1.050  off   on    stop    the hook is freed
        1.050  off   on    stop    restraint wakes, sends hooked(1) [due 1.150]
        1.050  > expect hook on
        1.050  > expect signal go within 1.3s
        1.100  off   on    stop    door gets jammed(1), no change, sends closed(1) [due 1.200]
        1.100  off   on    stop    restraint gets docked(1), no change
        1.150  off   on    stop    door gets hooked(1), no change, sends closed(1) [due 1.250]
        1.200  off   off   stop    restraint gets closed(1), saves visit 1 released, sends released(1) [due 1.300]
        1.250  off   off   stop    restraint gets closed(1), no change
        1.300  off   off   go      dispatch gets released(1), saves visit 1 cleared
    """
  expect_ok(input, trace)
}

test "a door that saved its closing but crashed before sending hasn't confirmed" with scenarios {
  input = """
    arrive
    wait 300ms
    jam hook
    crash door before send
    finish
    restart door
    wind hook off
    """
  trace = """
        0.000  > arrive
        0.000  off   off   enter   trailer 1 docks
        0.000  off   off   stop    dispatch wakes, saves visit 1 occupied, sends docked(1) [due 0.100]
        0.000  > wait 300ms
        0.100  off   on    stop    restraint gets docked(1), saves visit 1 holding, sends hooked(1) [due 0.200]
        0.200  on    on    stop    door gets hooked(1), saves visit 1 loading
        0.300  > jam hook
        0.300  on    on    stop    the hook jams
        0.300  > crash door before send
        0.300  > finish
        0.300  on    on    stop    the crew finishes trailer 1
        0.300  off   on    stop    door wakes, saves visit 1 closed, crashes before send
        0.300  > restart door
        0.300  off   on    stop    door restarts with visit 1 closed
        0.300  > wind hook off
    """
  expect_stop(input, trace, "line 7, at 0.300: the door hasn't confirmed that loading is over")
}
