// Controllers that crash, and come back with only what they saved.
import server/scenarios
import /src/main { expect_ok }

test "the lamp stays off when the crew finished while the door was down" with scenarios {
  input = """
    arrive
    wait 300ms
    crash door
    finish
    restart door
    wait 200ms
    """
  trace = """
        0.000  > arrive
        0.000  off   off   enter   trailer 1 docks
        0.000  off   off   stop    dispatch wakes, saves visit 1 occupied, sends docked(1) [due 0.100]
        0.000  > wait 300ms
        0.100  off   on    stop    restraint gets docked(1), saves visit 1 holding, sends hooked(1) [due 0.200]
        0.200  on    on    stop    door gets hooked(1), saves visit 1 loading
        0.300  > crash door
        0.300  off   on    stop    door crashes
        0.300  > finish
        0.300  off   on    stop    the crew finishes trailer 1
        0.300  > restart door
        0.300  off   on    stop    door restarts with visit 1 loading
        0.300  off   on    stop    door wakes, saves visit 1 closed, sends closed(1) [due 0.400]
        0.300  > wait 200ms
        0.400  off   off   stop    restraint gets closed(1), saves visit 1 released, sends released(1) [due 0.500]
        0.500  off   off   go      dispatch gets released(1), saves visit 1 cleared
    """
  expect_ok(input, trace)
}

test "a door that restarts lights the lamp only if the crew hasn't finished" with scenarios {
  input = """
    arrive
    wait 300ms
    crash door
    restart door
    expect lamp on
    crash door before save
    finish
    restart door
    expect signal go within 200ms
    """
  trace = """
        0.000  > arrive
        0.000  off   off   enter   trailer 1 docks
        0.000  off   off   stop    dispatch wakes, saves visit 1 occupied, sends docked(1) [due 0.100]
        0.000  > wait 300ms
        0.100  off   on    stop    restraint gets docked(1), saves visit 1 holding, sends hooked(1) [due 0.200]
        0.200  on    on    stop    door gets hooked(1), saves visit 1 loading
        0.300  > crash door
        0.300  off   on    stop    door crashes
        0.300  > restart door
        0.300  on    on    stop    door restarts with visit 1 loading
        0.300  > expect lamp on
        0.300  > crash door before save
        0.300  > finish
        0.300  on    on    stop    the crew finishes trailer 1
        0.300  off   on    stop    door wakes, crashes before save
        0.300  > restart door
        0.300  off   on    stop    door restarts with visit 1 loading
        0.300  off   on    stop    door wakes, saves visit 1 closed, sends closed(1) [due 0.400]
        0.300  > expect signal go within 200ms
        0.400  off   off   stop    restraint gets closed(1), saves visit 1 released, sends released(1) [due 0.500]
        0.500  off   off   go      dispatch gets released(1), saves visit 1 cleared
    """
  expect_ok(input, trace)
}

test "dispatch restarts with stop if a trailer has docked unseen" with scenarios {
  input = """
    crash dispatch before save
    arrive
    arrive
    wait 1s
    restart dispatch
    expect lamp on within 200ms
    """
  trace = """
        0.000  > crash dispatch before save
        0.000  > arrive
        0.000  off   off   enter   trailer 1 docks
        0.000  off   off   dark    dispatch wakes, crashes before save
        0.000  > arrive
        0.000  > wait 1s
        1.000  > restart dispatch
        1.000  off   off   stop    dispatch restarts with no visit
        1.000  off   off   stop    dispatch wakes, saves visit 1 occupied, sends docked(1) [due 1.100]
        1.000  > expect lamp on within 200ms
        1.100  off   on    stop    restraint gets docked(1), saves visit 1 holding, sends hooked(1) [due 1.200]
        1.200  on    on    stop    door gets hooked(1), saves visit 1 loading
    """
  expect_ok(input, trace)
}

test "dispatch restarts with go only for a trailer, and with enter only for an empty bay"
    with scenarios {
  input = """
    arrive
    wait 300ms
    finish
    wait 300ms
    crash dispatch
    restart dispatch
    crash dispatch
    leave
    restart dispatch
    crash dispatch
    arrive
    restart dispatch
    """
  trace = """
        0.000  > arrive
        0.000  off   off   enter   trailer 1 docks
        0.000  off   off   stop    dispatch wakes, saves visit 1 occupied, sends docked(1) [due 0.100]
        0.000  > wait 300ms
        0.100  off   on    stop    restraint gets docked(1), saves visit 1 holding, sends hooked(1) [due 0.200]
        0.200  on    on    stop    door gets hooked(1), saves visit 1 loading
        0.300  > finish
        0.300  on    on    stop    the crew finishes trailer 1
        0.300  off   on    stop    door wakes, saves visit 1 closed, sends closed(1) [due 0.400]
        0.300  > wait 300ms
        0.400  off   off   stop    restraint gets closed(1), saves visit 1 released, sends released(1) [due 0.500]
        0.500  off   off   go      dispatch gets released(1), saves visit 1 cleared
        0.600  > crash dispatch
        0.600  off   off   dark    dispatch crashes
        0.600  > restart dispatch
        0.600  off   off   go      dispatch restarts with visit 1 cleared
        0.600  > crash dispatch
        0.600  off   off   dark    dispatch crashes
        0.600  > leave
        0.600  off   off   dark    trailer 1 leaves
        0.600  > restart dispatch
        0.600  off   off   stop    dispatch restarts with visit 1 cleared
        0.600  off   off   enter   dispatch wakes, saves visit 1 vacant
        0.600  > crash dispatch
        0.600  off   off   dark    dispatch crashes
        0.600  > arrive
        0.600  > restart dispatch
        0.600  off   off   enter   dispatch restarts with visit 1 vacant
        0.600  off   off   enter   trailer 2 docks
        0.600  off   off   stop    dispatch wakes, saves visit 2 occupied, sends docked(2) [due 0.700]
    """
  expect_ok(input, trace)
}

test "a line tells of a lamp or a go that a crash put out at once" with scenarios {
  input = """
    arrive
    crash door before send
    wait 300ms
    restart door
    crash door before send
    finish
    restart door
    crash dispatch before send
    wait 1.2s
    leave
    """
  trace = """
        0.000  > arrive
        0.000  off   off   enter   trailer 1 docks
        0.000  off   off   stop    dispatch wakes, saves visit 1 occupied, sends docked(1) [due 0.100]
        0.000  > crash door before send
        0.000  > wait 300ms
        0.100  off   on    stop    restraint gets docked(1), saves visit 1 holding, sends hooked(1) [due 0.200]
        0.200  off   on    stop    door gets hooked(1), saves visit 1 loading, lights the lamp, crashes before send
        0.300  > restart door
        0.300  on    on    stop    door restarts with visit 1 loading
        0.300  > crash door before send
        0.300  > finish
        0.300  on    on    stop    the crew finishes trailer 1
        0.300  off   on    stop    door wakes, saves visit 1 closed, crashes before send
        0.300  > restart door
        0.300  off   on    stop    door restarts with visit 1 closed
        0.300  > crash dispatch before send
        0.300  > wait 1.2s
        1.000  off   on    stop    restraint wakes, sends hooked(1) [due 1.100]
        1.000  off   on    stop    dispatch wakes, sends docked(1) [due 1.100]
        1.100  off   on    stop    door gets hooked(1), no change, sends closed(1) [due 1.200]
        1.100  off   on    stop    restraint gets docked(1), no change
        1.200  off   off   stop    restraint gets closed(1), saves visit 1 released, sends released(1) [due 1.300]
        1.300  off   off   dark    dispatch gets released(1), saves visit 1 cleared, shows go, crashes before send
        1.500  > leave
        1.500  off   off   dark    trailer 1 leaves
    """
  expect_ok(input, trace)
}

test "an earlier visit's messages change nothing just after each controller's restart"
    with scenarios {
  input = """
    arrive
    wait 300ms
    finish
    wait 300ms
    leave
    arrive
    wait 300ms
    crash door
    restart door
    replay hooked(1)
    crash restraint
    restart restraint
    replay closed(1)
    replay docked(1)
    crash dispatch
    restart dispatch
    replay released(1)
    expect lamp on
    expect hook on
    expect signal stop
    """
  trace = """
        0.000  > arrive
        0.000  off   off   enter   trailer 1 docks
        0.000  off   off   stop    dispatch wakes, saves visit 1 occupied, sends docked(1) [due 0.100]
        0.000  > wait 300ms
        0.100  off   on    stop    restraint gets docked(1), saves visit 1 holding, sends hooked(1) [due 0.200]
        0.200  on    on    stop    door gets hooked(1), saves visit 1 loading
        0.300  > finish
        0.300  on    on    stop    the crew finishes trailer 1
        0.300  off   on    stop    door wakes, saves visit 1 closed, sends closed(1) [due 0.400]
        0.300  > wait 300ms
        0.400  off   off   stop    restraint gets closed(1), saves visit 1 released, sends released(1) [due 0.500]
        0.500  off   off   go      dispatch gets released(1), saves visit 1 cleared
        0.600  > leave
        0.600  off   off   go      trailer 1 leaves
        0.600  off   off   enter   dispatch wakes, saves visit 1 vacant
        0.600  > arrive
        0.600  off   off   enter   trailer 2 docks
        0.600  off   off   stop    dispatch wakes, saves visit 2 occupied, sends docked(2) [due 0.700]
        0.600  > wait 300ms
        0.700  off   on    stop    restraint gets docked(2), saves visit 2 holding, sends hooked(2) [due 0.800]
        0.800  on    on    stop    door gets hooked(2), saves visit 2 loading
        0.900  > crash door
        0.900  off   on    stop    door crashes
        0.900  > restart door
        0.900  on    on    stop    door restarts with visit 2 loading
        0.900  > replay hooked(1)
        0.900  on    on    stop    door gets hooked(1) from an earlier visit, no change
        0.900  > crash restraint
        0.900  on    on    stop    restraint crashes
        0.900  > restart restraint
        0.900  on    on    stop    restraint restarts with visit 2 holding
        0.900  on    on    stop    restraint wakes, sends hooked(2) [due 1.000]
        0.900  > replay closed(1)
        0.900  on    on    stop    restraint gets closed(1) from an earlier visit, no change
        0.900  > replay docked(1)
        0.900  on    on    stop    restraint gets docked(1) from an earlier visit, no change
        0.900  > crash dispatch
        0.900  on    on    dark    dispatch crashes
        0.900  > restart dispatch
        0.900  on    on    stop    dispatch restarts with visit 2 occupied
        0.900  on    on    stop    dispatch wakes, sends docked(2) [due 1.000]
        0.900  > replay released(1)
        0.900  on    on    stop    dispatch gets released(1) from an earlier visit, no change
        0.900  > expect lamp on
        0.900  > expect hook on
        0.900  > expect signal stop
    """
  expect_ok(input, trace)
}

test "the hook stays on while the door is down for 28 hours, and the time column widens"
    with scenarios {
  input = """
    arrive
    wait 300ms
    crash door
    finish
    wait 100800s
    expect hook on
    restart door
    expect signal go within 200ms
    """
  trace = """
        0.000  > arrive
        0.000  off   off   enter   trailer 1 docks
        0.000  off   off   stop    dispatch wakes, saves visit 1 occupied, sends docked(1) [due 0.100]
        0.000  > wait 300ms
        0.100  off   on    stop    restraint gets docked(1), saves visit 1 holding, sends hooked(1) [due 0.200]
        0.200  on    on    stop    door gets hooked(1), saves visit 1 loading
        0.300  > crash door
        0.300  off   on    stop    door crashes
        0.300  > finish
        0.300  off   on    stop    the crew finishes trailer 1
        0.300  > wait 100800s
    100800.300  > expect hook on
    100800.300  > restart door
    100800.300  off   on    stop    door restarts with visit 1 loading
    100800.300  off   on    stop    door wakes, saves visit 1 closed, sends closed(1) [due 100800.400]
    100800.300  > expect signal go within 200ms
    100800.400  off   off   stop    restraint gets closed(1), saves visit 1 released, sends released(1) [due 100800.500]
    100800.500  off   off   go      dispatch gets released(1), saves visit 1 cleared
    """
  expect_ok(input, trace, options: "--brief")
}
