// Trailers that the crew refuses to load.
import server/scenarios
import /src/main { expect_ok, expect_stop }

test "a refused trailer is cleared without loading, after four messages" with scenarios {
  input = """
    lose next docked
    arrive
    refuse
    expect signal go within 1.4s
    leave
    """
  trace = """
        0.000  > lose next docked
        0.000  > arrive
        0.000  off   off   enter   trailer 1 docks
        0.000  off   off   stop    dispatch wakes, saves visit 1 occupied, sends docked(1) [lost]
        0.000  > refuse
        0.000  off   off   stop    the crew refuses trailer 1
        0.000  > expect signal go within 1.4s
        1.000  off   off   stop    dispatch wakes, sends docked(1) [due 1.100]
        1.100  off   on    stop    restraint gets docked(1), saves visit 1 holding, sends hooked(1) [due 1.200]
        1.200  off   on    stop    door gets hooked(1), saves visit 1 closed, sends closed(1) [due 1.300]
        1.300  off   off   stop    restraint gets closed(1), saves visit 1 released, sends released(1) [due 1.400]
        1.400  off   off   go      dispatch gets released(1), saves visit 1 cleared
        1.400  > leave
        1.400  off   off   go      trailer 1 leaves
        1.400  off   off   enter   dispatch wakes, saves visit 1 vacant
    """
  expect_ok(input, trace)
}

test "a door that restarts closes a visit that was refused while it was down" with scenarios {
  input = """
    crash door before output
    arrive
    wait 300ms
    refuse
    restart door
    expect signal go within 200ms
    finish
    """
  trace = """
        0.000  > crash door before output
        0.000  > arrive
        0.000  off   off   enter   trailer 1 docks
        0.000  off   off   stop    dispatch wakes, saves visit 1 occupied, sends docked(1) [due 0.100]
        0.000  > wait 300ms
        0.100  off   on    stop    restraint gets docked(1), saves visit 1 holding, sends hooked(1) [due 0.200]
        0.200  off   on    stop    door gets hooked(1), saves visit 1 loading, crashes before output
        0.300  > refuse
        0.300  off   on    stop    the crew refuses trailer 1
        0.300  > restart door
        0.300  off   on    stop    door restarts with visit 1 loading
        0.300  off   on    stop    door wakes, saves visit 1 closed, sends closed(1) [due 0.400]
        0.300  > expect signal go within 200ms
        0.400  off   off   stop    restraint gets closed(1), saves visit 1 released, sends released(1) [due 0.500]
        0.500  off   off   go      dispatch gets released(1), saves visit 1 cleared
        0.500  > finish
    """
  expect_stop(input, trace, "line 7, at 0.500: no crew is loading")
}

test "a trailer is refused for a jam, and the next one loads" with scenarios {
  input = """
    jam hook
    arrive
    arrive
    wait 500ms
    refuse
    expect signal go within 1s
    free hook
    expect hook off
    leave
    replay jammed(1)
    expect lamp on within 200ms
    """
  trace = """
        0.000  > jam hook
        0.000  off   off   enter   the hook jams
        0.000  > arrive
        0.000  off   off   enter   trailer 1 docks
        0.000  off   off   stop    dispatch wakes, saves visit 1 occupied, sends docked(1) [due 0.100]
        0.000  > arrive
        0.000  > wait 500ms
        0.100  off   off   stop    restraint gets docked(1), saves visit 1 holding, sends jammed(1) [due 0.200]
        0.200  off   off   stop    door gets jammed(1), no change
        0.500  > refuse
        0.500  off   off   stop    the crew refuses trailer 1
        0.500  > expect signal go within 1s
        1.000  off   off   stop    restraint wakes, sends jammed(1) [due 1.100]
        1.000  off   off   stop    dispatch wakes, sends docked(1) [due 1.100]
        1.100  off   off   stop    door gets jammed(1), saves visit 1 closed, sends closed(1) [due 1.200]
        1.100  off   off   stop    restraint gets docked(1), no change
        1.200  off   off   stop    restraint gets closed(1), saves visit 1 released, sends released(1) [due 1.300]
        1.300  off   off   go      dispatch gets released(1), saves visit 1 cleared
        1.300  > free hook
        1.300  off   off   go      the hook is freed
        1.300  > expect hook off
        1.300  > leave
        1.300  off   off   go      trailer 1 leaves
        1.300  off   off   enter   dispatch wakes, saves visit 1 vacant
        1.300  off   off   enter   trailer 2 docks
        1.300  off   off   stop    dispatch wakes, saves visit 2 occupied, sends docked(2) [due 1.400]
        1.300  > replay jammed(1)
        1.300  off   off   stop    door gets jammed(1) from an earlier visit, no change, sends closed(1) [due 1.400]
        1.300  > expect lamp on within 200ms
        1.400  off   on    stop    restraint gets docked(2), saves visit 2 holding, sends hooked(2) [due 1.500]
        1.400  off   on    stop    restraint gets closed(1) from an earlier visit, no change
        1.500  on    on    stop    door gets hooked(2), saves visit 2 loading
    """
  expect_ok(input, trace)
}

test "it's too late to refuse once a freed hook has let the lamp come on" with scenarios {
  input = """
    jam hook
    arrive
    wait 10s
    free hook
    wait 100ms
    refuse
    """
  trace = """
        0.000  > jam hook
        0.000  off   off   enter   the hook jams
        0.000  > arrive
        0.000  off   off   enter   trailer 1 docks
        0.000  off   off   stop    dispatch wakes, saves visit 1 occupied, sends docked(1) [due 0.100]
        0.000  > wait 10s
        0.100  off   off   stop    restraint gets docked(1), saves visit 1 holding, sends jammed(1) [due 0.200]
       10.000  > free hook
       10.000  off   on    stop    the hook is freed
       10.000  > wait 100ms
       10.100  on    on    stop    door gets hooked(1), saves visit 1 loading
       10.100  > refuse
    """
  expect_stop(input, trace, "line 6, at 10.100: no trailer is waiting to load", options: "--brief")
}
