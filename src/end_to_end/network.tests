// Messages that are lost, delayed, repeated or replayed.
import server/scenarios
import /src/main { expect_ok, expect_stop }

test "a disconnected door gets replays and what was on its way, and its answers are lost"
    with scenarios {
  input = """
    arrive
    wait 150ms
    disconnect door
    wait 100ms
    finish
    wait 800ms
    replay hooked(1)
    reconnect door
    expect signal go within 1.3s
    """
  trace = """
        0.000  > arrive
        0.000  off   off   enter   trailer 1 docks
        0.000  off   off   stop    dispatch wakes, saves visit 1 occupied, sends docked(1) [due 0.100]
        0.000  > wait 150ms
        0.100  off   on    stop    restraint gets docked(1), saves visit 1 holding, sends hooked(1) [due 0.200]
        0.150  > disconnect door
        0.150  > wait 100ms
        0.200  on    on    stop    door gets hooked(1), saves visit 1 loading
        0.250  > finish
        0.250  on    on    stop    the crew finishes trailer 1
        0.250  off   on    stop    door wakes, saves visit 1 closed, sends closed(1) [lost]
        0.250  > wait 800ms
        1.000  off   on    stop    restraint wakes, sends hooked(1) [lost]
        1.000  off   on    stop    dispatch wakes, sends docked(1) [due 1.100]
        1.050  > replay hooked(1)
        1.050  off   on    stop    door gets hooked(1), no change, sends closed(1) [lost]
        1.050  > reconnect door
        1.050  > expect signal go within 1.3s
        1.100  off   on    stop    restraint gets docked(1), no change
        2.000  off   on    stop    restraint wakes, sends hooked(1) [due 2.100]
        2.000  off   on    stop    dispatch wakes, sends docked(1) [due 2.100]
        2.100  off   on    stop    door gets hooked(1), no change, sends closed(1) [due 2.200]
        2.100  off   on    stop    restraint gets docked(1), no change
        2.200  off   off   stop    restraint gets closed(1), saves visit 1 released, sends released(1) [due 2.300]
        2.300  off   off   go      dispatch gets released(1), saves visit 1 cleared
    """
  expect_ok(input, trace)
}

test "a message keeps the faults that it was sent under, and one with no delay needs a wait"
    with scenarios {
  input = """
    repeats 100%
    delay 1.5s to 1.5s
    arrive
    repeats 0%
    delay 0s to 0s
    wait 1.5s
    finish
    wait 0s
    expect signal go
    leave
    arrive
    expect hook on
    """
  trace = """
        0.000  > repeats 100%
        0.000  > delay 1.5s to 1.5s
        0.000  > arrive
        0.000  off   off   enter   trailer 1 docks
        0.000  off   off   stop    dispatch wakes, saves visit 1 occupied, sends docked(1) [due 1.500 and 1.500]
        0.000  > repeats 0%
        0.000  > delay 0s to 0s
        0.000  > wait 1.5s
        1.000  off   off   stop    dispatch wakes, sends docked(1) [due 1.000]
        1.000  off   on    stop    restraint gets docked(1), saves visit 1 holding, sends hooked(1) [due 1.000]
        1.000  on    on    stop    door gets hooked(1), saves visit 1 loading
        1.500  on    on    stop    restraint gets docked(1), no change
        1.500  on    on    stop    restraint gets docked(1), no change
        1.500  > finish
        1.500  on    on    stop    the crew finishes trailer 1
        1.500  off   on    stop    door wakes, saves visit 1 closed, sends closed(1) [due 1.500]
        1.500  > wait 0s
        1.500  off   off   stop    restraint gets closed(1), saves visit 1 released, sends released(1) [due 1.500]
        1.500  off   off   go      dispatch gets released(1), saves visit 1 cleared
        1.500  > expect signal go
        1.500  > leave
        1.500  off   off   go      trailer 1 leaves
        1.500  off   off   enter   dispatch wakes, saves visit 1 vacant
        1.500  > arrive
        1.500  off   off   enter   trailer 2 docks
        1.500  off   off   stop    dispatch wakes, saves visit 2 occupied, sends docked(2) [due 1.500]
        1.500  > expect hook on
    """
  expect_stop(input, trace, "line 12, at 1.500: expected hook on")
}
