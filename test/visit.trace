     time  lamp  hook  signal
    0.000  > lose next hooked
    0.000  > arrive
    0.000  off   off   enter   trailer 1 docks
    0.000  off   off   stop    dispatch wakes, saves visit 1 occupied, sends docked(1) [due 0.100]
    0.000  > expect lamp on within 5s
    0.100  off   on    stop    restraint gets docked(1), saves visit 1 holding, sends hooked(1) [lost]
    1.000  off   on    stop    restraint wakes, sends hooked(1) [due 1.100]
    1.000  off   on    stop    dispatch wakes, sends docked(1) [due 1.100]
    1.100  on    on    stop    door gets hooked(1), saves visit 1 loading
    1.100  > crash restraint before output
    1.100  > finish
    1.100  on    on    stop    the crew finishes trailer 1
    1.100  off   on    stop    door wakes, saves visit 1 closed, sends closed(1) [due 1.200]
    1.100  > wait 200ms
    1.100  off   on    stop    restraint gets docked(1), no change
    1.200  off   on    stop    restraint gets closed(1), saves visit 1 released, crashes before output
    1.300  > replay closed(1)
    1.300  off   on    stop    restraint is down, and misses closed(1)
    1.300  > restart restraint
    1.300  off   off   stop    restraint restarts with visit 1 released
    1.300  > repeats 100%
    1.300  > expect signal go within 5s
    2.000  off   off   stop    dispatch wakes, sends docked(1) [due 2.100 and 2.100]
    2.100  off   off   stop    restraint gets docked(1), no change, sends released(1) [due 2.200 and 2.200]
    2.100  off   off   stop    restraint gets docked(1), no change, sends released(1) [due 2.200 and 2.200]
    2.200  off   off   go      dispatch gets released(1), saves visit 1 cleared
    2.200  > leave
    2.200  off   off   go      trailer 1 leaves
    2.200  off   off   enter   dispatch wakes, saves visit 1 vacant
    2.200  > replay docked(1)
    2.200  off   off   enter   restraint gets docked(1) from an earlier visit, no change, sends released(1) [due 2.300 and 2.300]
ok: every rule held
