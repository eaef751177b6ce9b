lose next hooked
arrive
expect lamp on within 5s
crash restraint before output
finish
wait 200ms
replay closed(1)
restart restraint
repeats 100%
expect signal go within 5s
leave
replay docked(1)
