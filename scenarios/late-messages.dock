# Trailer 1's messages turn up while trailer 2 is loading, each just after a restart.
arrive
arrive
expect lamp on within 1s
finish
expect signal go within 1s
leave
expect lamp on within 1s

crash restraint
restart restraint
replay closed(1)
replay docked(1)
expect hook on

crash dispatch
restart dispatch
replay released(1)
expect signal stop

# Nor can the old "hooked" reopen the door once trailer 2 is done.
finish
crash door
restart door
replay hooked(1)
expect lamp off
expect signal go within 1s
leave
