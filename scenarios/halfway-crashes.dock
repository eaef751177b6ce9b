# Each controller crashes partway through a decision, and carries on from what it saved.
crash restraint before output
arrive
expect restraint down within 1s
expect hook off
restart restraint
expect hook on
expect lamp on within 1s

crash door before send
finish
expect door down
expect hook on
crash dispatch before save
restart door
expect dispatch down within 2s
restart dispatch
expect signal go within 1s
leave
