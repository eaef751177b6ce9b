# The door dies with a forklift inside. The hook stays on until the door is back to confirm.
arrive
expect lamp on within 1s
crash door
wait 10m
finish
wait 10m
expect hook on
expect signal stop

restart door
expect signal go within 1s
leave
