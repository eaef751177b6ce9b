# The hook jams on trailer 1 and is wound off by hand. Trailer 2 has to wait for the repair.
arrive
arrive
expect lamp on within 1s
jam hook
finish
wait 3s
expect signal stop

wind hook off
expect signal go within 1.3s
leave

wait 3s
expect hook off
expect lamp off
free hook
expect lamp on within 1s
