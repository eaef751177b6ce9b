# The hook can't catch trailer 1, so the crew refuses it. Trailer 2 loads once the hook is freed.
jam hook
arrive
arrive
wait 3s
expect hook off
expect lamp off

refuse
expect signal go within 1.4s
leave

free hook
expect lamp on within 1s
finish
expect signal go within 1s
leave
