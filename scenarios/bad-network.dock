# The network is slow and lossy, and then cuts the restraint off. The trailer leaves once it mends.
loss 40%
repeats 30%
delay 50ms to 3s
arrive
expect lamp on within 10m

disconnect restraint
finish
wait 5s
expect hook on

recover
expect signal go within 1.3s
leave
