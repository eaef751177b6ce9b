#!/bin/sh
# Tests the built program, $PROGRAM, on a year in which the network is always busy: both questions
# are asked every second and arrive twice, up to a day late. It takes a minute or two. The limits
# allow slower years, and README.md gives one.
set -eu

"$PROGRAM" run - --brief <<END
repeats 100%
delay 0s to 1d
arrive
wait 1y
expect lamp on
expect hook on
END
