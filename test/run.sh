#!/bin/sh
# Tests the built program, $PROGRAM. It runs in an empty folder.
set -eu
here=$(dirname "$0")

"$PROGRAM" run "$here/visit.dock" > out
diff "$here/visit.trace" out

code=0
echo leave | "$PROGRAM" run - > out 2> err || code=$?
test "$code" = 1
grep -q 'no trailer is cleared to leave' err

# Adds up the loaded and the refused trailers in a soak's totals.
departures() { tr -d , < out | awk '/trailers (loaded|refused) and left/ { n += $1 } END { print n }'; }

# Many short runs, and then one long one.
"$PROGRAM" soak --runs 10000 > out
test "$(departures)" = 30000
"$PROGRAM" soak --runs 1 --trailers 30000 > out
test "$(departures)" = 30000

# The door is silent for a week, and the hook stays on.
"$PROGRAM" run - --brief > out <<END
arrive
expect lamp on within 1s
crash door
finish
wait 7d
expect hook on
recover
expect signal go within 1.3s
END

# The longest delay and the longest wait. slow/busy-year.sh keeps the network busy all that time.
"$PROGRAM" run - --brief > out <<END
repeats 100%
delay 1d
arrive
expect lamp on within 2d
finish
wait 363d
expect signal go
END

# The hook is jammed off for a week and then jammed on for another, and nobody is called stuck.
"$PROGRAM" run - --brief > out <<END
jam hook
arrive
wait 7d
expect lamp off
refuse
free hook
jam hook
wait 7d
expect signal stop
free hook
expect signal go within 1.4s
END
