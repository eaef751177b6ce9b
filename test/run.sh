#!/bin/sh
# Tests the built program, $PROGRAM. It runs in an empty folder.
set -eu
here=$(dirname "$0")

"$PROGRAM" run "$here/visit.dock" > out
diff "$here/visit.trace" out

code=0
echo leave | "$PROGRAM" run - > out 2> err || code=$?
test "$code" = 1
grep -q 'no trailer is cleared to leave' err
