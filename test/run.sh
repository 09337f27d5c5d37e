#!/bin/sh
# Runs the built program, $PROGRAM, and so the real C library, on the example mission.
set -eu
here=$(dirname "$0")

code=0
"$PROGRAM" "$here/../example" --until 2027-01-06T15:00+03:00 > out || code=$?
test "$code" = 1
diff "$here/expected/summary.txt" out
