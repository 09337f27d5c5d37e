#!/bin/sh
# Runs the built program, $PROGRAM, and so the real C library, on the example mission.
set -eu
here=$(dirname "$0")

code=0
"$PROGRAM" "$here/../example" --until 2027-01-06T15:00+03:00 > out || code=$?
test "$code" = 1
diff "$here/expected/summary.txt" out

# A release, which moves PRO-1 to a section of its own and offers it first.
cp -r "$here/../example" mission
cat > mission/decisions.csv <<END
time,lot,decision,by,absolute_min,absolute_max,max_hot_time,max_mkt,max_unknown_time
2027-01-06T09:00+03:00,PRO-1,release,Dr Okello,,43.5,,,
END

code=0
"$PROGRAM" mission --until 2027-01-06T15:00+03:00 > out || code=$?
test "$code" = 1
diff "$here/expected/released.txt" out

# With a return as well, it's the second example in README.md.
cat >> mission/packing.csv <<END
2027-01-06T09:00+03:00,split,OXY-1T,storeroom,,OXY-1
2027-01-06T14:00+03:00,return,OXY-1T,,,
END

code=0
"$PROGRAM" mission --until 2027-01-06T15:00+03:00 > out || code=$?
test "$code" = 1
diff "$here/expected/returned.txt" out

# A decisions.csv that leads nowhere isn't taken to mean that nothing was rejected.
ln -sf gone.csv mission/decisions.csv
code=0
"$PROGRAM" mission --until 2027-01-06T15:00+03:00 > out 2> error || code=$?
test "$code" = 2
test ! -s out
grep -q decisions.csv error
