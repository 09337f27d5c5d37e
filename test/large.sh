#!/bin/sh
# Runs a large mission through $PROGRAM: 50 loggers that read every 5 minutes for 84 days, which is
# 1.2 million readings, and 2,000 lots, of which half are split off. Each is repacked every week.
set -eu
mkdir -p mission/logs
cd mission

cat > allowances.csv <<END
product,absolute_min,absolute_max,hot_above,max_hot_time,max_mkt,max_unknown_time
drug,0,40,25,84d,30,0m
END

awk '
function stamp(minute,  day, month) {
  day = int(minute / 1440)
  month = day < 31 ? 1 : day < 59 ? 2 : 3
  day -= month == 1 ? 0 : month == 2 ? 31 : 59
  return sprintf("2027-%02d-%02dT%02d:%02dZ", month, day + 1, minute % 1440 / 60, minute % 60)
}
BEGIN {
  print "place,logs_every" > "places.csv"
  for (box = 0; box < 50; box++) {
    print "box" box ",5m" > "places.csv"
    file = "logs/box" box ".csv"
    print "time,place,celsius" > file
    for (minute = 0; minute < 84 * 1440; minute += 5)
      print stamp(minute) ",box" box "," 18 + minute % 1440 / 100 > file
    close(file)
  }

  print "time,action,item,into,product,from" > "packing.csv"
  for (lot = 0; lot < 1000; lot++) {
    print stamp(0) ",receive,A" lot ",box" lot % 50 ",drug," > "packing.csv"
    print stamp(lot) ",split,B" lot ",box" (lot + 1) % 50 ",,A" lot > "packing.csv"
    for (week = 1; week < 12; week++) {
      print stamp(week * 10080 + lot) ",move,A" lot ",box" (lot + week) % 50 ",," > "packing.csv"
      print stamp(week * 10080 + lot) ",move,B" lot ",box" (lot * week) % 50 ",," > "packing.csv"
    }
  }
}'

"$PROGRAM" . --until 2027-03-26T00:00Z > ../out

# Every box has the same daily cycle, so every lot has the same totals, however it was repacked.
test "$(grep -cE '^[AB][0-9]+ +drug +84d +0m of 0m +42d 21h of 84d +26.07 +18.00 to 32.35$' ../out)" = 2000

# Again, but with every lot in a bag whose logger is silent, and a maximum that the boxes pass.
sed -i 's/,box/,bag/' packing.csv
sed -i 's/^drug,.*/drug,0,32,25,84d,30,84d/' allowances.csv
for box in $(seq 0 49); do
  echo "bag$box,5m" >> places.csv
  echo "2027-01-01T00:00Z,move,bag$box,box$box,," >> packing.csv
done

code=0
"$PROGRAM" . --until 2027-03-26T00:00Z > ../out || code=$?
test "$code" = 1
test "$(grep -cE '^[AB][0-9]+ +drug +0m +84d of 84d +0m of 84d +- +-$' ../out)" = 2000
test "$(grep -cE '^  - was unlogged while box[0-9]+ reached 32.35, above ' ../out)" = 2000

# Again, with a release of every lot on each day. Only the A lots' last one covers the whole journey.
awk '
BEGIN { print "time,lot,decision,by,absolute_min,absolute_max,max_hot_time,max_mkt,max_unknown_time" }
/^2027/ && /T00:00Z/ && !/-01-01T/ {
  for (lot = 0; lot < 1000; lot++) {
    print substr($0, 1, 17) ",A" lot ",release,Ann,,32.35,,,"
    print substr($0, 1, 17) ",B" lot ",release,Ann,,32.35,,,"
  }
}
END { for (lot = 0; lot < 1000; lot++) print "2027-03-26T00:00Z,A" lot ",release,Bo,,32.35,,," }
' logs/box0.csv > decisions.csv

code=0
"$PROGRAM" . --until 2027-03-26T00:00Z > ../out || code=$?
test "$code" = 1
test "$(grep -cE '^[AB][0-9]+ +drug +0m +84d of 84d +0m of 84d +- +-$' ../out)" = 2000
test "$(grep -cE '^  - covered by the release of A[0-9]+ by Bo at 2027-03-26T00:00Z, ' ../out)" = 1000
test "$(grep -cE '^  - not covered by the release of B[0-9]+ by Ann at 2027-03-25T00:00Z, ' ../out)" = 1000

# The same logs, with 24 cartons that each send out a tray every night, for 10 cool minutes that no
# logger sees. A vial may have been on any of its carton's 84 trays, or on all of them.
rm decisions.csv
sed -i 's/^drug,.*/drug,0,40,25,84d,30,14h/' allowances.csv
echo "cart," >> places.csv
awk '
BEGIN {
  print "time,action,item,into,product,from"
  for (lot = 0; lot < 24; lot++) print "2027-01-01T00:00Z,receive,A" lot ",box" lot ",drug,"
}
/T00:00Z/ {
  for (lot = 0; lot < 24; lot++) {
    print substr($0, 1, 10) "T01:00Z,split,B" ++trays ",cart,,A" lot
    print substr($0, 1, 10) "T01:10Z,return,B" trays ",,,"
  }
}' logs/box0.csv > packing.csv

"$PROGRAM" . --until 2027-03-26T00:00Z > ../out
test "$(grep -cE '^A[0-9]+ +drug +83d 10h +14h of 14h +42d 21h of 84d +26.10 +18.00 to 32.35$' ../out)" = 24
test "$(grep -cE '^  - was returned to A[0-9]+ at ' ../out)" = 2016
tail -n 1 ../out | grep -qE '^drug: A[0-9]+(, then A[0-9]+){23}$'
