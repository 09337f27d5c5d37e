#!/bin/sh
# Runs four large missions through $PROGRAM. Each has the same logs, from 50 boxes whose loggers
# read every 5 minutes for 84 days, which is 1.2 million readings. Each writes its other files
# afresh in a folder of its own, so any of the four can be run without the others.
set -eu

# For awk: the time that's some minutes into 2027.
stamp='
function stamp(minute,  day, month) {
  day = int(minute / 1440)
  month = day < 31 ? 1 : day < 59 ? 2 : 3
  day -= month == 1 ? 0 : month == 2 ? 31 : 59
  return sprintf("2027-%02d-%02dT%02d:%02dZ", month, day + 1, minute % 1440 / 60, minute % 60)
}'

# Every box has the same daily cycle, from 18.00 to 32.35 °C.
write_logs() {
  mkdir logs
  awk "$stamp"'
  BEGIN {
    for (box = 0; box < 50; box++) {
      file = "logs/box" box ".csv"
      print "time,place,celsius" > file
      for (minute = 0; minute < 84 * 1440; minute += 5)
        print stamp(minute) ",box" box "," 18 + minute % 1440 / 100 > file
      close(file)
    }
  }'
}

# Makes and enters the folder $1, with the boxes, their logs and a product whose limits are $2.
begin_mission() {
  mkdir "$1" "$1/logs"
  ln logs/*.csv "$1/logs"
  cd "$1"
  echo product,absolute_min,absolute_max,hot_above,max_hot_time,max_mkt,max_unknown_time > allowances.csv
  echo "drug,$2" >> allowances.csv
  { echo place,logs_every; seq -f box%g,5m 0 49; } > places.csv
  echo time,action,item,into,product,from > packing.csv
}

# 2,000 lots, of which half are split off. Each is repacked every week, among the places $1 0 to 49.
pack_lots() {
  awk -v kind="$1" "$stamp"'
  BEGIN {
    for (lot = 0; lot < 1000; lot++) {
      print stamp(0) ",receive,A" lot "," kind lot % 50 ",drug,"
      print stamp(lot) ",split,B" lot "," kind (lot + 1) % 50 ",,A" lot
      for (week = 1; week < 12; week++) {
        print stamp(week * 10080 + lot) ",move,A" lot "," kind (lot + week) % 50 ",,"
        print stamp(week * 10080 + lot) ",move,B" lot "," kind (lot * week) % 50 ",,"
      }
    }
  }' >> packing.csv
}

# Puts a bag in each box. Its logger never takes a reading.
add_silent_bags() {
  for box in $(seq 0 49); do
    echo "bag$box,5m" >> places.csv
    echo "2027-01-01T00:00Z,move,bag$box,box$box,," >> packing.csv
  done
}

# Writes the report to the file out, and expects the exit code $1.
review_exits_with() {
  code=0
  "$PROGRAM" . --until 2027-03-26T00:00Z > out || code=$?
  test "$code" = "$1"
}

has_lines() { test "$(grep -cE "$2" out)" = "$1"; }

# Every lot has the same totals, however it was repacked.
repacked_lots() (
  begin_mission repacked 0,40,25,84d,30,0m
  pack_lots box
  review_exits_with 0
  has_lines 2000 '^[AB][0-9]+ +drug +84d +0m of 0m +42d 21h of 84d +26.07 +18.00 to 32.35$'
)

# Every lot is in a silent bag, and has a maximum that the boxes pass.
silent_loggers() (
  begin_mission silent 0,32,25,84d,30,84d
  pack_lots bag
  add_silent_bags
  review_exits_with 1
  has_lines 2000 '^[AB][0-9]+ +drug +0m +84d of 84d +0m of 84d +- +-$'
  has_lines 2000 '^  - was unlogged while box[0-9]+ reached 32.35, above '
)

# Every lot is in a silent bag that gets too hot, and is released each day. Only the A lots' last
# release covers the whole journey.
daily_releases() (
  begin_mission released 0,32,25,84d,30,84d
  pack_lots bag
  add_silent_bags
  awk "$stamp"'
  BEGIN {
    print "time,lot,decision,by,absolute_min,absolute_max,max_hot_time,max_mkt,max_unknown_time"
    for (day = 1; day < 84; day++) {
      for (lot = 0; lot < 1000; lot++) {
        print stamp(day * 1440) ",A" lot ",release,Ann,,32.35,,,"
        print stamp(day * 1440) ",B" lot ",release,Ann,,32.35,,,"
      }
    }

    for (lot = 0; lot < 1000; lot++) print stamp(84 * 1440) ",A" lot ",release,Bo,,32.35,,,"
  }' > decisions.csv

  review_exits_with 1
  has_lines 2000 '^[AB][0-9]+ +drug +0m +84d of 84d +0m of 84d +- +-$'
  has_lines 1000 '^  - covered by the release of A[0-9]+ by Bo at 2027-03-26T00:00Z, '
  has_lines 1000 '^  - not covered by the release of B[0-9]+ by Ann at 2027-03-25T00:00Z, '
)

# 24 cartons each send out a tray every night, for 10 cool minutes that no logger sees. A vial may
# have been on any of its carton's 84 trays, or on all of them.
nightly_trays() (
  begin_mission trays 0,40,25,84d,30,14h
  echo cart, >> places.csv
  awk "$stamp"'
  BEGIN {
    for (lot = 0; lot < 24; lot++) print stamp(0) ",receive,A" lot ",box" lot ",drug,"
    for (day = 0; day < 84; day++) {
      for (lot = 0; lot < 24; lot++) {
        print stamp(day * 1440 + 60) ",split,B" ++trays ",cart,,A" lot
        print stamp(day * 1440 + 70) ",return,B" trays ",,,"
      }
    }
  }' >> packing.csv

  review_exits_with 0
  has_lines 24 '^A[0-9]+ +drug +83d 10h +14h of 14h +42d 21h of 84d +26.10 +18.00 to 32.35$'
  has_lines 2016 '^  - was returned to A[0-9]+ at '
  tail -n 1 out | grep -qE '^drug: A[0-9]+(, then A[0-9]+){23}$'
)

write_logs
repacked_lots
silent_loggers
daily_releases
nightly_trays
