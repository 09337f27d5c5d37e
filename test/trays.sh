#!/bin/bash
# Times $PROGRAM on missions with daily trays. A store and a theatre each log every minute for 84
# days. A review should take about 10 seconds at most, and gets 15 in case the machine is slow.
set -eu
mkdir -p mission/logs
cd mission

cat > allowances.csv <<END
product,absolute_min,absolute_max,hot_above,max_hot_time,max_mkt,max_unknown_time
drug,2,40,25,2h,35,2h
END

printf 'place,logs_every\nstore,1m\ntheatre,1m\nsun,1d\n' > places.csv
for day in $(seq 0 83); do date -u -d "2027-01-01 +$day days" +%F; done > ../days
awk '
BEGIN { print "time,place,celsius\n2027-01-01T00:00Z,sun,43" }
{
  for (minute = 0; minute < 1440; minute++) {
    time = sprintf("%sT%02d:%02dZ", $0, minute / 60, minute % 60)
    print time ",store," 20 + minute % 40 / 10
    print time ",theatre," 20 + minute * 7 % 40 / 10
  }
}' ../days > logs/all.csv

# Writes packing.csv and decisions.csv, given settings such as cartons=80.
plan() {
  awk '
  function pack(time, cells) { print $0 "T" time "Z," cells > "packing.csv" }
  function release(time, lot) { print $0 "T" time "Z," lot ",release,Ann,,45,,," > "decisions.csv" }
  BEGIN {
    print "time,action,item,into,product,from" > "packing.csv"
    printf "time,lot,decision,by,absolute_min,absolute_max," > "decisions.csv"
    print "max_hot_time,max_mkt,max_unknown_time" > "decisions.csv"
  }
  {
    for (n = 0; n < cartons; n++) {
      carton = n in name ? name[n] : "A" n
      tray = "B" n "-" NR
      if (NR == 1) pack("00:00", "receive," carton "," (released ? "sun" : "store") ",drug,")
      if (NR == 1 && released) { pack("00:10", "move," carton ",store,,"); release("01:00", carton) }
      if (!ending) continue

      pack("08:00", "split," tray ",theatre,," carton)
      if (released && NR % 2 == 0) release("10:00", tray)
      if (habit == "moved") pack("07:00", "move," carton "," (NR % 2 ? "store" : "theatre") ",,")
      if (habit == "rereleased") release("19:00", carton)
      if (habit == "nested" && NR % 3 == 0) {
        pack("11:00", "split," tray "x,store,," tray)
        pack("12:00", "return," tray "x,,,")
      }

      if (habit != "overnight" || NR == 84) pack("18:00", ending "," tray ",,,")
      if (habit == "overnight" && NR > 1) pack("18:00", ending ",B" n "-" NR - 1 ",,,")
      if (habit == "relabeled") {
        name[n] = "A" n "-" NR
        pack("20:00", "split," name[n] ",store,," carton)
        pack("20:00", "finish," carton ",,,")
      }
    }
  }' "$@" ../days
}

# Plans a mission, and writes its report to ../out. Only processor time counts.
is_quick() {
  plan "$@"
  TIMEFORMAT=%0U
  { time "$PROGRAM" . --until 2027-03-26T00:00Z > ../out; } 2> ../seconds
  echo "$*: $(cat ../seconds) s"
  test "$(cat ../seconds)" -lt 15
}

has_lines() { test "$(grep -cE "$2" ../out)" = "$1"; }

is_quick cartons=80 ending=finish
has_lines 6800 ' 0m of 2h +0m of 2h +22.02 +20.00 to 23.90$'

is_quick cartons=80 ending=return
has_lines 6800 ' 0m of 2h +0m of 2h +22.02 +20.00 to 23.90$'
has_lines 6720 '^  - was returned to A'

is_quick cartons=24 ending=return released=1
has_lines 2040 ' 0m of 2h +10m of 2h +[0-9.]+ +20.00 to 43.00$'
has_lines 1032 '^  - covered by the release of A'
has_lines 1008 '^  - covered by the release of B'

# However lots come to share a past, it costs about as little.
for habit in moved rereleased nested overnight relabeled; do
  for size in "cartons=80 ending=finish" "cartons=24 ending=return"; do
    is_quick $size released=1 habit=$habit
    has_lines "$(grep -cE ',(receive|split),' packing.csv)" '^  - covered by the release of '
  done
done
