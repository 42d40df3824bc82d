#!/bin/sh
# Runs the built program, $PROGRAM, on 200 turbines and 1,000 rows of restrictions, and checks the
# whole table that it saves. It does so without a least angle, and then with one.
set -eu

awk -v count=200 -v columns=20 -v even_limit=25 -f "$(dirname "$0")/grid_farm.awk" > farm.json

awk 'BEGIN {
  print "direction_deg,speed_ms"
  for (i = 0; i < 360 * 11; i++) printf "%d,%d\n", i % 360, 4 + i % 11
}' > wind.csv

awk 'BEGIN {
  print "turbine,from_deg,to_deg,from_ms,to_ms,allow"
  print ",0,359,10,25,-5..15"
  for (i = 1; i < 1000; i++) {
    printf "T%d,%d,%d,%d,%d,%s\n", i % 200, 37 * i % 360, (37 * i + i % 50) % 360, 4 + i % 9, \
      12 + i % 14, i % 7 ? 0 - i % 19 ".." i % 23 : "stop"
  }
}' > rows.csv

# Takes the farm's file and its least angle.
check() {
  "$PROGRAM" "$1" wind.csv --restrictions rows.csv --out table.csv > summary
  cat summary

  awk -F, -v least="$2" '
  function abs(x) { return x < 0 ? -x : x }
  function refuse(why) { print why; failed = 1; exit 1 }
  FNR == 1 { next }
  FILENAME == "table.csv" {
    if (NF != 204 || $4 < 0) refuse("line " FNR " is short, or loses power")
    lines++
    for (t = 0; t < 200; t++) {
      cell[($1 * 26 + $2) * 200 + t] = $(t + 5)
      stops += $(t + 5) == "stop"
    }
  }
  FILENAME == "rows.csv" {
    split($6, ends, /\.\./)
    first = $1 == "" ? 0 : substr($1, 2) + 0
    last = $1 == "" ? 199 : first
    for (d = $2; d <= $2 + ($3 - $2 + 360) % 360; d++) for (s = $4; s <= $5; s++) {
      for (t = first; t <= last; t++) {
        at = (d % 360 * 26 + s) * 200 + t
        if ($6 == "stop" && !ordered[at]++) stops--
        if (cell[at] == "stop") continue
        if ($6 == "stop" || cell[at] < ends[1] || cell[at] > ends[2]) {
          refuse("row " FNR " is broken")
        }
      }
    }
  }
  END {
    if (failed) exit 1
    if (lines != 360 * 22 || stops != 0) refuse("lines are missing, or a stop has no row")
    for (d = 0; d < 360; d++) for (s = 4; s <= 25; s++) for (t = 0; t < 200; t++) {
      at = (d * 26 + s) * 200 + t
      own = cell[at] + 0
      if (abs(own) > 25) refuse("past a limit at " d ", " s)
      if (own != 0 && abs(own) < least) refuse("too small a turn at " d ", " s)
      if (abs(own - cell[((d + 1) % 360 * 26 + s) * 200 + t]) > 4) refuse("a jump at " d ", " s)
      if (s > 4 && abs(own - cell[at - 200]) > 4) refuse("a jump in speed at " d ", " s)
    }
  }' table.csv rows.csv

  # A table of zeros and stops would pass all of that.
  gain=$(sed -n 's/^Gain .*(\(.*\)%)$/\1/p' summary)
  awk -v gain="$gain" 'BEGIN { exit !(0.4 < gain && gain < 0.7) }'
}

check farm.json 0
sed 's/"max_step_deg"/"min_angle_deg": 3, &/' farm.json > least.json
check least.json 3
