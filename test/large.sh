#!/bin/sh
# Runs the built program, $PROGRAM, on 80 turbines and 30 years of ten-minute readings, and checks
# the whole table that it saves.
set -eu

awk -v count=80 -v columns=10 -v even_limit=10 -f "$(dirname "$0")/grid_farm.awk" > farm.json

awk 'BEGIN {
  print "direction_deg,speed_ms"
  for (i = 0; i < 1577000; i++) printf "%d,%.1f\n", i % 360, 2 + i % 151 / 10
}' > wind.csv

"$PROGRAM" farm.json wind.csv --out table.csv > summary
cat summary

awk -F, '
function abs(x) { return x < 0 ? -x : x }
function refuse(why) { print why; failed = 1; exit 1 }
NR > 1 {
  if (NF != 84 || $4 < 0) refuse("line " NR " is short, or loses power")
  for (t = 0; t < 80; t++) angle[$1, $2, t] = $(t + 5)
}
END {
  if (failed) exit 1
  if (NR != 1 + 360 * 22) refuse("the table has " NR " lines")
  for (d = 0; d < 360; d++) for (s = 4; s <= 25; s++) for (t = 0; t < 80; t++) {
    own = angle[d, s, t]
    if (own != int(own) || abs(own) > (t % 2 ? 25 : 10)) refuse("past a limit at " d ", " s)
    if (abs(own - angle[(d + 1) % 360, s, t]) > 4) refuse("a jump in direction at " d ", " s)
    if (s > 4 && abs(own - angle[d, s - 1, t]) > 4) refuse("a jump in speed at " d ", " s)
  }
}' table.csv

# The summary is what those lines earn when each reading is looked up in turn.
awk -F, '
function check(label, kw) {
  difference = printed[label] - 8.76 * kw / readings
  if (difference > 0.14 || difference < -0.14) { print label " is off by " difference; exit 1 }
}
FILENAME == "summary" {
  figure = substr($0, 17)
  gsub(/,| MWh.*/, "", figure)
  printed[substr($0, 1, 6)] = figure
}
FILENAME == "table.csv" { facing[$1, $2] = $3; gain[$1, $2] = $4 }
FILENAME == "wind.csv" && FNR > 1 {
  readings++
  facing_kw += facing[$1, int($2 + 0.5)]
  gain_kw += gain[$1, int($2 + 0.5)]
}
END { check("Facing", facing_kw); check("With t", facing_kw + gain_kw); check("Gain  ", gain_kw) }
' summary table.csv wind.csv

# A pipe goes through the full parser, and a file through the quick reader.
cat wind.csv | "$PROGRAM" farm.json /dev/stdin --out piped.csv | cmp - summary
cmp piped.csv table.csv

# A table of zeros would pass all of that.
gain=$(sed -n 's/^Gain .*(\(.*\)%)$/\1/p' summary)
awk -v gain="$gain" 'BEGIN { exit !(0.4 < gain && gain < 0.7) }'

# Tuning mustn't change a byte. Only a change to the search, the model or the format may change these.
test "$(cksum < table.csv)" = "3841024446 1604469"
test "$(cksum < summary)" = "4185923109 172"
