#!/bin/sh
# Tests the output and exit codes of the built program, $PROGRAM. It runs in an empty folder.
set -eu

# Runs a command, saves what it prints in the files out and err, and checks its exit code.
expect_exit() {
  expected_code=$1
  shift
  code=0
  "$@" > out 2> err || code=$?
  if [ "$code" != "$expected_code" ]; then
    echo "$*: expected exit code $expected_code, but got $code: $(cat err)"
    exit 1
  fi
}

expect_text() {
  grep -qF -- "$2" "$1" || { echo "expected '$2' in $1, but got: $(cat "$1")"; exit 1; }
}

expect_exit 2 "$PROGRAM" missing missing -o table.csv
expect_text err 'no such file or folder'

expect_exit 0 "$PROGRAM" --help
expect_text out usage

expect_exit 2 "$PROGRAM" farm.json wind.csv
expect_text err --out

# No other name for an input can be the table either.
cat > farm.json << 'END'
{"rotor_diameter_m": 100, "direction_error_deg": 0, "max_step_deg": 5,
 "wake": {"expansion": 0.03, "deflection_decay": 0.05, "yaw_loss_exponent": 2},
 "curve": [{"speed_ms": 3, "power_kw": 0, "thrust": 0}, {"speed_ms": 5, "power_kw": 9, "thrust": 1}],
 "turbines": [{"name": "A", "east_m": 0, "north_m": 0, "limit_deg": 25}]}
END
printf 'direction_deg,speed_ms\n270,5\n' > wind.csv
expect_exit 0 "$PROGRAM" farm.json wind.csv -o table.csv
for input in farm.json wind.csv; do
  cp "$input" before
  ln -sf "$input" soft
  ln -f "$input" hard
  for name in soft hard; do
    expect_exit 2 "$PROGRAM" farm.json wind.csv -o "$name"
    expect_text err '--out is one of the inputs'
    cmp "$input" before
  done
done

# A table that goes to standard output is all that goes there.
"$PROGRAM" farm.json wind.csv -o /dev/stdout 2> err | cat > piped.csv
cmp piped.csv table.csv
