#!/bin/sh
# Tests the output and exit codes of the built program, $PROGRAM. It runs in an empty folder.
set -eu

# Runs a command, saves what it prints in the files out and err, and checks its exit code.
expect_exit() {
  expected_code=$1
  shift
  code=0
  "$@" > out 2> err || code=$?
  if [ "$code" != "$expected_code" ]; then
    echo "$*: expected exit code $expected_code, but got $code: $(cat err)"
    exit 1
  fi
}

expect_text() {
  grep -qF -- "$2" "$1" || { echo "expected '$2' in $1, but got: $(cat "$1")"; exit 1; }
}

expect_exit 2 "$PROGRAM" missing missing -o table.csv
expect_text err 'no such file or folder'

expect_exit 0 "$PROGRAM" --help
expect_text out usage

expect_exit 2 "$PROGRAM" farm.json wind.csv
expect_text err --out

# No other name for an input can be the table either.
cat > farm.json << 'END'
{"rotor_diameter_m": 100, "direction_error_deg": 0, "max_step_deg": 5,
 "wake": {"expansion": 0.03, "deflection_decay": 0.05, "yaw_loss_exponent": 2},
 "curve": [{"speed_ms": 3, "power_kw": 0, "thrust": 0}, {"speed_ms": 5, "power_kw": 9, "thrust": 1}],
 "turbines": [{"name": "A", "east_m": 0, "north_m": 0, "limit_deg": 25}]}
END
printf 'direction_deg,speed_ms\n270,5\n' > wind.csv
expect_exit 0 "$PROGRAM" farm.json wind.csv -o table.csv
echo turbine,from_deg,to_deg,from_ms,to_ms,allow > rows.csv
for input in farm.json wind.csv rows.csv; do
  cp "$input" before
  ln -sf "$input" soft
  ln -f "$input" hard
  for name in soft hard; do
    expect_exit 2 "$PROGRAM" farm.json wind.csv --restrictions rows.csv -o "$name"
    expect_text err '--out is one of the inputs'
    cmp "$input" before
  done
done

# Whatever --out leads to, it gets the table and nothing else, and the summary isn't lost. Each
# command leaves the table in the file got, and the summary in out or err.
expect_exit 0 "$PROGRAM" farm.json wind.csv -o table.csv
mv out summary
expect_apart() {
  rm -f got
  expect_exit 0 sh -c "steer() { \"\$PROGRAM\" farm.json wind.csv -o \"\$1\"; }; $1"
  cmp got table.csv || { echo "$1: that isn't just the table"; exit 1; }
  cat out err | cmp - summary || { echo "$1: that isn't just the summary"; exit 1; }
}

ln -s /dev/stdout link
for name in /dev/stdout /dev/fd/1 link; do
  expect_apart "steer $name | cat > got"
  expect_apart "steer $name > got"
done
expect_apart 'steer /dev/fd/3 3>&1 | cat > got'
expect_apart 'steer got > got'

# If the table goes anywhere else, the summary is on standard output.
for command in 'steer got' 'steer got | cat' 'steer /dev/fd/3 3> got' 'steer /dev/stderr 2> got'; do
  expect_apart "$command"
  cmp out summary
done
