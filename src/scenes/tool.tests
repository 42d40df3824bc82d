// Runs the real main on a simulated machine, and checks what it saves and prints.
import csv
import json
import sim
import server/scenarios { read_file, run_command, write_file }
import ../farm { Farm }
import ../limits { Restriction }
import ../main
import ../plain
import ../samples

pub const readings = "direction_deg,speed_ms\n265.2,8.3\n265,8\n86,10.6\n90,30\n"
pub const command = "farm.json wind.csv --out table.csv"
pub const restricted = "farm.json wind.csv --restrictions rows.csv --out table.csv"
pub const columns = "turbine,from_deg,to_deg,from_ms,to_ms,allow\n"
pub const example_record: Str = embed "../../examples/wind.csv"

pub fn with_tool(farm: Farm, scene: fn()) {
  files = [("farm.json", json.encode(farm)), ("wind.csv", "{readings}"), ("table.csv", "{"last"}")]
  scenarios.run(
    main.main,
    autostart: false,
    files: files.map(file => (file.0[..], file.1[..])),
    scene,
  )
}

pub fn row_text(farm: Farm, row: Restriction) -> Text {
  name = if row.turbine is some(t) { farm.turbines[t].name[..] } else { "" }
  (range, allowed) = (row.range, row.allowed)
  allow = if allowed.is_stopped { "stop" } else { "{allowed.low}..{allowed.high}" }
  "{name},{range.from_deg},{range.to_deg},{range.from_ms},{range.to_ms},{allow}\n"
}

// A stopped turbine's angle is 0.
pub data Line {
  direction: Int,
  speed: Int,
  facing_kw: F64,
  gain_kw: F64,
  angles: List<Int>,
  stops: List<Bool>,
}

pub fn Line.is_facing(self) -> Bool { @gain_kw == 0.0 and @angles.all(angle => angle == 0) }

pub fn saved_table() -> List<Line> {
  rows = csv.rows(read_file("table.csv") else panic("no table was saved"), ',')
  rows[1..].map(row => Line {
    direction: row[0].to_int() else panic("not a direction"),
    speed: row[1].to_int() else panic("not a speed"),
    facing_kw: row[2].to_float() else panic("not a power"),
    gain_kw: row[3].to_float() else panic("not a gain"),
    angles: row[4..].map(cell => if cell == "stop" {
      0
    } else {
      cell.to_int() else panic("not a whole degree")
    }),
    stops: row[4..].map(cell => cell == "stop"),
  })
}

// Returns the summary's four figures in MWh.
pub fn printed_mwh(summary: Str) -> List<F64> {
  summary.lines().map(line => {
    line[16..].words().first()?.replace(",", "").to_float() else panic("no figure")
  })
}

// Runs the command on a record of these readings, and with these `rows` of restrictions if any are
// given. `mwh` is the summary's four figures.
pub fn expect_year(farm: Farm, record: Str, mwh: [F64], rows: Str? = none) {
  with_tool(farm, () => {
    write_file("wind.csv", "direction_deg,speed_ms\n{record}")
    if rows is some(text) { write_file("rows.csv", "{columns}{text}") }
    outcome = run_command(if rows is none { command } else { restricted })
    expect outcome.exit_code == 0 and printed_mwh(outcome.stdout) == mwh
  })
}

// Checks the spec's rules on the saved file, by the plain version. `tolerance` is for one power.
pub fn check_saved_table(farm: Farm, tolerance: F64, rows: [Restriction] = []) {
  (lines, speeds, expected) = (saved_table(), farm.speed_count(), plain.limits(farm, rows))
  expect lines.size == 360 * speeds
  is_storm = List.filled_by(speeds, s => plain.is_storm(farm, farm.lowest_speed() + s))
  for i, line in lines {
    expect (line.direction, line.speed) == (i / speeds, farm.lowest_speed() + i % speeds)
    expect line.angles.size == farm.turbines.size
    allowed = expected[line.direction][i % speeds]
    for t, angle in line.angles {
      expect allowed[t].low <= angle <= allowed[t].high and line.stops[t] == allowed[t].is_stopped
      expect angle.abs() <= farm.turbines[t].limit_deg
      expect not (0 < angle.abs() < farm.min_angle_deg)
      expect (angle - lines[(i + speeds) % lines.size].angles[t]).abs() <= farm.max_step_deg
      expect i % speeds == 0 or (angle - lines[i - 1].angles[t]).abs() <= farm.max_step_deg
    }

    if is_storm[i % speeds] { expect line.is_facing() }
    expect line.gain_kw >= 0.0
    if line.angles.all(angle => angle == 0) { expect line.gain_kw == 0.0 }
    facing_kw = plain.running_kw(farm, line.direction, line.speed, line.angles.map(_ => 0), allowed)
    steered_kw = plain.running_kw(farm, line.direction, line.speed, line.angles, allowed)
    expect (line.facing_kw - facing_kw).abs() <= tolerance
    expect (line.facing_kw + line.gain_kw - steered_kw).abs() <= tolerance
  }
}

// Checks the summary against the saved file, by looking up each of the record's readings in turn.
// The record has no column but the two, and its numbers have two decimal places at most.
pub fn check_year(farm: Farm, record: Str, summary: Str) {
  (lines, rows) = (saved_table(), csv.rows(record, ',')[1..].map(row => row.map(hundredths)))
  lone = Farm { ..farm, turbines: [farm.turbines[0]] }
  lone_kw = List.filled_by(101, speed => plain.expected_kw(lone, 0, speed, [0]))
  cut_out = 10 * farm.curve[farm.curve.size - 1].speed_ms.units
  var unwaked_kw = 0.0, facing_kw = 0.0, gain_kw = 0.0
  for row in rows {
    (direction, speed) = ((row[0] + 50) / 100 % 360, min((row[1] + 50) / 100, cut_out / 100))
    if plain.has_stopped(farm, row[1]) or speed < lines[0].speed { continue }
    line = lines[direction * (lines.size / 360) + speed - lines[0].speed]
    unwaked_kw += lone_kw[speed] * F64(line.stops.count(is_stopped => not is_stopped))
    (facing_kw, gain_kw) = (facing_kw + line.facing_kw, gain_kw + line.gain_kw)
  }

  // A figure is rounded to 0.1 MWh, and a saved power to 0.01 kW, which is 0.09 MWh in a year.
  printed = printed_mwh(summary)
  mwh = [unwaked_kw, facing_kw, facing_kw + gain_kw, gain_kw].map(kw => 8.76 * kw / F64(rows.size))
  expect printed.size == 4
  expect (printed[0] - mwh[0]).abs()
    <= 0.05 + 1e-4 * 8.76 * farm.peak_kw() * F64(farm.turbines.size)
  for i in 1..4 { expect (printed[i] - mwh[i]).abs() <= 0.14 }
}

fn hundredths(cell: Text) -> Int {
  (100.0 * (cell.to_float() else panic("not a reading"))).round().to_int_clamped()
}

// The readings lean toward ties, north, the table's ends, and the directions that have a gain.
pub fn any_record(farm: Farm) -> Text {
  (lowest, cut_out) =
    (100 * farm.lowest_speed(), 10 * farm.curve[farm.curve.size - 1].speed_ms.units)
  var record = "direction_deg,speed_ms\n"
  for _ in 0..1 + Sim.below(40) {
    direction =
      sim.one_of([100 * samples.any_direction(), 0, 35_900]) + sim.one_of([0, 49, 50, 100])
    speed = sim.one_of([Sim.below(cut_out), Sim.below(1200) / 50 * 50, lowest - 51, cut_out])
    record.add(
      "{(F64(direction) / 100.0).to_fixed(2)},{(F64(speed + Sim.below(2)) / 100.0).to_fixed(2)}\n"
    )
  }

  record
}

pub fn check_with_any_restrictions(farm: Farm) {
  (record, rows) = (any_record(farm), samples.any_restrictions(farm))
  trace((farm, record, rows))
  with_tool(farm, () => {
    write_file("wind.csv", record)
    write_file("rows.csv", columns + rows.map(row => row_text(farm, row)).join(""))
    outcome = run_command(restricted)
    expect outcome.exit_code == 0
    check_year(farm, record, outcome.stdout)
    check_saved_table(farm, 1e-3 * farm.peak_kw() * F64(farm.turbines.size) + 0.01, rows)
  })
}
