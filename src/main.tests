// These tests run the real main on a simulated machine.
import csv
import json
import sim
import server/scenarios { CommandResult, check_all_or_nothing, read_file, run_command, write_file }
import ./farm { CurvePoint }
import ./plain { point }
import ./samples

const readings = "direction_deg,speed_ms\n265.2,8.3\n265,8\n86,10.6\n90,30\n"
const command = "farm.json wind.csv --out table.csv"

fn pair() -> Farm {
  Farm { ..plain.farm_at([(0.0, 0.0), (900.0, 0.0)]), direction_error_deg: 1.0 }
}

fn with_tool(farm: Farm, scene: fn()) {
  files = [("farm.json", json.encode(farm)), ("wind.csv", "{readings}"), ("table.csv", "{"last"}")]
  scenarios.run(main, autostart: false, files: files.map(file => (file.0[..], file.1[..])), scene)
}

data Line { direction: Int, speed: Int, facing_kw: F64, gain_kw: F64, angles: List<Int> }

fn saved_table() -> List<Line> {
  rows = csv.rows(read_file("table.csv") else panic("no table was saved"), ',')
  rows[1..].map(row => Line {
    direction: row[0].to_int() else panic("not a direction"),
    speed: row[1].to_int() else panic("not a speed"),
    facing_kw: row[2].to_float() else panic("not a power"),
    gain_kw: row[3].to_float() else panic("not a gain"),
    angles: row[4..].map(cell => cell.to_int() else panic("not a whole degree")),
  })
}

// Checks the spec's rules on the saved file, by the plain version. `tolerance` is for one power.
fn check_saved_table(farm: Farm, tolerance: F64) {
  (lines, speeds) = (saved_table(), farm.speed_count())
  expect lines.size == 360 * speeds
  is_storm = List.filled_by(speeds, s => plain.is_storm(farm, farm.lowest_speed() + s))
  for i, line in lines {
    expect (line.direction, line.speed) == (i / speeds, farm.lowest_speed() + i % speeds)
    expect line.angles.size == farm.turbines.size
    for t, angle in line.angles {
      expect angle.abs() <= farm.turbines[t].limit_deg
      expect (angle - lines[(i + speeds) % lines.size].angles[t]).abs() <= farm.max_step_deg
      expect i % speeds == 0 or (angle - lines[i - 1].angles[t]).abs() <= farm.max_step_deg
    }

    if is_storm[i % speeds] { expect line.is_facing() }
    expect line.gain_kw >= 0.0
    if line.angles.all(angle => angle == 0) { expect line.gain_kw == 0.0 }
    facing_kw = plain.expected_kw(farm, line.direction, line.speed, line.angles.map(_ => 0))
    steered_kw = plain.expected_kw(farm, line.direction, line.speed, line.angles)
    expect (line.facing_kw - facing_kw).abs() <= tolerance
    expect (line.facing_kw + line.gain_kw - steered_kw).abs() <= tolerance
  }
}

// Returns the summary's four figures in MWh.
fn printed_mwh(summary: Str) -> List<F64> {
  summary.lines().map(line => {
    line[16..].words().first()?.replace(",", "").to_float() else panic("no figure")
  })
}

// Checks the summary against the saved file, by looking up each of the record's readings in turn.
// The record has no column but the two, and its numbers have two decimal places at most.
fn check_year(farm: Farm, record: Str, summary: Str) {
  (lines, rows) = (saved_table(), csv.rows(record, ',')[1..].map(row => row.map(hundredths)))
  lone = Farm { ..farm, turbines: [farm.turbines[0]] }
  lone_kw = List.filled_by(101, speed => plain.expected_kw(lone, 0, speed, [0]))
  cut_out = 10 * farm.curve[farm.curve.size - 1].speed_ms.units
  var unwaked_kw = 0.0, facing_kw = 0.0, gain_kw = 0.0
  for row in rows {
    (direction, speed) = ((row[0] + 50) / 100 % 360, min((row[1] + 50) / 100, cut_out / 100))
    if row[1] > cut_out or speed < lines[0].speed { continue }
    line = lines[direction * (lines.size / 360) + speed - lines[0].speed]
    unwaked_kw += lone_kw[speed] * F64(farm.turbines.size)
    (facing_kw, gain_kw) = (facing_kw + line.facing_kw, gain_kw + line.gain_kw)
  }

  // A figure is rounded to 0.1 MWh, and a saved power to 0.01 kW, which is 0.09 MWh in a year.
  printed = printed_mwh(summary)
  mwh = [unwaked_kw, facing_kw, facing_kw + gain_kw, gain_kw].map(kw => 8.76 * kw / F64(rows.size))
  expect printed.size == 4
  expect (printed[0] - mwh[0]).abs()
    <= 0.05 + 1e-4 * 8.76 * farm.peak_kw() * F64(farm.turbines.size)
  for i in 1..4 { expect (printed[i] - mwh[i]).abs() <= 0.14 }
}

fn hundredths(cell: Text) -> Int {
  (100.0 * (cell.to_float() else panic("not a reading"))).round().to_int_clamped()
}

// The readings lean toward ties, north, the table's ends, and the directions that have a gain.
fn any_record(farm: Farm) -> Text {
  (lowest, cut_out) =
    (100 * farm.lowest_speed(), 10 * farm.curve[farm.curve.size - 1].speed_ms.units)
  var record = "direction_deg,speed_ms\n"
  for _ in 0..1 + Sim.below(40) {
    direction =
      sim.one_of([100 * samples.any_direction(), 0, 35_900]) + sim.one_of([0, 49, 50, 100])
    speed = sim.one_of([Sim.below(cut_out), Sim.below(1200) / 50 * 50, lowest - 51, cut_out])
    record.add(
      "{(F64(direction) / 100.0).to_fixed(2)},{(F64(speed + Sim.below(2)) / 100.0).to_fixed(2)}\n"
    )
  }

  record
}

const example_record: Str = embed "../examples/wind.csv"

test "the example's table keeps the rules, and earns what's printed" with scenarios {
  set_time_limit(120s)
  farm = Farm { ..plain.example_farm(), direction_error_deg: 0.6 }
  with_tool(farm, () => {
    write_file("wind.csv", example_record)
    outcome = run_command(command)
    expect outcome.exit_code == 0
    check_saved_table(farm, 0.1)
    check_year(farm, example_record, outcome.stdout)
    expect saved_table().any(line => line.angles[5] == 15)
  })
}

test "any farm's table keeps the rules, and earns what's printed" (size: u8) with scenarios {
  set_time_limit(120s)
  farm = samples.any_farm(1 + size % 3)
  record = any_record(farm)
  trace((farm, record))
  with_tool(farm, () => {
    write_file("wind.csv", record)
    outcome = run_command(command)
    expect outcome.exit_code == 0
    check_year(farm, record, outcome.stdout)

    // The table's two powers are each rounded to a hundredth of a kW.
    check_saved_table(farm, 1e-3 * farm.peak_kw() * F64(farm.turbines.size) + 0.01)
  })
}

// At 271 degrees and 4 m/s, this once saved a gain of 3,161 kW for angles that lose 2,184.
test "a touchy row's table keeps the rules" with scenarios {
  set_time_limit(120s)
  farm = samples.touchy_row()
  with_tool(farm, () => {
    expect run_command(command).exit_code == 0
    check_saved_table(farm, 1e-3 * farm.peak_kw())
  })
}

fn Line.is_facing(self) -> Bool { @gain_kw == 0.0 and @angles.all(angle => angle == 0) }

test "zeros after the cut-out turn no rotor in a storm, or on the way up to it" with scenarios {
  set_time_limit(120s)
  var farm = Farm { ..plain.example_farm(), max_step_deg: 1 }
  farm.curve.extend([point(251, 0.0, 0.0), point(300, 0.0, 0.0)])
  with_tool(farm, () => {
    write_file("wind.csv", example_record)
    expect run_command(command).exit_code == 0
    lines = saved_table()
    expect lines.size == 360 * 27
    for line in lines { expect line.speed < 22 or line.is_facing() }
  })
}

test "no rotor is turned to get around storm control" with scenarios {
  set_time_limit(120s)
  var farm = Farm { ..plain.example_farm(), max_step_deg: 1 }
  farm.curve.retain(known => known.ms() < 22.0)
  farm.curve.extend([point(220, 8000.0, 0.07), point(280, 3000.0, 0.03)])
  with_tool(farm, () => {
    write_file("wind.csv", example_record)
    expect run_command(command).exit_code == 0
    for line in saved_table() { expect line.speed <= 22 or line.is_facing() }
  })
}

// Returns two turbines whose curves go on from 4 m/s through `points`.
fn pair_with(points: [CurvePoint]) -> Farm {
  var farm = plain.farm_at([(0.0, 0.0), (1000.0, 0.0)])
  farm.curve = [point(30, 0.0, 0.0), point(40, 320.0, 0.85)] + points
  farm
}

// The same with no direction error and a free step, and only the upwind turbine may turn.
fn free_pair_with(points: [CurvePoint]) -> Farm {
  var farm = Farm { ..pair_with(points), direction_error_deg: 0.0, max_step_deg: 90 }
  farm.turbines[1].limit_deg = 0
  farm
}

fn expect_year(farm: Farm, rows: Str, mwh: [F64]) {
  with_tool(farm, () => {
    write_file("wind.csv", "direction_deg,speed_ms\n{rows}")
    outcome = run_command(command)
    expect outcome.exit_code == 0 and printed_mwh(outcome.stdout) == mwh
  })
}

fn rising() -> List<CurvePoint> {
  [point(80, 3120.0, 0.8), point(110, 7320.0, 0.62), point(130, 8000.0, 0.34)]
}

test "a year of wind that stops the turbines has no gain" with scenarios {
  points = rising() + [point(250, 8000.0, 0.05), point(251, 0.0, 0.0), point(300, 0.0, 0.0)]
  expect_year(Farm { ..pair_with(points), max_step_deg: 1 }, "286,26\n", [0.0, 0.0, 0.0, 0.0])
}

test "readings under storm control count toward the year, with no gain" with scenarios {
  points = rising() + [point(220, 8000.0, 0.07), point(280, 3000.0, 0.03)]
  (step_1, step_2) =
    (Farm { ..pair_with(points), max_step_deg: 1 }, Farm { ..pair_with(points), max_step_deg: 2 })
  (farm, rows, mwh) = each(
    (step_1, "281,28\n100,25\n", [74_787.0, 75_115.5, 75_115.5, 0.0]),
    (step_2, "275,23\n", [125_843.8, 127_097.1, 127_097.1, 0.0]),
    (free_pair_with(points), "267,8\n267,27\n", [60_911.2, 58_075.7, 59_098.9, 1023.2]),
  )

  expect_year(farm, rows, mwh)
}

test "a wobble at full power is steered, but a fall of more than 1% isn't" with scenarios {
  (level_kw, mwh) = each(
    (7960.0, [139_459.2, 136_749.4, 139_830.2, 3080.8]),
    (7900.0, [138_408.0, 136_223.8, 136_223.8, 0.0]),
  )

  points = [point(100, 8000.0, 0.8), point(110, level_kw, 0.75), point(140, level_kw, 0.4)]
  expect_year(free_pair_with(points), "266,11\n", mwh)
}

test "a dip in a light wind has no gain, and the speeds after it do" with scenarios {
  farm = free_pair_with([
    point(50, 900.0, 0.83),
    point(60, 600.0, 0.82),
    point(70, 2080.0, 0.81),
    point(100, 5980.0, 0.73),
    point(130, 8000.0, 0.34),
  ])

  expect_year(farm, "267,6\n267,10\n", [57_640.8, 51_630.9, 53_348.1, 1717.2])
}

test "the yearly figures are what the saved angles earn in the recorded wind" with scenarios {
  farm = pair()
  with_tool(farm, () => {
    printed = printed_mwh(run_command(command).stdout)
    lone = Farm { ..farm, turbines: [farm.turbines[0]] }
    var unwaked = 0.0, facing = 0.0, steered = 0.0
    for (direction, speed, hours) in [(265, 8, 4380.0), (86, 11, 2190.0)] {
      angles = saved_table()[direction * 22 + speed - 4].angles
      unwaked += hours * 2.0 * plain.expected_kw(lone, 0, speed, [0])
      facing += hours * plain.expected_kw(farm, direction, speed, [0, 0])
      steered += hours * plain.expected_kw(farm, direction, speed, angles)
    }

    expect steered > 1.01 * facing and printed.size == 4
    for i, kwh in [unwaked, facing, steered, steered - facing] {
      expect (printed[i] - kwh / 1000.0).abs() <= 0.1
    }
  })
}

test "the table names its turbines, and a year of calm has no percentage" with scenarios {
  var farm = pair()
  farm.turbines[1].name = "Sørøst, 2"
  with_tool(farm, () => {
    write_file("wind.csv", "direction_deg,speed_ms\n0,0\n")
    expect run_command(command).stdout.ends_with("\nGain                      0.0 MWh a year\n")
    header = "direction_deg,speed_ms,facing_kw,gain_kw,T1,\"Sørøst, 2\"\n"
    expect read_file("table.csv") is some(table) and table.starts_with(header)
  })
}

test "a record that needs the full parser gives the same year" with scenarios {
  with_tool(pair(), () => {
    usual = run_command(command)
    write_file("wind.csv", readings.replace("10.6", `"1.06e1"`))
    expect usual.exit_code == 0 and run_command(command) == usual
  })
}

fn refusal(exit_code: u8, message: Str) -> CommandResult {
  CommandResult { exit_code, stderr: "wakesteer: {message}\n" }
}

test "bad input is refused with its place, and the last table is kept" with scenarios {
  with_tool(pair(), () => {
    expect run_command("x wind.csv -o table.csv") == refusal(2, `"x": no such file or folder`)
    expect run_command("farm.json x -o table.csv") == refusal(2, `"x": no such file or folder`)
    write_file("wind.csv", "direction_deg,speed_ms\n400,8\n")
    expect run_command(command)
      == refusal(1, "wind.csv: direction_deg: must be 0 to 360, on line 2")
    write_file("farm.json", json.encode(pair()).replace(`"T2"`, `"T1"`))
    expect run_command(command) == refusal(1, "farm.json: two turbines are named T1")
    expect read_file("table.csv") == "last"
  })
}

test "a letter that isn't UTF-8 is refused with its line" with scenarios {
  with_tool(pair(), () => {
    write_file("wind.csv", concat(["direction_deg,speed_ms,note\n1,8,øst\n1,8,s", [0xf8], "r\n"]))
    expect run_command(command) == refusal(1, "wind.csv: it isn't UTF-8 text, on line 3")
    write_file("farm.json", concat(["\{\n\"S", [0xf8], "r\": 1}"]))
    expect run_command(command) == refusal(1, "farm.json: it isn't UTF-8 text, on line 2")
    expect read_file("table.csv") == "last"
  })
}

test "the table can't replace an input, or go where there's no folder" with scenarios {
  with_tool(pair(), () => {
    for out in ["farm.json", "./wind.csv"] {
      expect run_command("farm.json wind.csv -o {out}") == refusal(2, "--out is one of the inputs")
    }

    expect read_file("wind.csv") == readings
    expect run_command("farm.json wind.csv -o no/table.csv")
      == refusal(3, `"no/table.csv": no such file or folder`)
  })
}

test "whatever fails, the table is the old one or the new one" with scenarios {
  set_time_limit(120s)
  curve: List<CurvePoint> = [point(30, 0.0, 0.0), point(40, 100.0, 0.8)]
  with_tool(Farm { ..pair(), curve }, () => check_all_or_nothing(command))
}
