// These tests run the real main on a simulated machine.
import csv
import json
import sim
import server/scenarios { CommandResult, check_all_or_nothing, read_file, run_command, write_file }
import ./farm { Angle, CurvePoint }
import ./farms { even_row, free_row, level, pair, rising, row_with }
import ./plain { point }
import ./samples

const readings = "direction_deg,speed_ms\n265.2,8.3\n265,8\n86,10.6\n90,30\n"
const command = "farm.json wind.csv --out table.csv"

fn with_tool(farm: Farm, scene: fn()) {
  files = [("farm.json", json.encode(farm)), ("wind.csv", "{readings}"), ("table.csv", "{"last"}")]
  scenarios.run(main, autostart: false, files: files.map(file => (file.0[..], file.1[..])), scene)
}

// A stopped turbine's angle is 0.
data Line {
  direction: Int,
  speed: Int,
  facing_kw: F64,
  gain_kw: F64,
  angles: List<Int>,
  stops: List<Bool>,
}

fn saved_table() -> List<Line> {
  rows = csv.rows(read_file("table.csv") else panic("no table was saved"), ',')
  rows[1..].map(row => Line {
    direction: row[0].to_int() else panic("not a direction"),
    speed: row[1].to_int() else panic("not a speed"),
    facing_kw: row[2].to_float() else panic("not a power"),
    gain_kw: row[3].to_float() else panic("not a gain"),
    angles: row[4..].map(cell => if cell == "stop" {
      0
    } else {
      cell.to_int() else panic("not a whole degree")
    }),
    stops: row[4..].map(cell => cell == "stop"),
  })
}

// Checks the spec's rules on the saved file, by the plain version. `tolerance` is for one power.
fn check_saved_table(farm: Farm, tolerance: F64, rows: [Restriction] = []) {
  (lines, speeds, expected) = (saved_table(), farm.speed_count(), plain.limits(farm, rows))
  expect lines.size == 360 * speeds
  is_storm = List.filled_by(speeds, s => plain.is_storm(farm, farm.lowest_speed() + s))
  for i, line in lines {
    expect (line.direction, line.speed) == (i / speeds, farm.lowest_speed() + i % speeds)
    expect line.angles.size == farm.turbines.size
    allowed = expected[line.direction][i % speeds]
    for t, angle in line.angles {
      expect allowed[t].low <= angle <= allowed[t].high and line.stops[t] == allowed[t].is_stopped
      expect angle.abs() <= farm.turbines[t].limit_deg
      expect not (0 < angle.abs() < farm.min_angle_deg)
      expect (angle - lines[(i + speeds) % lines.size].angles[t]).abs() <= farm.max_step_deg
      expect i % speeds == 0 or (angle - lines[i - 1].angles[t]).abs() <= farm.max_step_deg
    }

    if is_storm[i % speeds] { expect line.is_facing() }
    expect line.gain_kw >= 0.0
    if line.angles.all(angle => angle == 0) { expect line.gain_kw == 0.0 }
    facing_kw = plain.running_kw(farm, line.direction, line.speed, line.angles.map(_ => 0), allowed)
    steered_kw = plain.running_kw(farm, line.direction, line.speed, line.angles, allowed)
    expect (line.facing_kw - facing_kw).abs() <= tolerance
    expect (line.facing_kw + line.gain_kw - steered_kw).abs() <= tolerance
  }
}

// Returns the summary's four figures in MWh.
fn printed_mwh(summary: Str) -> List<F64> {
  summary.lines().map(line => {
    line[16..].words().first()?.replace(",", "").to_float() else panic("no figure")
  })
}

// Checks the summary against the saved file, by looking up each of the record's readings in turn.
// The record has no column but the two, and its numbers have two decimal places at most.
fn check_year(farm: Farm, record: Str, summary: Str) {
  (lines, rows) = (saved_table(), csv.rows(record, ',')[1..].map(row => row.map(hundredths)))
  lone = Farm { ..farm, turbines: [farm.turbines[0]] }
  lone_kw = List.filled_by(101, speed => plain.expected_kw(lone, 0, speed, [0]))
  cut_out = 10 * farm.curve[farm.curve.size - 1].speed_ms.units
  var unwaked_kw = 0.0, facing_kw = 0.0, gain_kw = 0.0
  for row in rows {
    (direction, speed) = ((row[0] + 50) / 100 % 360, min((row[1] + 50) / 100, cut_out / 100))
    if plain.has_stopped(farm, row[1]) or speed < lines[0].speed { continue }
    line = lines[direction * (lines.size / 360) + speed - lines[0].speed]
    unwaked_kw += lone_kw[speed] * F64(line.stops.count(is_stopped => not is_stopped))
    (facing_kw, gain_kw) = (facing_kw + line.facing_kw, gain_kw + line.gain_kw)
  }

  // A figure is rounded to 0.1 MWh, and a saved power to 0.01 kW, which is 0.09 MWh in a year.
  printed = printed_mwh(summary)
  mwh = [unwaked_kw, facing_kw, facing_kw + gain_kw, gain_kw].map(kw => 8.76 * kw / F64(rows.size))
  expect printed.size == 4
  expect (printed[0] - mwh[0]).abs()
    <= 0.05 + 1e-4 * 8.76 * farm.peak_kw() * F64(farm.turbines.size)
  for i in 1..4 { expect (printed[i] - mwh[i]).abs() <= 0.14 }
}

fn hundredths(cell: Text) -> Int {
  (100.0 * (cell.to_float() else panic("not a reading"))).round().to_int_clamped()
}

// The readings lean toward ties, north, the table's ends, and the directions that have a gain.
fn any_record(farm: Farm) -> Text {
  (lowest, cut_out) =
    (100 * farm.lowest_speed(), 10 * farm.curve[farm.curve.size - 1].speed_ms.units)
  var record = "direction_deg,speed_ms\n"
  for _ in 0..1 + Sim.below(40) {
    direction =
      sim.one_of([100 * samples.any_direction(), 0, 35_900]) + sim.one_of([0, 49, 50, 100])
    speed = sim.one_of([Sim.below(cut_out), Sim.below(1200) / 50 * 50, lowest - 51, cut_out])
    record.add(
      "{(F64(direction) / 100.0).to_fixed(2)},{(F64(speed + Sim.below(2)) / 100.0).to_fixed(2)}\n"
    )
  }

  record
}

const example_record: Str = embed "../examples/wind.csv"

test "the example's table keeps the rules, and earns what's printed" with scenarios {
  set_time_limit(120s)
  farm = Farm { ..plain.example_farm(), direction_error_deg: 0.6 }
  with_tool(farm, () => {
    write_file("wind.csv", example_record)
    outcome = run_command(command)
    expect outcome.exit_code == 0
    check_saved_table(farm, 0.1)
    check_year(farm, example_record, outcome.stdout)
    expect saved_table().any(line => line.angles[5] == 15)
  })
}

test "any farm's table keeps the rules, and earns what's printed" (size: u8) with scenarios {
  set_time_limit(120s)
  farm = samples.any_farm(1 + size % 3)
  record = any_record(farm)
  trace((farm, record))
  with_tool(farm, () => {
    write_file("wind.csv", record)
    outcome = run_command(command)
    expect outcome.exit_code == 0
    check_year(farm, record, outcome.stdout)

    // The table's two powers are each rounded to a hundredth of a kW.
    check_saved_table(farm, 1e-3 * farm.peak_kw() * F64(farm.turbines.size) + 0.01)
  })
}

// The readings are at and around each point of the curve, so they meet any zeros before the last.
test "a wind in which any farm has stopped for good earns nothing" (size: u8) with scenarios {
  set_time_limit(120s)
  var farm = samples.any_farm(1 + size % 2)
  for _ in 0..1 + Sim.below(4) {
    tenths = farm.curve[farm.curve.size - 1].speed_ms.units + sim.one_of([1, 4, 5, 10, 33])
    farm.curve.push(point(tenths, sim.one_of([0.0, 0.0, 0.0, 5000.0]), sim.one_of([0.0, 0.3])))
  }

  var record = "direction_deg,speed_ms\n"
  for known in farm.curve {
    for off in [-1, 0, 1, 30] {
      speed_ms = F64(max(10 * known.speed_ms.units + off, 0)) / 100.0
      record.add("{samples.any_direction()},{speed_ms.to_fixed(2)}\n")
    }
  }

  trace((farm, record))
  with_tool(farm, () => {
    write_file("wind.csv", record)
    outcome = run_command(command)
    expect outcome.exit_code == 0 and saved_table().size == 360 * farm.speed_count()
    check_year(farm, record, outcome.stdout)
  })
}

// At 271 degrees and 4 m/s, this once saved a gain of 3,161 kW for angles that lose 2,184.
test "a touchy row's table keeps the rules" with scenarios {
  set_time_limit(120s)
  farm = samples.touchy_row()
  with_tool(farm, () => {
    expect run_command(command).exit_code == 0
    check_saved_table(farm, 1e-3 * farm.peak_kw())
  })
}

fn Line.is_facing(self) -> Bool { @gain_kw == 0.0 and @angles.all(angle => angle == 0) }

test "zeros after the cut-out turn no rotor in a storm, or on the way up to it" with scenarios {
  set_time_limit(120s)
  var farm = Farm { ..plain.example_farm(), max_step_deg: 1 }
  farm.curve.extend([point(251, 0.0, 0.0), point(300, 0.0, 0.0)])
  with_tool(farm, () => {
    write_file("wind.csv", example_record)
    expect run_command(command).exit_code == 0
    lines = saved_table()
    expect lines.size == 360 * 27
    for line in lines { expect line.speed < 22 or line.is_facing() }
  })
}

test "no rotor is turned to get around storm control" with scenarios {
  set_time_limit(120s)
  var farm = Farm { ..plain.example_farm(), max_step_deg: 1 }
  farm.curve.retain(known => known.ms() < 22.0)
  farm.curve.extend([point(220, 8000.0, 0.07), point(280, 3000.0, 0.03)])
  with_tool(farm, () => {
    write_file("wind.csv", example_record)
    expect run_command(command).exit_code == 0
    for line in saved_table() { expect line.speed <= 22 or line.is_facing() }
  })
}

// Runs the command on a record of these readings, and with these `rows` of restrictions if any are
// given. `mwh` is the summary's four figures.
fn expect_year(farm: Farm, record: Str, mwh: [F64], rows: Str? = none) {
  with_tool(farm, () => {
    write_file("wind.csv", "direction_deg,speed_ms\n{record}")
    if rows is some(text) { write_file("rows.csv", "{columns}{text}") }
    outcome = run_command(if rows is none { command } else { restricted })
    expect outcome.exit_code == 0 and printed_mwh(outcome.stdout) == mwh
  })
}

test "a year of wind that stops the turbines has no gain" with scenarios {
  points = rising() + [point(250, 8000.0, 0.05), point(251, 0.0, 0.0), point(300, 0.0, 0.0)]
  expect_year(Farm { ..row_with([0.0, 1000.0], points), max_step_deg: 1 }, "286,26\n", [
    0.0, 0.0, 0.0, 0.0,
  ])
}

test "a reading at or above where the curve's zeros begin earns nothing" with scenarios {
  points = rising() + [point(250, 8000.0, 0.05), point(251, 0.0, 0.0), point(500, 0.0, 0.0)]
  farm = free_row([0.0], points)
  (direction_error_deg, record, mwh) = each(
    (0.0, "0,25.4\n", 0.0),
    (0.0, "0,25\n0,25.05\n0,25.1\n0,25.4\n", 35_040.0),
    (15.0, "0,26\n0,9\n", 18_654.8),
  )

  expect_year(Farm { ..farm, direction_error_deg }, record, [mwh, mwh, mwh, 0.0])
}

test "zeros after the cut-out leave the example's year as it is" with scenarios {
  set_time_limit(120s)
  var farm = plain.example_farm()
  farm.curve.extend([point(251, 0.0, 0.0), point(500, 0.0, 0.0)])
  with_tool(farm, () => {
    write_file("wind.csv", example_record)
    expect printed_mwh(run_command(command).stdout) == [458_306.0, 442_638.2, 444_625.3, 1987.1]
    expect saved_table().size == 360 * 47
  })
}

test "readings under storm control count toward the year, with no gain" with scenarios {
  points = rising() + [point(220, 8000.0, 0.07), point(280, 3000.0, 0.03)]
  stormy = row_with([0.0, 1000.0], points)
  (farm, record, mwh) = each(
    (Farm { ..stormy, max_step_deg: 1 }, "281,28\n100,25\n", [74_787.0, 75_115.5, 75_115.5, 0.0]),
    (Farm { ..stormy, max_step_deg: 2 }, "275,23\n", [125_843.8, 127_097.1, 127_097.1, 0.0]),
    (free_row([0.0, 1000.0], points), "267,8\n267,27\n", [60_911.2, 58_075.7, 59_098.9, 1023.2]),
  )

  expect_year(farm, record, mwh)
}

test "a wobble at full power is steered, but a fall of more than 1% isn't" with scenarios {
  (level_kw, mwh) = each(
    (7960.0, [139_459.2, 136_749.4, 139_821.9, 3072.5]),
    (7900.0, [138_408.0, 136_223.8, 136_223.8, 0.0]),
  )

  points = [point(100, 8000.0, 0.8), point(110, level_kw, 0.75), point(140, level_kw, 0.4)]
  expect_year(free_row([0.0, 1000.0], points), "266,11\n", mwh)
}

test "a curve that sags by under 1% turns no rotor in a gale" with scenarios {
  set_time_limit(120s)
  var farm = Farm { ..plain.example_farm(), max_step_deg: 2 }
  farm.curve[farm.curve.size - 1].power_kw = 7925.0
  with_tool(farm, () => {
    write_file("wind.csv", example_record)
    expect run_command(command).exit_code == 0
    expect saved_table().count(line => line.speed >= 20 and not line.is_facing()) == 0
  })
}

test "a wobble earns no gain, and the year still goes by the curve that was given" with scenarios {
  sag = rising() + [point(200, 8000.0, 0.09), point(250, 7930.0, 0.05)]
  wobble = rising() + [
    point(220, 8000.0, 0.07),
    point(230, 7980.0, 0.06),
    point(240, 8000.0, 0.055),
    point(250, 7980.0, 0.05),
  ]

  sagging = Farm { ..row_with([0.0, 1010.0], sag), max_step_deg: 2 }
  (farm, record, mwh) = each(
    (sagging, "285,25\n", [138_938.8, 138_940.3, 138_940.3, 0.0]),
    (row_with([0.0, 1005.0], wobble), "280,25\n250,23\n", [139_816.7, 139_822.0, 139_822.0, 0.0]),
    (free_row([0.0, 1070.0], wobble), "267,8\n267,25\n", [97_236.0, 94_041.5, 95_025.6, 984.1]),
  )

  expect_year(farm, record, mwh)
}

test "a dip in a light wind has no gain, and the speeds after it do" with scenarios {
  farm = free_row(
    [0.0, 1000.0],
    [
      point(50, 900.0, 0.83),
      point(60, 600.0, 0.82),
      point(70, 2080.0, 0.81),
      point(100, 5980.0, 0.73),
      point(130, 8000.0, 0.34),
    ],
  )

  expect_year(farm, "267,6\n267,10\n", [57_640.8, 51_630.9, 53_348.1, 1717.2])
}

const columns = "turbine,from_deg,to_deg,from_ms,to_ms,allow\n"
const restricted = "farm.json wind.csv --restrictions rows.csv --out table.csv"

fn row_text(farm: Farm, row: Restriction) -> Text {
  name = if row.turbine is some(t) { farm.turbines[t].name[..] } else { "" }
  (winds, allowed) = (row.winds, row.allowed)
  allow = if allowed.is_stopped { "stop" } else { "{allowed.low}..{allowed.high}" }
  "{name},{winds.from_deg},{winds.to_deg},{winds.from_ms},{winds.to_ms},{allow}\n"
}

fn check_with_any_restrictions(farm: Farm) {
  (record, rows) = (any_record(farm), samples.any_restrictions(farm))
  trace((farm, record, rows))
  with_tool(farm, () => {
    write_file("wind.csv", record)
    write_file("rows.csv", columns + rows.map(row => row_text(farm, row)).join(""))
    outcome = run_command(restricted)
    expect outcome.exit_code == 0
    check_year(farm, record, outcome.stdout)
    check_saved_table(farm, 1e-3 * farm.peak_kw() * F64(farm.turbines.size) + 0.01, rows)
  })
}

test "with any restrictions, the table obeys them, keeps the rules and earns what's printed" (
  size: u8,
) with scenarios {
  set_time_limit(120s)
  check_with_any_restrictions(samples.any_farm(1 + size % 3))
}

const example_restrictions: Str = embed "../examples/restrictions.csv"

test "the example with its restrictions earns what the README says" with scenarios {
  set_time_limit(120s)
  farm = plain.example_farm()
  with_tool(farm, () => {
    write_file("wind.csv", example_record)
    write_file("rows.csv", example_restrictions)
    summary = run_command(restricted).stdout
    expect printed_mwh(summary) == [457_493.1, 441_850.6, 443_726.4, 1875.8]
    check_year(farm, example_record, summary)
  })
}

test "restrictions that narrow nothing change nothing" with scenarios {
  with_tool(pair(), () => {
    (free, table) = (run_command(command), read_file("table.csv"))
    write_file("rows.csv", columns + each("", "T1,,,,,-25..45\n,,,25.1,,stop\n"))
    expect free.exit_code == 0 and run_command(restricted) == free
    expect read_file("table.csv") == table
  })
}

test "if the better side is forbidden, the other is used" with scenarios {
  mwh = [54_662.4, 47_219.1, 47_963.7, 744.6]
  expect_year(free_row([0.0, 1055.0], level()), "271,8\n269,8\n", mwh, rows: "T1,,,,,0..25\n")
}

test "every row holds at the speeds that it reaches" with scenarios {
  record = "268,7\n268,9.4\n268,9.5\n268,11\n272,11\n"
  rows = "T1,,,,,-45..45\n,,,10.4,,-2..8\nT1,,,11,11,-6..4\n"
  mwh = [96_360.0, 83_202.4, 84_400.9, 1198.5]
  expect_year(free_row([0.0, 1010.0], level()), record, mwh, rows)
}

test "the speed beside a restricted one is steered by a step" with scenarios {
  farm = Farm { ..free_row([0.0, 1010.0], level()), max_step_deg: 4 }
  expect_year(farm, "267,8\n267,9\n", [66_926.4, 57_004.3, 57_336.3, 332.0], rows: ",,,9,,0..0\n")
}

test "the others are steered for the farm without its stopped turbines" with scenarios {
  (farm, record) = (free_row([0.0, 810.0, 1520.0], level()), "269,8\n269,9\n269,10\n")
  rows = "T2,260,280,9,,stop\nT2,,,,,-5..5\nT3,,,10,,stop\n"
  expect_year(farm, record, [71_014.4, 60_477.3, 61_940.9, 1463.6], rows)
}

test "a stop goes by the entry, under direction error and in a storm" with scenarios {
  var farm =
    free_row([0.0, 1000.0], rising() + [point(200, 8000.0, 0.09), point(250, 4000.0, 0.03)])
  (farm.direction_error_deg, farm.turbines[0].limit_deg) = (3.0, 0)
  mwh = [41_353.1, 39_202.7, 39_202.7, 0.0]
  expect_year(farm, "270,8\n271,8\n270,24\n", mwh, rows: "T1,270,270,,,stop\n")
}

test "a row stops just the entries that its readings call for" with scenarios {
  farm = Farm { ..free_row([0.0], level()), curve: [point(70, 0.0, 0.0), point(97, 2700.0, 0.8)] }
  var expected = "direction_deg,speed_ms,facing_kw,gain_kw,T1\n"
  for d in 0..360 {
    expected.add(if d == 91 { "91,8,0.00,0.00,stop\n" } else { "{d},8,1000.00,0.00,0\n" })
    expected.add(
      if d is 359 | 0 | 1 | 180 { "{d},9,0.00,0.00,stop\n" } else { "{d},9,2000.00,0.00,0\n" }
    )
  }

  with_tool(farm, () => {
    write_file(
      "rows.csv",
      "{columns}T1,358.5,1.4,8.6,,stop\nT1,90.5,90.5,,8.49,stop\n"
        + "T1,180,180,9.6,,stop\nT1,200,200,9.8,,stop\n",
    )
    expect run_command(restricted).exit_code == 0 and read_file("table.csv") == expected
  })
}

test "with any least angle, the table keeps the rules and earns what's printed" (size: u8)
    with scenarios {
  set_time_limit(120s)
  check_with_any_restrictions(samples.with_any_least(samples.any_farm(1 + size % 3)))
}

test "where the best angle is too small, the least angle or 0 is used" with scenarios {
  least_10 = Farm { ..free_row([0.0, 1169.0], level()), min_angle_deg: 10 }
  least_1 = Farm { ..free_row([0.0, 1206.0], level()), min_angle_deg: 1 }
  unsure = Farm { ..free_row([0.0, 1182.0], level()), min_angle_deg: 8, direction_error_deg: 3.0 }
  (farm, record, mwh) = each(
    (least_10, "279,8\n261,9\n", [66_926.4, 64_699.4, 65_243.3, 543.9]),
    (least_10, "275,8\n282,8\n", [54_662.4, 52_282.6, 53_067.1, 784.5]),
    (unsure, "282,8\n286,8\n", [54_579.5, 54_038.7, 54_092.4, 53.7]),
    (least_1, "282,8\n", [54_662.4, 54_294.7, 54_361.7, 67.0]),
  )

  expect_year(farm, record, mwh)
}

test "a turbine turns if its limit is the least angle, and not if it's less" with scenarios {
  (east_m, limit, record, mwh) = each(
    (1174.0, 12, "273,8\n279,8\n", [54_662.4, 50_995.0, 51_980.0, 985.0]),
    (1171.0, 11, "273,8\n", [54_662.4, 48_748.6, 48_748.6, 0.0]),
  )

  var farm = Farm { ..free_row([0.0, east_m], level()), min_angle_deg: 12 }
  farm.turbines[0].limit_deg = limit
  expect_year(farm, record, mwh)
}

test "if the better side has only angles that are too small, the other is used" with scenarios {
  farm = Farm { ..free_row([0.0, 892.0], level()), min_angle_deg: 5 }
  expect_year(farm, "271,8\n", [54_662.4, 46_369.9, 46_567.9, 198.0], rows: "T1,,,,,-4..25\n")
}

test "an entry takes the room that's left when its neighbor falls back" with scenarios {
  with_tool(Farm { ..even_row(4, 1400.0), min_angle_deg: 5 }, () => {
    write_file("wind.csv", example_record)
    expect run_command(command).exit_code == 0
    for direction in [269, 271] { expect saved_table()[22 * direction + 4].gain_kw >= 78.31 }
  })

  var farm = Farm { ..even_row(4, 1399.0), min_angle_deg: 5 }
  for edit turbine in farm.turbines { turbine.limit_deg = 5 }
  expect_year(farm, "271,8\n", [109_078.4, 86_572.2, 87_259.0, 686.8])
}

// Checks the winds from the west. An entry that's within 8 kW of what its turbines would make
// alone, square to the wind, has no more than that to gain.
fn check_no_gain_is_left(farm: Farm, rows: [Restriction] = []) {
  with_tool(farm, () => {
    write_file("wind.csv", example_record)
    write_file("rows.csv", columns + rows.map(row => row_text(farm, row)).join(""))
    expect run_command(restricted).exit_code == 0
    (lines, allowed) = (saved_table(), plain.limits(farm, rows))
    entries = lines.map(line => line.angles.map(angle => Angle(angle)))
    angles = List.filled_by(360, d => copy entries[22 * d..][..22])
    lone_kw = List.filled_by(26, speed => plain.leveled_kw(farm, F64(speed)))
    for line in lines {
      unwaked_kw = F64(line.angles.size) * lone_kw[line.speed]
      if line.direction < 180 or line.facing_kw + line.gain_kw + 8.0 >= unwaked_kw { continue }
      expect plain.gain_left_kw(farm, allowed, angles, line.direction, line.speed - 4) <= 8.0
    }
  })
}

test "with a least angle, no change of one angle adds 8 kW to an entry of a row" with scenarios {
  set_time_limit(120s)
  (count, spacing_m, min_angle_deg, max_step_deg, direction_error_deg) = each(
    (4, 1400.0, 5, 5, 3.0),
    (2, 1000.0, 3, 5, 3.0),
    (4, 1400.0, 2, 2, 3.0),
    (4, 334.0, 8, 8, 1.0),
    (4, 170.0, 8, 90, 2.0),
  )

  row = even_row(count, spacing_m)
  check_no_gain_is_left(Farm { ..row, min_angle_deg, max_step_deg, direction_error_deg })
}

test "with any least angle, no change of one angle adds 8 kW to an entry of any row" (size: u8)
    with scenarios {
  set_time_limit(120s)
  spacing_m = F64(sim.one_of([1400, 1000, 170, 170 + Sim.below(2000)]))
  var farm = even_row(4 - size % 3, spacing_m)
  least = sim.one_of([5, 2, 3, 8, 2 + Sim.below(24)])
  farm.max_step_deg = sim.one_of([least, least + 1, 2 * least - 1, 2 * least, 90])
  (farm.min_angle_deg, farm.direction_error_deg) = (least, sim.one_of([3.0, 2.0, 1.0, 0.0]))
  rows = if Sim.below(3) == 0 { samples.any_restrictions(farm) } else { [] }
  trace((farm, rows))
  check_no_gain_is_left(farm, rows)
}

test "a least angle of 0 or 1 changes nothing" with scenarios {
  with_tool(pair(), () => {
    write_file("farm.json", json.encode(pair()).replace(`"min_angle_deg":0,`, ""))
    expect not (read_file("farm.json") else "").contains("min_angle_deg")
    (without, table) = (run_command(command), read_file("table.csv"))
    expect saved_table().any(line => line.angles[0] == 1)
    write_file("farm.json", json.encode(Farm { ..pair(), min_angle_deg: each(0, 1) }))
    expect without.exit_code == 0 and run_command(command) == without
    expect read_file("table.csv") == table
  })
}

// Returns the text of a pair's farm, which may be one that's refused.
fn pair_text(least: Int, step: Int) -> Text {
  json.encode(pair())
    .replace(`"min_angle_deg":0`, `"min_angle_deg":` + "{least}")
    .replace(`"max_step_deg":5`, `"max_step_deg":` + "{step}")
}

const least_above_step = "farm.json: min_angle_deg can't be more than max_step_deg"

test "a least angle that's more than the step is refused, and the last table is kept"
    with scenarios {
  (least, step) = each((6, 5), (25, 5), (2, 1))
  with_tool(pair(), () => {
    write_file("farm.json", pair_text(least, step))
    expect run_command(command) == refusal(1, least_above_step)
    expect read_file("table.csv") == "last"
  })
}

test "any least angle and step either steer a pair, or leave the last table alone" (size: u8)
    with scenarios {
  set_time_limit(120s)
  least = Int(size) % 26
  step = max(sim.one_of([least, least - 1, least + 1, 1 + Sim.below(30), Int.max_value()]), 1)
  trace((least, step))
  with_tool(pair(), () => {
    write_file("farm.json", pair_text(least, step))
    outcome = run_command(command)
    if outcome.exit_code == 0 {
      expect saved_table().any(line => line.gain_kw > 0.0)
    } else {
      expect least > step and outcome == refusal(1, least_above_step)
      expect read_file("table.csv") == "last"
    }
  })
}

test "a wrong least angle is refused with its file and field" with scenarios {
  with_tool(pair(), () => {
    write_file("farm.json", json.encode(pair()).replace(`"min_angle_deg":0`, `"min_angle_deg":46`))
    expect run_command(command) == refusal(1, `farm.json: "min_angle_deg": must be 0 to 45`)
    expect read_file("table.csv") == "last"
  })
}

test "the yearly figures are what the saved angles earn in the recorded wind" with scenarios {
  farm = pair()
  with_tool(farm, () => {
    printed = printed_mwh(run_command(command).stdout)
    lone = Farm { ..farm, turbines: [farm.turbines[0]] }
    var unwaked = 0.0, facing = 0.0, steered = 0.0
    for (direction, speed, hours) in [(265, 8, 4380.0), (86, 11, 2190.0)] {
      angles = saved_table()[direction * 22 + speed - 4].angles
      unwaked += hours * 2.0 * plain.expected_kw(lone, 0, speed, [0])
      facing += hours * plain.expected_kw(farm, direction, speed, [0, 0])
      steered += hours * plain.expected_kw(farm, direction, speed, angles)
    }

    expect steered > 1.01 * facing and printed.size == 4
    for i, kwh in [unwaked, facing, steered, steered - facing] {
      expect (printed[i] - kwh / 1000.0).abs() <= 0.1
    }
  })
}

test "the table names its turbines, and a year of calm has no percentage" with scenarios {
  var farm = pair()
  farm.turbines[1].name = "Sørøst, 2"
  with_tool(farm, () => {
    write_file("wind.csv", "direction_deg,speed_ms\n0,0\n")
    expect run_command(command).stdout.ends_with("\nGain                      0.0 MWh a year\n")
    header = "direction_deg,speed_ms,facing_kw,gain_kw,T1,\"Sørøst, 2\"\n"
    expect read_file("table.csv") is some(table) and table.starts_with(header)
  })
}

test "a record that needs the full parser gives the same year" with scenarios {
  with_tool(pair(), () => {
    usual = run_command(command)
    write_file("wind.csv", readings.replace("10.6", `"1.06e1"`))
    expect usual.exit_code == 0 and run_command(command) == usual
  })
}

fn refusal(exit_code: u8, message: Str) -> CommandResult {
  CommandResult { exit_code, stderr: "wakesteer: {message}\n" }
}

test "bad input is refused with its place, and the last table is kept" with scenarios {
  with_tool(pair(), () => {
    expect run_command("x wind.csv -o table.csv") == refusal(2, `"x": no such file or folder`)
    expect run_command("farm.json x -o table.csv") == refusal(2, `"x": no such file or folder`)
    write_file("wind.csv", "direction_deg,speed_ms\n400,8\n")
    expect run_command(command)
      == refusal(1, "wind.csv: direction_deg: must be 0 to 360, on line 2")
    write_file("farm.json", json.encode(pair()).replace(`"T2"`, `"T1"`))
    expect run_command(command) == refusal(1, "farm.json: two turbines are named T1")
    expect read_file("table.csv") == "last"
  })
}

test "a letter that isn't UTF-8 is refused with its line" with scenarios {
  with_tool(pair(), () => {
    write_file("wind.csv", concat(["direction_deg,speed_ms,note\n1,8,øst\n1,8,s", [0xf8], "r\n"]))
    expect run_command(command) == refusal(1, "wind.csv: it isn't UTF-8 text, on line 3")
    write_file("farm.json", concat(["\{\n\"S", [0xf8], "r\": 1}"]))
    expect run_command(command) == refusal(1, "farm.json: it isn't UTF-8 text, on line 2")
    expect read_file("table.csv") == "last"
  })
}

test "the table can't replace an input, or go where there's no folder" with scenarios {
  with_tool(pair(), () => {
    for out in ["farm.json", "./wind.csv"] {
      expect run_command("farm.json wind.csv -o {out}") == refusal(2, "--out is one of the inputs")
    }

    expect read_file("wind.csv") == readings
    expect run_command("farm.json wind.csv -o no/table.csv")
      == refusal(3, `"no/table.csv": no such file or folder`)
  })
}

test "bad restrictions are refused, and cost neither their file nor the last table" with scenarios {
  with_tool(pair(), () => {
    expect run_command(restricted) == refusal(2, `"rows.csv": no such file or folder`)
    write_file("rows.csv", "{columns}T1,,,10,,-5..15\nT2,,,,,5..15\n")
    range = "whole degrees from -45 to 45 that include 0, such as -5..15"
    expect run_command(restricted)
      == refusal(1, "rows.csv: allow: must be stop, or {range}, on line 3")
    write_file("rows.csv", concat([columns, "S", [0xf8], "r,,,,,stop\n"]))
    expect run_command(restricted) == refusal(1, "rows.csv: it isn't UTF-8 text, on line 2")
    write_file("rows.csv", columns)
    expect run_command("farm.json wind.csv --restrictions rows.csv -o ./rows.csv")
      == refusal(2, "--out is one of the inputs")
    twice = run_command("{restricted} --restrictions rows.csv")
    expect twice.exit_code == 2 and twice.stderr.contains("--restrictions was given twice")
    expect read_file("rows.csv") == columns and read_file("table.csv") == "last"
  })
}

test "whatever fails, the table is the old one or the new one" with scenarios {
  set_time_limit(120s)
  curve: List<CurvePoint> = [point(30, 0.0, 0.0), point(40, 100.0, 0.8)]
  with_tool(Farm { ..pair(), curve }, () => check_all_or_nothing(command))
}
