// Farms with a least angle. Those that are refused for it are in refusals.tests.
import json
import sim
import server/scenarios { read_file, run_command, write_file }
import ../farm { Angle, Farm }
import ../farms { even_row, free_row, level, pair }
import ../limits { Restriction }
import ../plain { point }
import ../samples
import ./tool {
  check_with_any_restrictions, columns, command, example_record, expect_year, restricted, row_text,
  saved_table, with_tool,
}

test "with any least angle, the table keeps the rules and earns what's printed" (size: u8)
    with scenarios {
  set_time_limit(120s)
  check_with_any_restrictions(samples.with_any_least(samples.any_farm(1 + size % 3)))
}

test "a least angle of 0 or 1 changes nothing" with scenarios {
  with_tool(pair(), () => {
    write_file("farm.json", json.encode(pair()).replace(`"min_angle_deg":0,`, ""))
    expect not (read_file("farm.json") else "").contains("min_angle_deg")
    (without, table) = (run_command(command), read_file("table.csv"))
    expect saved_table().any(line => line.angles[0] == 1)
    write_file("farm.json", json.encode(Farm { ..pair(), min_angle_deg: each(0, 1) }))
    expect without.exit_code == 0 and run_command(command) == without
    expect read_file("table.csv") == table
  })
}

test "where the best angle is too small, the least angle or 0 is used" with scenarios {
  least_10 = Farm { ..free_row([0.0, 1169.0], level()), min_angle_deg: 10 }
  least_1 = Farm { ..free_row([0.0, 1206.0], level()), min_angle_deg: 1 }
  unsure = Farm { ..free_row([0.0, 1182.0], level()), min_angle_deg: 8, direction_error_deg: 3.0 }
  (farm, record, mwh) = each(
    (least_10, "279,8\n261,9\n", [66_926.4, 64_699.4, 65_243.3, 543.9]),
    (least_10, "275,8\n282,8\n", [54_662.4, 52_282.6, 53_067.1, 784.5]),
    (unsure, "282,8\n286,8\n", [54_579.5, 54_038.7, 54_092.4, 53.7]),
    (least_1, "282,8\n", [54_662.4, 54_294.7, 54_361.7, 67.0]),
  )

  expect_year(farm, record, mwh)
}

test "a turbine turns if its limit is the least angle, and not if it's less" with scenarios {
  (east_m, limit, record, mwh) = each(
    (1174.0, 12, "273,8\n279,8\n", [54_662.4, 50_995.0, 51_980.0, 985.0]),
    (1171.0, 11, "273,8\n", [54_662.4, 48_748.6, 48_748.6, 0.0]),
  )

  var farm = Farm { ..free_row([0.0, east_m], level()), min_angle_deg: 12 }
  farm.turbines[0].limit_deg = limit
  expect_year(farm, record, mwh)
}

test "if the better side has only angles that are too small, the other is used" with scenarios {
  farm = Farm { ..free_row([0.0, 892.0], level()), min_angle_deg: 5 }
  expect_year(farm, "271,8\n", [54_662.4, 46_369.9, 46_567.9, 198.0], rows: "T1,,,,,-4..25\n")
}

test "with a least angle, the speed beside a storm speed is still steered" with scenarios {
  points = [point(80, 3120.0, 0.8), point(100, 5980.0, 0.73), point(110, 5800.0, 0.62)]
  farm = Farm { ..free_row([0.0, 901.0], points), max_step_deg: 7, min_angle_deg: 4 }
  expect_year(farm, "265,10\n265,11\n", [103_192.8, 97_046.4, 98_384.7, 1338.3])
}

test "an entry takes the room that's left when its neighbor falls back" with scenarios {
  with_tool(Farm { ..even_row(4, 1400.0), min_angle_deg: 5 }, () => {
    write_file("wind.csv", example_record)
    expect run_command(command).exit_code == 0
    for direction in [269, 271] { expect saved_table()[22 * direction + 4].gain_kw >= 78.31 }
  })

  var farm = Farm { ..even_row(4, 1399.0), min_angle_deg: 5 }
  for edit turbine in farm.turbines { turbine.limit_deg = 5 }
  expect_year(farm, "271,8\n", [109_078.4, 86_572.2, 87_259.0, 686.8])
}

// Checks the winds from the west. An entry that's within 8 kW of what its turbines would make
// alone, square to the wind, has no more than that to gain.
fn check_no_gain_is_left(farm: Farm, rows: [Restriction] = []) {
  with_tool(farm, () => {
    write_file("wind.csv", example_record)
    write_file("rows.csv", columns + rows.map(row => row_text(farm, row)).join(""))
    expect run_command(restricted).exit_code == 0
    (lines, allowed) = (saved_table(), plain.limits(farm, rows))
    entries = lines.map(line => line.angles.map(angle => Angle(angle)))
    angles = List.filled_by(360, d => copy entries[22 * d..][..22])
    lone_kw = List.filled_by(26, speed => plain.leveled_kw(farm, F64(speed)))
    for line in lines {
      unwaked_kw = F64(line.angles.size) * lone_kw[line.speed]
      if line.direction < 180 or line.facing_kw + line.gain_kw + 8.0 >= unwaked_kw { continue }
      expect plain.gain_left_kw(farm, allowed, angles, line.direction, line.speed - 4) <= 8.0
    }
  })
}

test "with a least angle, no change of one angle adds 8 kW to an entry of a row" with scenarios {
  set_time_limit(120s)
  (count, spacing_m, min_angle_deg, max_step_deg, direction_error_deg) = each(
    (4, 1400.0, 5, 5, 3.0),
    (2, 1000.0, 3, 5, 3.0),
    (4, 1400.0, 2, 2, 3.0),
    (4, 334.0, 8, 8, 1.0),
    (4, 170.0, 8, 90, 2.0),
  )

  row = even_row(count, spacing_m)
  check_no_gain_is_left(Farm { ..row, min_angle_deg, max_step_deg, direction_error_deg })
}

test "with any least angle, no change of one angle adds 8 kW to an entry of any row" (size: u8)
    with scenarios {
  set_time_limit(120s)
  spacing_m = F64(sim.one_of([1400, 1000, 170, 170 + Sim.below(2000)]))
  var farm = even_row(4 - size % 3, spacing_m)
  least = sim.one_of([5, 2, 3, 8, 2 + Sim.below(24)])
  farm.max_step_deg = sim.one_of([least, least + 1, 2 * least - 1, 2 * least, 90])
  (farm.min_angle_deg, farm.direction_error_deg) = (least, sim.one_of([3.0, 2.0, 1.0, 0.0]))
  rows = if Sim.below(3) == 0 { samples.any_restrictions(farm) } else { [] }
  trace((farm, rows))
  check_no_gain_is_left(farm, rows)
}
