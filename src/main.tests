// The table and the year that a run gives. scenes/ has the runs with falling curves, restrictions,
// a least angle or bad input.
import server/scenarios { read_file, run_command, write_file }
import ./farms { free_row, level, pair, rising }
import ./plain { point }
import ./samples
import ./scenes/tool {
  any_record, check_saved_table, check_year, command, example_record, expect_year, printed_mwh,
  readings, saved_table, with_tool,
}

test "the example's table keeps the rules, and earns what's printed" with scenarios {
  set_time_limit(120s)
  farm = Farm { ..plain.example_farm(), direction_error_deg: 0.6 }
  with_tool(farm, () => {
    write_file("wind.csv", example_record)
    outcome = run_command(command)
    expect outcome.exit_code == 0
    check_saved_table(farm, 0.1)
    check_year(farm, example_record, outcome.stdout)
    expect saved_table().any(line => line.angles[5] == 15)
  })
}

test "any farm's table keeps the rules, and earns what's printed" (size: u8) with scenarios {
  set_time_limit(120s)
  farm = samples.any_farm(1 + size % 3)
  record = any_record(farm)
  trace((farm, record))
  with_tool(farm, () => {
    write_file("wind.csv", record)
    outcome = run_command(command)
    expect outcome.exit_code == 0
    check_year(farm, record, outcome.stdout)

    // The table's two powers are each rounded to a hundredth of a kW.
    check_saved_table(farm, 1e-3 * farm.peak_kw() * F64(farm.turbines.size) + 0.01)
  })
}

// At 271 degrees and 4 m/s, this once saved a gain of 3,161 kW for angles that lose 2,184.
test "a touchy row's table keeps the rules" with scenarios {
  set_time_limit(120s)
  farm = samples.touchy_row()
  with_tool(farm, () => {
    expect run_command(command).exit_code == 0
    check_saved_table(farm, 1e-3 * farm.peak_kw())
  })
}

test "the yearly figures are what the saved angles earn in the recorded wind" with scenarios {
  farm = pair()
  with_tool(farm, () => {
    printed = printed_mwh(run_command(command).stdout)
    lone = Farm { ..farm, turbines: [farm.turbines[0]] }
    var unwaked = 0.0, facing = 0.0, steered = 0.0
    for (direction, speed, hours) in [(265, 8, 4380.0), (86, 11, 2190.0)] {
      angles = saved_table()[direction * 22 + speed - 4].angles
      unwaked += hours * 2.0 * plain.expected_kw(lone, 0, speed, [0])
      facing += hours * plain.expected_kw(farm, direction, speed, [0, 0])
      steered += hours * plain.expected_kw(farm, direction, speed, angles)
    }

    expect steered > 1.01 * facing and printed.size == 4
    for i, kwh in [unwaked, facing, steered, steered - facing] {
      expect (printed[i] - kwh / 1000.0).abs() <= 0.1
    }
  })
}

test "the table names its turbines, and a year of calm has no percentage" with scenarios {
  var farm = pair()
  farm.turbines[1].name = "Sørøst, 2"
  with_tool(farm, () => {
    write_file("wind.csv", "direction_deg,speed_ms\n0,0\n")
    expect run_command(command).stdout.ends_with("\nGain                      0.0 MWh a year\n")
    header = "direction_deg,speed_ms,facing_kw,gain_kw,T1,\"Sørøst, 2\"\n"
    expect read_file("table.csv") is some(table) and table.starts_with(header)
  })
}

test "a record that needs the full parser gives the same year" with scenarios {
  with_tool(pair(), () => {
    usual = run_command(command)
    write_file("wind.csv", readings.replace("10.6", `"1.06e1"`))
    expect usual.exit_code == 0 and run_command(command) == usual
  })
}

test "a wake can be felt at the hub alone" with scenarios {
  var farm = free_row([0.0, 1006.0], level())
  farm.wake.rotor_average = false
  expect_year(farm, "267,8\n274,10\n", [79_190.4, 67_888.1, 71_825.1, 3937.0])
}

test "a record may have other columns, quotes, calms and winds around north" with scenarios {
  var farm = Farm { ..free_row([0.0, 60.0], level()), direction_error_deg: 2.0 }
  farm.turbines[1].north_m = -1020.0
  record = "time,speed_ms,direction_deg\r\n\"1 Jan, 00:00\",7.5,359.5\r\n00:10,8.4,360\r\n"
    + "00:20,9,358.5\r\n00:30,3.49,0\r\n00:40,25.01,0\r\n"
  with_tool(farm, () => {
    write_file("wind.csv", record)
    outcome = run_command(command)
    expect outcome.exit_code == 0
      and outcome.stdout.lines() == [
        "Without wakes        37,671.6 MWh a year",
        "Facing the wind      32,738.0 MWh a year",
        "With the table       33,595.0 MWh a year",
        "Gain                    857.0 MWh a year (2.62%)",
      ]
  })
}

test "the last entry earns up to a cut-out that isn't a whole m/s" with scenarios {
  farm = free_row([0.0], rising() + [point(258, 8000.0, 0.05)])
  expect_year(farm, "0,25.7\n0,25.8\n0,25.9\n0,3.5\n", [35_740.8, 35_740.8, 35_740.8, 0.0])
}
