// The table and the year that a run gives. scenes/ has the runs with falling curves, restrictions,
// a least angle or bad input.
import server/scenarios { read_file, run_command, write_file }
import ./farms { pair }
import ./plain
import ./samples
import ./scenes/tool {
  any_record, check_saved_table, check_year, command, example_record, printed_mwh, readings,
  saved_table, with_tool,
}

test "the example's table keeps the rules, and earns what's printed" with scenarios {
  set_time_limit(120s)
  farm = Farm { ..plain.example_farm(), direction_error_deg: 0.6 }
  with_tool(farm, () => {
    write_file("wind.csv", example_record)
    outcome = run_command(command)
    expect outcome.exit_code == 0
    check_saved_table(farm, 0.1)
    check_year(farm, example_record, outcome.stdout)
    expect saved_table().any(line => line.angles[5] == 15)
  })
}

test "any farm's table keeps the rules, and earns what's printed" (size: u8) with scenarios {
  set_time_limit(120s)
  farm = samples.any_farm(1 + size % 3)
  record = any_record(farm)
  trace((farm, record))
  with_tool(farm, () => {
    write_file("wind.csv", record)
    outcome = run_command(command)
    expect outcome.exit_code == 0
    check_year(farm, record, outcome.stdout)

    // The table's two powers are each rounded to a hundredth of a kW.
    check_saved_table(farm, 1e-3 * farm.peak_kw() * F64(farm.turbines.size) + 0.01)
  })
}

// At 271 degrees and 4 m/s, this once saved a gain of 3,161 kW for angles that lose 2,184.
test "a touchy row's table keeps the rules" with scenarios {
  set_time_limit(120s)
  farm = samples.touchy_row()
  with_tool(farm, () => {
    expect run_command(command).exit_code == 0
    check_saved_table(farm, 1e-3 * farm.peak_kw())
  })
}

test "the yearly figures are what the saved angles earn in the recorded wind" with scenarios {
  farm = pair()
  with_tool(farm, () => {
    printed = printed_mwh(run_command(command).stdout)
    lone = Farm { ..farm, turbines: [farm.turbines[0]] }
    var unwaked = 0.0, facing = 0.0, steered = 0.0
    for (direction, speed, hours) in [(265, 8, 4380.0), (86, 11, 2190.0)] {
      angles = saved_table()[direction * 22 + speed - 4].angles
      unwaked += hours * 2.0 * plain.expected_kw(lone, 0, speed, [0])
      facing += hours * plain.expected_kw(farm, direction, speed, [0, 0])
      steered += hours * plain.expected_kw(farm, direction, speed, angles)
    }

    expect steered > 1.01 * facing and printed.size == 4
    for i, kwh in [unwaked, facing, steered, steered - facing] {
      expect (printed[i] - kwh / 1000.0).abs() <= 0.1
    }
  })
}

test "the table names its turbines, and a year of calm has no percentage" with scenarios {
  var farm = pair()
  farm.turbines[1].name = "Sørøst, 2"
  with_tool(farm, () => {
    write_file("wind.csv", "direction_deg,speed_ms\n0,0\n")
    expect run_command(command).stdout.ends_with("\nGain                      0.0 MWh a year\n")
    header = "direction_deg,speed_ms,facing_kw,gain_kw,T1,\"Sørøst, 2\"\n"
    expect read_file("table.csv") is some(table) and table.starts_with(header)
  })
}

test "a record that needs the full parser gives the same year" with scenarios {
  with_tool(pair(), () => {
    usual = run_command(command)
    write_file("wind.csv", readings.replace("10.6", `"1.06e1"`))
    expect usual.exit_code == 0 and run_command(command) == usual
  })
}
