// Curves that fall: storms, wobbles, and zeros at the end.
import sim
import server/scenarios { run_command, write_file }
import ../farm { Farm }
import ../farms { free_row, rising, row_with }
import ../plain { point }
import ../samples
import ./tool {
  check_year, command, example_record, expect_year, printed_mwh, saved_table, with_tool,
}

// Storms

test "no rotor is turned to get around storm control" with scenarios {
  set_time_limit(120s)
  var farm = Farm { ..plain.example_farm(), max_step_deg: 1 }
  farm.curve.retain(known => known.ms() < 22.0)
  farm.curve.extend([point(220, 8000.0, 0.07), point(280, 3000.0, 0.03)])
  with_tool(farm, () => {
    write_file("wind.csv", example_record)
    expect run_command(command).exit_code == 0
    for line in saved_table() { expect line.speed <= 22 or line.is_facing() }
  })
}

test "readings under storm control count toward the year, with no gain" with scenarios {
  points = rising() + [point(220, 8000.0, 0.07), point(280, 3000.0, 0.03)]
  stormy = row_with([0.0, 1000.0], points)
  (farm, record, mwh) = each(
    (Farm { ..stormy, max_step_deg: 1 }, "281,28\n100,25\n", [74_787.0, 75_115.5, 75_115.5, 0.0]),
    (Farm { ..stormy, max_step_deg: 2 }, "275,23\n", [125_843.8, 127_097.1, 127_097.1, 0.0]),
    (free_row([0.0, 1000.0], points), "267,8\n267,27\n", [60_911.2, 58_075.7, 59_098.9, 1023.2]),
  )

  expect_year(farm, record, mwh)
}

test "a dip in a light wind has no gain, and the speeds after it do" with scenarios {
  farm = free_row(
    [0.0, 1000.0],
    [
      point(50, 900.0, 0.83),
      point(60, 600.0, 0.82),
      point(70, 2080.0, 0.81),
      point(100, 5980.0, 0.73),
      point(130, 8000.0, 0.34),
    ],
  )

  expect_year(farm, "267,6\n267,10\n", [57_640.8, 51_630.9, 53_348.1, 1717.2])
}

// Wobbles

test "a wake is still steered at a speed that wobbles, but not at a storm speed" with scenarios {
  (level_kw, mwh) = each(
    (7960.0, [139_459.2, 136_749.4, 139_821.9, 3072.5]),
    (7900.0, [138_408.0, 136_223.8, 136_223.8, 0.0]),
  )

  points = [point(100, 8000.0, 0.8), point(110, level_kw, 0.75), point(140, level_kw, 0.4)]
  expect_year(free_row([0.0, 1000.0], points), "266,11\n", mwh)
}

test "a curve that sags by under 1% turns no rotor in a gale" with scenarios {
  set_time_limit(120s)
  var farm = Farm { ..plain.example_farm(), max_step_deg: 2 }
  farm.curve[farm.curve.size - 1].power_kw = 7925.0
  with_tool(farm, () => {
    write_file("wind.csv", example_record)
    expect run_command(command).exit_code == 0
    expect saved_table().count(line => line.speed >= 20 and not line.is_facing()) == 0
  })
}

test "a wobble earns no gain, and the year still goes by the curve that was given" with scenarios {
  sag = rising() + [point(200, 8000.0, 0.09), point(250, 7930.0, 0.05)]
  wobble = rising() + [
    point(220, 8000.0, 0.07),
    point(230, 7980.0, 0.06),
    point(240, 8000.0, 0.055),
    point(250, 7980.0, 0.05),
  ]

  sagging = Farm { ..row_with([0.0, 1010.0], sag), max_step_deg: 2 }
  (farm, record, mwh) = each(
    (sagging, "285,25\n", [138_938.8, 138_940.3, 138_940.3, 0.0]),
    (row_with([0.0, 1005.0], wobble), "280,25\n250,23\n", [139_816.7, 139_822.0, 139_822.0, 0.0]),
    (free_row([0.0, 1070.0], wobble), "267,8\n267,25\n", [97_236.0, 94_041.5, 95_025.6, 984.1]),
  )

  expect_year(farm, record, mwh)
}

// Zeros at the end

test "zeros after the cut-out turn no rotor in a storm, or on the way up to it" with scenarios {
  set_time_limit(120s)
  var farm = Farm { ..plain.example_farm(), max_step_deg: 1 }
  farm.curve.extend([point(251, 0.0, 0.0), point(300, 0.0, 0.0)])
  with_tool(farm, () => {
    write_file("wind.csv", example_record)
    expect run_command(command).exit_code == 0
    lines = saved_table()
    expect lines.size == 360 * 27
    for line in lines { expect line.speed < 22 or line.is_facing() }
  })
}

test "zeros after the cut-out leave the example's year as it is" with scenarios {
  set_time_limit(120s)
  var farm = plain.example_farm()
  farm.curve.extend([point(251, 0.0, 0.0), point(500, 0.0, 0.0)])
  with_tool(farm, () => {
    write_file("wind.csv", example_record)
    expect printed_mwh(run_command(command).stdout) == [458_306.0, 442_638.2, 444_625.3, 1987.1]
    expect saved_table().size == 360 * 47
  })
}

test "a year of wind that stops the turbines has no gain" with scenarios {
  points = rising() + [point(250, 8000.0, 0.05), point(251, 0.0, 0.0), point(300, 0.0, 0.0)]
  expect_year(Farm { ..row_with([0.0, 1000.0], points), max_step_deg: 1 }, "286,26\n", [
    0.0, 0.0, 0.0, 0.0,
  ])
}

test "a reading at or above where the curve's zeros begin earns nothing" with scenarios {
  points = rising() + [point(250, 8000.0, 0.05), point(251, 0.0, 0.0), point(500, 0.0, 0.0)]
  farm = free_row([0.0], points)
  (direction_error_deg, record, mwh) = each(
    (0.0, "0,25.4\n", 0.0),
    (0.0, "0,25\n0,25.05\n0,25.1\n0,25.4\n", 35_040.0),
    (15.0, "0,26\n0,9\n", 18_654.8),
  )

  expect_year(Farm { ..farm, direction_error_deg }, record, [mwh, mwh, mwh, 0.0])
}

// The readings are at and around each point of the curve, so they meet any zeros before the last.
test "a wind in which any farm has stopped for good earns nothing" (size: u8) with scenarios {
  set_time_limit(120s)
  var farm = samples.any_farm(1 + size % 2)
  for _ in 0..1 + Sim.below(4) {
    tenths = farm.curve[farm.curve.size - 1].speed_ms.units + sim.one_of([1, 4, 5, 10, 33])
    farm.curve.push(point(tenths, sim.one_of([0.0, 0.0, 0.0, 5000.0]), sim.one_of([0.0, 0.3])))
  }

  var record = "direction_deg,speed_ms\n"
  for known in farm.curve {
    for off in [-1, 0, 1, 30] {
      speed_ms = F64(max(10 * known.speed_ms.units + off, 0)) / 100.0
      record.add("{samples.any_direction()},{speed_ms.to_fixed(2)}\n")
    }
  }

  trace((farm, record))
  with_tool(farm, () => {
    write_file("wind.csv", record)
    outcome = run_command(command)
    expect outcome.exit_code == 0 and saved_table().size == 360 * farm.speed_count()
    check_year(farm, record, outcome.stdout)
  })
}
