// Runs with a file of restrictions.
import server/scenarios { read_file, run_command, write_file }
import ../farm { Farm }
import ../farms { free_row, level, pair, rising }
import ../plain { point }
import ../samples
import ./tool {
  check_with_any_restrictions, check_year, columns, command, example_record, expect_year,
  printed_mwh, restricted, with_tool,
}

const example_restrictions: Str = embed "../../examples/restrictions.csv"

test "the example with its restrictions earns what the README says" with scenarios {
  set_time_limit(120s)
  farm = plain.example_farm()
  with_tool(farm, () => {
    write_file("wind.csv", example_record)
    write_file("rows.csv", example_restrictions)
    summary = run_command(restricted).stdout
    expect printed_mwh(summary) == [457_493.1, 441_850.6, 443_726.4, 1875.8]
    check_year(farm, example_record, summary)
  })
}

test "with any restrictions, the table obeys them, keeps the rules and earns what's printed" (
  size: u8,
) with scenarios {
  set_time_limit(120s)
  check_with_any_restrictions(samples.any_farm(1 + size % 3))
}

test "restrictions that narrow nothing change nothing" with scenarios {
  with_tool(pair(), () => {
    (free, table) = (run_command(command), read_file("table.csv"))
    write_file("rows.csv", columns + each("", "T1,,,,,-25..45\n,,,25.1,,stop\n"))
    expect free.exit_code == 0 and run_command(restricted) == free
    expect read_file("table.csv") == table
  })
}

test "if the better side is forbidden, the other is used" with scenarios {
  mwh = [54_662.4, 47_219.1, 47_963.7, 744.6]
  expect_year(free_row([0.0, 1055.0], level()), "271,8\n269,8\n", mwh, rows: "T1,,,,,0..25\n")
}

test "every row holds at the speeds that it reaches" with scenarios {
  record = "268,7\n268,9.4\n268,9.5\n268,11\n272,11\n"
  rows = "T1,,,,,-45..45\n,,,10.4,,-2..8\nT1,,,11,11,-6..4\n"
  mwh = [96_360.0, 83_202.4, 84_400.9, 1198.5]
  expect_year(free_row([0.0, 1010.0], level()), record, mwh, rows)
}

test "the speed beside a restricted one is steered by a step" with scenarios {
  farm = Farm { ..free_row([0.0, 1010.0], level()), max_step_deg: 4 }
  expect_year(farm, "267,8\n267,9\n", [66_926.4, 57_004.3, 57_336.3, 332.0], rows: ",,,9,,0..0\n")
}

test "the others are steered for the farm without its stopped turbines" with scenarios {
  (farm, record) = (free_row([0.0, 810.0, 1520.0], level()), "269,8\n269,9\n269,10\n")
  rows = "T2,260,280,9,,stop\nT2,,,,,-5..5\nT3,,,10,,stop\n"
  expect_year(farm, record, [71_014.4, 60_477.3, 61_940.9, 1463.6], rows)
}

test "a stop goes by the entry, under direction error and in a storm" with scenarios {
  var farm =
    free_row([0.0, 1000.0], rising() + [point(200, 8000.0, 0.09), point(250, 4000.0, 0.03)])
  (farm.direction_error_deg, farm.turbines[0].limit_deg) = (3.0, 0)
  mwh = [41_353.1, 39_202.7, 39_202.7, 0.0]
  expect_year(farm, "270,8\n271,8\n270,24\n", mwh, rows: "T1,270,270,,,stop\n")
}

test "a row stops just the entries that its readings call for" with scenarios {
  farm = Farm { ..free_row([0.0], level()), curve: [point(70, 0.0, 0.0), point(97, 2700.0, 0.8)] }
  var expected = "direction_deg,speed_ms,facing_kw,gain_kw,T1\n"
  for d in 0..360 {
    expected.add(if d == 91 { "91,8,0.00,0.00,stop\n" } else { "{d},8,1000.00,0.00,0\n" })
    expected.add(
      if d is 359 | 0 | 1 | 180 { "{d},9,0.00,0.00,stop\n" } else { "{d},9,2000.00,0.00,0\n" }
    )
  }

  with_tool(farm, () => {
    write_file(
      "rows.csv",
      "{columns}T1,358.5,1.4,8.6,,stop\nT1,90.5,90.5,,8.49,stop\n"
        + "T1,180,180,9.6,,stop\nT1,200,200,9.8,,stop\n",
    )
    expect run_command(restricted).exit_code == 0 and read_file("table.csv") == expected
  })
}

// No reading from 25.2 m/s up earns anything, but up to 25.5 it calls for the entry at 25.
test "a row that begins in the curve's zeros still stops its nearest entry" with scenarios {
  farm = free_row([0.0], level() + [point(251, 0.0, 0.0), point(300, 0.0, 0.0)])
  expect_year(farm, "0,24\n0,25\n", [35_040.0, 35_040.0, 35_040.0, 0.0], rows: "T1,,,25.2,,stop\n")
}
