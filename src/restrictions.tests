import ./plain

const header = "turbine,from_deg,to_deg,from_ms,to_ms,allow\n"

fn read(source: Str) -> List<Restriction> { parse(source, plain.example_farm()) }

fn complaint(source: Str) -> Text {
  _ = read(source) catch e { return "{e}" }
  "accepted"
}

test "a blank is all the turbines, or its column's extreme" {
  expect read("{header},,,10.4,,-5..15\nB2,350,20,,,0..25\nA4,,280.5,12,12,stop\n") == [
    Restriction {
      turbine: none,
      range: WindRange { from_deg: 0.0, to_deg: 360.0, from_ms: 10.4, to_ms: 100.0 },
      allowed: Allowed { low: -5, high: 15 },
    },
    Restriction {
      turbine: 5,
      range: WindRange { from_deg: 350.0, to_deg: 20.0, from_ms: 0.0, to_ms: 100.0 },
      allowed: Allowed { low: 0, high: 25 },
    },
    Restriction {
      turbine: 3,
      range: WindRange { from_deg: 0.0, to_deg: 280.5, from_ms: 12.0, to_ms: 12.0 },
      allowed: stop,
    },
  ]
}

test "columns are found by name, others are ignored, and cells are trimmed" {
  source = "\u{feff}allow, why, to_ms, from_ms, to_deg, from_deg, turbine\r\n\r\n"
    + " -45..45 ,\"a, b\", 4, 3, 2, , A2 \r\n"
  expect read(source) == read("{header}A2,,2,3,4,-45..45") and read(header) == []
}

test "a name with a space at its end is told from the one without" {
  var farm = plain.farm_at([(0.0, 0.0), (900.0, 0.0)])
  farm.turbines[1].name = "T1 "
  rows = parse("{header}T1 ,,,,,stop\nT1,,,,,stop\n T1,,,,,stop\n", farm)
  expect rows.map(row => row.turbine) == [1, 0, 0]
}

test "a missing column is refused with its line, even if there are no rows" {
  source = header.replace("to_ms", "to_mps") + each("", ",,,,,stop\n")
  expect complaint(source) == "to_ms: the column is missing, on line 1"
  expect complaint("\n\n{source}") == "to_ms: the column is missing, on line 3"
  expect complaint("") == "turbine: the column is missing, on line 1"
}

test "a mistake in a row is refused with its column and line" {
  (row, message) = each(
    ("a1,,,,,stop", "turbine: the farm has none named a1"),
    (",-1,,,,stop", "from_deg: must be 0 to 360"),
    (",,360.1,,,stop", "to_deg: must be 0 to 360"),
    (",,,100.1,,stop", "from_ms: must be 0 to 100"),
    (",,,,-0.1,stop", "to_ms: must be 0 to 100"),
    (",,,10.2,10.1,stop", "from_ms: can't be above to_ms"),
  )

  expect complaint("{header},,,,,0..0\n\n{row}\n") == "{message}, on line 4"
}

test "so is a malformed number, or a row of the wrong length" {
  row = each(
    ",north,,,,stop",
    ",,NaN,,,stop",
    ",,,1..2,,stop",
    ",,,,inf,stop",
    ",,,,stop",
    ",,,,,stop,",
  )
  expect complaint("{header}{row}\n").contains("line 2")
}

test "any other allow is refused" {
  allow = each(
    "",
    "Stop",
    "0",
    "5..15",
    "-15..-5",
    "15..-5",
    "-46..0",
    "0..46",
    "-5..",
    "..5",
    "-5.0..5",
    "-5...5",
    "0..5..9",
    "-5 .. 5",
    "0..256",
  )
  expect complaint("{header},,,,,{allow}\n")
    == "allow: must be stop, or whole degrees from -45 to 45 that include 0, such as -5..15, on line 2"
}
