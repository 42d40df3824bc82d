const example: Str = embed "../examples/farm.json"

fn read(rows: Str) -> Wind {
  Wind.parse("direction_deg,speed_ms\n{rows}", Farm.parse(example))
}

fn complaint(record: Str) -> Text {
  _ = Wind.parse(record, Farm.parse(example)) catch e { return "{e}" }
  "accepted"
}

test "a reading counts toward the nearest entry, and north is both 0 and 360" {
  wind = read("359.5,8.4\n360,7.5\n0.4, 8\n270.5,4\n")
  expect wind.share(0, 4) == 0.75 and wind.share(271, 0) == 0.25
  expect wind.speed_share(4) == 0.75 and wind.speed_share(1) == 0.0
}

test "a reading that's a last bit short of halfway goes down" {
  wind = read("0.49999999999999994,7.499999999999999\n359.49999999999994,24.499999999999996\n")
  expect wind.share(0, 3) == 0.5 and wind.share(359, 20) == 0.5
}

test "calms and winds above the cut-out take up time, but call for no entry" {
  wind = read("90,0\n90,3.49\n90,25.01\n90,25\n")
  expect wind.readings == 4 and wind.counts.sum(row => row.sum()) == 1
  expect wind.share(90, 21) == 0.25
}

test "a wind just under a fractional cut-out uses the last entry" {
  farm = Farm.parse(example.replace(`"speed_ms": 25`, `"speed_ms": 25.8`))
  expect Wind.parse("direction_deg,speed_ms\n90,25.7\n90,25.9", farm).share(90, 21) == 0.5
}

test "columns are found by name, and others are ignored" {
  record = "time,speed_ms,direction_deg\r\n2026-01-01T00:00,9,200\r\n"
  expect Wind.parse(record, Farm.parse(example)).share(200, 5) == 1.0
}

test "a bad reading is refused with its line" (reading: BadReading) {
  expect complaint("direction_deg,speed_ms\n1,1\n{reading.row}\n").contains("line 3")
}

table BadReading | row: Str {
  past_north     | "361,5"
  negative       | "10,-1"
  sentinel       | "10,999"
  gap            | "10,"
  not_number     | "NaN,5"
  short          | "10"
}

test "an empty record is refused" {
  expect complaint("direction_deg,speed_ms\n") == "the record has no readings"
  expect complaint("") == "the record has no readings"
}
