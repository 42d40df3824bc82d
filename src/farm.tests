const example: Str = embed "../examples/farm.json"

// Returns what's said about the example after one edit to its text.
fn complaint(from: Str, to: Str) -> Text {
  _ = Farm.parse(example.replace(from, to)) catch e { return "{e}" }
  "accepted"
}

test "the example is read" {
  farm = Farm.parse(example)
  expect farm.turbines.size == 12 and farm.turbines[5].limit_deg == 15
  expect farm.peak_kw() == 8000.0 and farm.cut_out_ms() == 25.0
  expect (farm.lowest_speed(), farm.highest_speed(), farm.speed_count()) == (4, 25, 22)
}

test "a number that's out of range is refused with its place" {
  expect complaint(`"limit_deg": 15`, `"limit_deg": 46`)
    == `"turbines[5].limit_deg": must be 0 to 45`
  expect complaint(`"limit_deg": 15`, `"limit_deg": 1.5`)
    == `"turbines[5].limit_deg": must be a whole number`
  expect complaint(`"max_step_deg": 5`, `"max_step_deg": 0`) == `"max_step_deg": must be at least 1`
  expect complaint(`"thrust": 0.86`, `"thrust": 1.2`) == `"curve[1].thrust": must be 0 to 1`
  expect complaint(`"speed_ms": 3.5`, `"speed_ms": 3.55`)
    == `"curve[1].speed_ms": must have at most 1 digits after the point`
  expect complaint(`"expansion": 0.03`, `"expansion": 1e999`) == `"wake.expansion": is out of range`
}

test "the least angle is 0 unless it's given" {
  expect Farm.parse(example).min_angle_deg == 0
  for least in 0..=45 {
    source =
      example.replace(`"max_step_deg": 5`, `"max_step_deg": 45, "min_angle_deg": ` + "{least}")
    expect Farm.parse(source).min_angle_deg == least
  }
}

test "the least angle has to be a whole number from 0 to 45" {
  (given, problem) = each(
    ("46", "must be 0 to 45"),
    ("-1", "must be 0 to 45"),
    ("2.5", "must be a whole number"),
    (`"3"`, "must be a whole number"),
    ("null", "is null"),
    ("true", "must be a whole number"),
  )

  expect complaint(`"wake"`, `"min_angle_deg": ` + given + `, "wake"`)
    == `"min_angle_deg": ` + problem
}

test "a misspelled setting is refused" {
  expect complaint(`"wake": {`, `"wake": {"rotor_avrage": false, `)
    == `"wake": line 5: rotor_avrage isn't allowed here. Did you mean rotor_average?`
}

test "a curve has to start at rest, and go on to higher speeds" {
  expect complaint(`"power_kw": 0`, `"power_kw": 40`)
    == `"curve": must begin with a point whose power and thrust are 0`
  expect complaint(`"speed_ms": 3.5`, `"speed_ms": 4`)
    == `"curve": must be in order of rising speed`
}

test "turbines can't share a name or collide" {
  expect complaint(`"B2"`, `"A1"`) == "two turbines are named A1"
  expect complaint(`"east_m": 1000,`, `"east_m": 166,`)
    == "A1 and A2 are less than a rotor diameter apart"
  expect complaint(`"east_m": 1000,`, `"east_m": 167,`) == "accepted"
}

test "a turbine can't be named as one of the table's own columns" {
  expect complaint(`"B2"`, `"gain_kw"`) == `"turbines[5].name": is already a column of the table`
}
