import sim
import ./plain { point }

const example: Str = embed "../examples/farm.json"

// Returns what's said about the example after one edit to its text.
fn complaint(from: Str, to: Str) -> Text {
  _ = Farm.parse(example.replace(from, to)) catch e { return "{e}" }
  "accepted"
}

test "the example is read" {
  farm = Farm.parse(example)
  expect farm.turbines.size == 12 and farm.turbines[5].limit_deg == 15
  expect farm.peak_kw() == 8000.0 and farm.cut_out_ms() == 25.0
  expect (farm.lowest_speed(), farm.highest_speed(), farm.speed_count()) == (4, 25, 22)
}

test "a number that's out of range is refused with its place" {
  expect complaint(`"limit_deg": 15`, `"limit_deg": 46`)
    == `"turbines[5].limit_deg": must be 0 to 45`
  expect complaint(`"limit_deg": 15`, `"limit_deg": 1.5`)
    == `"turbines[5].limit_deg": must be a whole number`
  expect complaint(`"max_step_deg": 5`, `"max_step_deg": 0`) == `"max_step_deg": must be at least 1`
  expect complaint(`"thrust": 0.86`, `"thrust": 1.2`) == `"curve[1].thrust": must be 0 to 1`
  expect complaint(`"speed_ms": 3.5`, `"speed_ms": 3.55`)
    == `"curve[1].speed_ms": must have at most 1 digits after the point`
  expect complaint(`"expansion": 0.03`, `"expansion": 1e999`) == `"wake.expansion": is out of range`
}

test "the least angle is 0 unless it's given" {
  expect Farm.parse(example).min_angle_deg == 0
  for least in 0..=45 {
    source =
      example.replace(`"max_step_deg": 5`, `"max_step_deg": 45, "min_angle_deg": ` + "{least}")
    expect Farm.parse(source).min_angle_deg == least
  }
}

test "the least angle has to be a whole number from 0 to 45" {
  (given, problem) = each(
    ("46", "must be 0 to 45"),
    ("-1", "must be 0 to 45"),
    ("2.5", "must be a whole number"),
    (`"3"`, "must be a whole number"),
    ("null", "is null"),
    ("true", "must be a whole number"),
  )

  expect complaint(`"wake"`, `"min_angle_deg": ` + given + `, "wake"`)
    == `"min_angle_deg": ` + problem
}

test "a misspelled setting is refused" {
  expect complaint(`"wake": {`, `"wake": {"rotor_avrage": false, `)
    == `"wake": line 5: rotor_avrage isn't allowed here. Did you mean rotor_average?`
}

test "a curve has to start at rest, and go on to higher speeds" {
  expect complaint(`"power_kw": 0`, `"power_kw": 40`)
    == `"curve": must begin with a point whose power and thrust are 0`
  expect complaint(`"speed_ms": 3.5`, `"speed_ms": 4`)
    == `"curve": must be in order of rising speed`
}

test "turbines can't share a name or collide" {
  expect complaint(`"B2"`, `"A1"`) == "two turbines are named A1"
  expect complaint(`"east_m": 1000,`, `"east_m": 166,`)
    == "A1 and A2 are less than a rotor diameter apart"
  expect complaint(`"east_m": 1000,`, `"east_m": 167,`) == "accepted"
}

test "a turbine can't be named as one of the table's own columns" {
  expect complaint(`"B2"`, `"gain_kw"`) == `"turbines[5].name": is already a column of the table`
}

// Returns the storm speeds of a curve that's at rest at 3 m/s. The speeds in `powers` are tenths.
fn storms(powers: [(Int, F64)]) -> List<Int> {
  curve = [point(30, 0.0, 0.0)] + powers.map(((tenths, kw)) => point(tenths, kw, 0.5))
  farm = Farm { ..plain.example_farm(), curve }
  List.filled_by(farm.speed_count(), s => s).filter(s => farm.is_storm(s)).map(s => 4 + s)
}

test "each speed is a storm or not by itself" {
  expect storms([(130, 8000.0), (250, 8000.0)]) == []
  expect storms([(130, 8000.0), (250, 8000.0), (251, 0.0), (285, 0.0)]) == [26, 27, 28]
  expect storms([(130, 8000.0), (220, 8000.0), (250, 3000.0)]) == [23, 24, 25]
  expect storms([(50, 900.0), (60, 600.0), (70, 2080.0), (130, 8000.0)]) == [6]
  expect storms([(1000, 0.0)]) == []
}

test "a peak between whole speeds counts, and a dip between them doesn't" {
  expect storms([(100, 7000.0), (105, 8000.0), (110, 7000.0), (120, 8000.0)]) == [11]
  expect storms([(100, 8000.0), (105, 0.0), (110, 8000.0)]) == []
}

test "a fall is measured from the peak, and exactly 1% isn't a storm" {
  expect storms([(100, 8000.0), (140, 7840.0)]) == [13, 14]
  expect storms([(100, 8000.0), (110, 7920.0), (120, 7919.999999)]) == [12]
  for tenths_kw in 30_000..30_100 {
    expect storms([(100, F64(tenths_kw) / 10.0), (110, F64(99 * tenths_kw) / 1000.0)]) == []
  }
}

test "any curve's storm speeds are the plain version's" (size: u8) {
  var tenths = Sim.below(50), curve: List<CurvePoint> = [point(tenths, 0.0, 0.0)]
  while curve.size < 2 + size % 10 or tenths < 50 {
    tenths += sim.one_of([10, 1, 5, 20, 37, 80])
    curve.push(
      point(tenths, sim.one_of([8000.0, 7920.0, 7919.99, 7960.0, 7840.0, 500.0, 0.0]), 0.5)
    )
  }

  trace(curve)
  farm = Farm { ..plain.example_farm(), curve }
  for s in 0..farm.speed_count() {
    expect farm.is_storm(s) == plain.is_storm(farm, farm.lowest_speed() + s)
  }
}
