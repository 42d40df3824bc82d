import ./plain

const example: Str = embed "../examples/farm.json"

fn directions_for(from_deg: Bearing, to_deg: Bearing) -> List<Int> {
  (farm, range) = (Farm.parse(example), WindRange { from_deg, to_deg })
  List.filled_by(360, d => d).filter(d => range.calls_for(farm, d, 0))
}

test "a range of directions runs clockwise, and calls for the entries nearest its ends too" {
  expect directions_for(358.5, 1.4) == [0, 1, 359] and directions_for(90.5, 90.5) == [91]
  expect directions_for(358.0, 359.5) == [0, 358, 359] and directions_for(359.6, 0.5) == [0, 1]
  expect directions_for(each(0.0, 360.0), 0.0) == [0] and directions_for(360.0, 360.0) == [0]
  expect directions_for(0.0, 360.0).size == 360 and directions_for(10.4, 10.2).size == 360
}

// The farm's cut-out is 25.8 m/s.
fn speeds_for(from_ms: WindSpeed, to_ms: WindSpeed) -> List<Int> {
  farm = Farm.parse(example.replace(`"speed_ms": 25`, `"speed_ms": 25.8`))
  List
    .filled_by(22, s => 4 + s)
    .filter(ms => WindRange { from_ms, to_ms }.calls_for(farm, 0, ms - 4))
}

test "a range of speeds calls for no entry in a calm, or above the cut-out" {
  expect speeds_for(10.4, 11.5) == [10, 11, 12] and speeds_for(10.5, 11.49) == [11]
  expect speeds_for(0.0, 3.49) == [] and speeds_for(0.0, 3.5) == [4]
  expect speeds_for(25.8, 100.0) == [25] and speeds_for(25.81, 100.0) == []
}

test "a range still calls for its nearest entries where the curve has ended in zeros" {
  var farm = Farm.parse(example)
  farm.curve.extend([plain.point(251, 0.0, 0.0), plain.point(300, 0.0, 0.0)])
  range = WindRange { from_ms: 25.2, to_ms: 26.0 }
  expect List.filled_by(27, s => 4 + s).filter(ms => range.calls_for(farm, 0, ms - 4)) == [25, 26]
}
