import sim
import ./farm { CurvePoint }
import ./plain { point }

// Returns the storm speeds of a curve that's at rest at 3 m/s. The speeds in `powers` are tenths.
fn storms(powers: [(Int, F64)]) -> List<Int> {
  curve = [point(30, 0.0, 0.0)] + powers.map(((tenths, kw)) => point(tenths, kw, 0.5))
  farm = Farm { ..plain.example_farm(), curve }
  List.filled_by(farm.speed_count(), s => s).filter(s => is_storm(farm, s)).map(s => 4 + s)
}

test "each speed is a storm or not by itself" {
  expect storms([(130, 8000.0), (250, 8000.0)]) == []
  expect storms([(130, 8000.0), (250, 8000.0), (251, 0.0), (285, 0.0)]) == [26, 27, 28]
  expect storms([(130, 8000.0), (220, 8000.0), (250, 3000.0)]) == [23, 24, 25]
  expect storms([(50, 900.0), (60, 600.0), (70, 2080.0), (130, 8000.0)]) == [6]
  expect storms([(1000, 0.0)]) == []
}

test "a peak between whole speeds counts, and a dip between them doesn't" {
  expect storms([(100, 7000.0), (105, 8000.0), (110, 7000.0), (120, 8000.0)]) == [11]
  expect storms([(100, 8000.0), (105, 0.0), (110, 8000.0)]) == []
}

test "a fall is measured from the peak, and exactly 1% isn't a storm" {
  expect storms([(100, 8000.0), (140, 7840.0)]) == [13, 14]
  expect storms([(100, 8000.0), (110, 7920.0), (120, 7919.999999)]) == [12]
  for tenths_kw in 30_000..30_100 {
    expect storms([(100, F64(tenths_kw) / 10.0), (110, F64(99 * tenths_kw) / 1000.0)]) == []
  }
}

test "any curve's storm speeds are the plain version's" (size: u8) {
  var tenths = Sim.below(50), curve: List<CurvePoint> = [point(tenths, 0.0, 0.0)]
  while curve.size < 2 + size % 10 or tenths < 50 {
    tenths += sim.one_of([10, 1, 5, 20, 37, 80])
    curve.push(
      point(tenths, sim.one_of([8000.0, 7920.0, 7919.99, 7960.0, 7840.0, 500.0, 0.0]), 0.5)
    )
  }

  trace(curve)
  farm = Farm { ..plain.example_farm(), curve }
  for s in 0..farm.speed_count() {
    expect is_storm(farm, s) == plain.is_storm(farm, farm.lowest_speed() + s)
  }
}
