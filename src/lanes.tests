import sim
import ./farm { CurvePoint }
import ./plain { point }

test "exp2 is close over its whole range, and tiny below it" {
  for i in 0..=6000 {
    x = F32(-i) / 100.0
    expect (F64(exp2(x)) / F64(x).exp2() - 1.0).abs() < 4e-6
  }

  expect 0.0 < exp2(-1e30) < 1e-18
}

// The speeds are sixteenths of a tenth, so a wobble may begin or end between two of the segments.
test "any curve is leveled as the plain version's is, wherever a rotor may be turned" (size: u8) {
  var tenths = Sim.below(50), curve: List<CurvePoint> = [point(tenths, 0.0, 0.0)]
  while curve.size < 2 + size % 8 or tenths < 50 {
    tenths += sim.one_of([10, 1, 5, 20, 37])
    power_kw = sim.one_of([8000.0, 7920.0, 7960.0, 7995.0, 7840.0, 7900.0, 500.0, 0.0])
    curve.push(point(tenths, power_kw, 0.5))
  }

  trace(curve)
  farm = Farm { ..plain.example_farm(), curve }
  machine = Machine.leveled(farm)
  speeds = List.filled_by(farm.speed_count(), s => farm.lowest_speed() + s)
  last = speeds.last_where(speed => not plain.is_storm(farm, speed)) else return
  for whole in 0..10 * last {
    var unwaked = zeros
    for k in 0..lane_count { unwaked[k] = F32(whole) + F32(k + 1) / 16.0 }
    for k, found_kw in machine.rotor(stopped, felt_speed(unwaked, zeros)).power {
      expect (F64(found_kw) - plain.leveled_kw(farm, F64(unwaked[k]) / 10.0)).abs() < 0.01
    }
  }
}
