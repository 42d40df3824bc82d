// One wind through the farm in F64, by MODEL.md's formulas, with no wake left out. It's hundreds
// of times slower than a lane, and is for the few winds that the lanes can't be trusted with.
import ./farm { CurvePoint, Farm, Wake }
import ./layout { abreast }

// A turbine that has been worked out. `skew` is the slope at which its wake leaves, to the left.
data Upwind { along: F64, left: F64, thrust: F64, skew: F64 }

const still = Upwind { along: 0.0, left: 0.0, thrust: 0.0, skew: 0.0 }

// Returns each turbine's power in kW. `yaws` has each rotor's angle to the true wind. In a long
// enough row even an F64's last bit decides, so this has to round as the plain version does.
pub fn powers(farm: Farm, direction: Int, speed_ms: F64, yaws: [Int], stops: [Bool]) -> List<F64> {
  (sin, cos) = (F64(direction).to_radians().sin(), F64(direction).to_radians().cos())
  along = farm.turbines.map(t => -(t.east_m * sin + t.north_m * cos) / farm.rotor_diameter_m)
  left = farm.turbines.map(t => (t.east_m * cos - t.north_m * sin) / farm.rotor_diameter_m)
  var powers = List.filled(along.size, 0.0), upwind = List.filled(along.size, still)
  for turbine in List.filled_by(along.size, i => i).sorted_by(i => along[i]) {
    if stops[turbine] { continue }
    var squares = 0.0
    for source in upwind {
      (x, y) = (along[turbine] - source.along, left[turbine] - source.left)
      if source.thrust > 0.0 and x > abreast { squares += deficit(farm.wake, source, x, y).powi(2) }
    }

    yaw = F64(yaws[turbine]).to_radians()
    wind_ms = speed_ms * max(1.0 - squares.sqrt(), 0.0)
    felt_ms = wind_ms * yaw.cos().pow(farm.wake.yaw_loss_exponent / 3.0)
    powers[turbine] = read_curve(farm.curve, felt_ms, point => point.power_kw)
    thrust = read_curve(farm.curve, felt_ms, point => point.thrust) * yaw.cos() * yaw.cos()
    upwind[turbine] = Upwind {
      along: along[turbine],
      left: left[turbine],
      thrust,
      skew: 0.5 * thrust * yaw.sin(),
    }
  }

  powers
}

fn deficit(wake: Wake, source: Upwind, x: F64, y: F64) -> F64 {
  width = wake.expansion * x + F64(0.125).sqrt()
  variance = width * width + if wake.rotor_average { 1.0 / 16.0 } else { 0.0 }
  depth = 1.0 - (1.0 - source.thrust / (8.0 * width * width)).sqrt()
  miss = y - source.skew * x / (1.0 + 2.0 * wake.deflection_decay * x)
  depth * width * width / variance * (-miss * miss / (2.0 * variance)).exp()
}

fn read_curve(curve: [CurvePoint], speed_ms: F64, column: fn(CurvePoint) -> F64) -> F64 {
  at = curve.find_where(point => speed_ms <= point.ms()) else return 0.0
  if at == 0 { return 0.0 }
  (low, high) = (curve[at - 1], curve[at])
  column(low) + (column(high) - column(low)) * (speed_ms - low.ms()) / (high.ms() - low.ms())
}
