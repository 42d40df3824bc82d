// The 1% rule, for where the power curve is below the most that it gives in any lighter wind.
//
// A fall of more than 1% makes a storm speed. A maker lowers the curve there to spare the machine,
// and a rotor that was turned would get around that, so none is. A smaller fall is a wobble, as
// measured curves have, and the angles are chosen as if it weren't there.
import ./farm { Farm, max_wind_speed, peak }

// This is a hair under 99%, so that rounding can't make a storm of a fall of exactly 1%.
const storm_fraction = 0.99 - 1e-14

// The same for the lanes, whose rounding needs a wider margin.
const wobble_fraction = F32(storm_fraction - 1e-6)

// `speed` counts the table's speeds from the lowest.
pub fn is_storm(farm: Farm, speed: Size) -> Bool {
  require speed < farm.speed_count()
  claim never panics
  claim terminates

  tenths = 10 * (farm.lowest_speed() + speed)
  next = farm.curve.find_where(point => point.speed_ms.units >= tenths)
    else panic("the table's speeds are on the curve")
  (low, high) = (farm.curve[next - 1], farm.curve[next])
  (past, left) = (tenths - low.speed_ms.units, high.speed_ms.units - tenths)
  power_kw = (low.power_kw * F64(left) + high.power_kw * F64(past)) / F64(past + left)
  power_kw < storm_fraction * peak(farm.curve[..next], point => point.power_kw)
}

// Whether a rotor that's free to turn could meet a wobble. That takes a fall somewhere below the
// last speed that isn't a storm speed. Even a deep one counts, since it begins as a wobble.
pub fn can_meet_wobble(farm: Farm) -> Bool {
  speeds = List.filled_by(farm.speed_count(), s => s)
  last = speeds.find_last_where(s => not is_storm(farm, s)) else return false
  (curve, tenths) = (farm.curve[..], 10 * (farm.lowest_speed() + last))
  not every i in 1..curve.size {
    curve[i - 1].speed_ms.units >= tenths or curve[i - 1].power_kw <= curve[i].power_kw
  }
}

// Reads a wobble as the most power in any lighter wind.
pub type Leveler {
  peaks: [F32; 10 * max_wind_speed + 1],  // the most power up to each tenth of a m/s
}

// `power_at` gives the lanes' own power at a whole number of tenths. Leveling takes time, so this
// returns none if it couldn't change an angle.
pub fn Leveler.if_needed(farm: Farm, power_at: fn(Size) -> F32) -> Leveler? {
  if not can_meet_wobble(farm) { return none }
  var peaks = [F32(0.0); 10 * max_wind_speed + 1]
  for i in 1..peaks.size { peaks[i] = max(peaks[i - 1], power_at(i)) }
  Leveler { peaks }
}

// `power` is the curve's, somewhere in the tenth of a m/s that begins at `tenths`.
pub inline fn Leveler.leveled(self, tenths: Size, power: F32) -> F32 {
  most = @peaks[tenths]
  if wobble_fraction * most <= power and power < most { most } else { power }
}
