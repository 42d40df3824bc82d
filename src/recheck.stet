// Where a curve is steep, as at the cut-in, each turbine of a row can multiply a small error in the
// ones before it, until the lanes' rounding decides which turbines run. So for the powers that are
// reported, each number has a doubt, which is how far off it may be. A wind that ends up with too
// much is worked out again in F64.
import ./farm { Farm }
import ./flow { Inflow }
import ./lanes {
  AngleRow, Felt, Machine, Rotor, Row, Source, Stance, add_wake, exp2, felt_speed, lane_count,
  zeros,
}
import ./layout { Link }
import ./precise

// This part of a turbine's peak power is half the tolerance, to leave room for the doubts' own
// rounding.
pub const max_doubt = 5e-4

// The most that one rounding changes an F32 by, and that `exp2` is off by, as parts of the result.
const rounding = F32(6e-8)
const exp2_error = F32(4e-6)

// The steepest slopes are by the tenth of a m/s, anywhere on each curve.
pub type Recheck { max_doubt_kw: F32, steepest_power: F32, steepest_thrust: F32, cutoff: F32 }

// `cutoff` is the layouts'.
pub fn Recheck.new(machine: Machine, cutoff: F64, max_doubt_kw: F32) -> Recheck {
  var steepest_power = F32(0.0), steepest_thrust = F32(0.0)
  for segment in machine.segments {
    steepest_power = max(steepest_power, segment.power_slope.abs())
    steepest_thrust = max(steepest_thrust, segment.thrust_slope.abs())
  }

  Recheck { max_doubt_kw, steepest_power, steepest_thrust, cutoff: F32(cutoff) }
}

// Works out every turbine's power to within the tolerance. `direction` is the measured one, and
// `doubts` is working space.
pub fn Recheck.follow(
  self,
  farm: Farm,
  machine: Machine,
  direction: Int,
  inflow: Inflow,
  angles: [AngleRow],
  edit rotors: [Rotor],
  edit doubts: [Rotor],
) {
  for k, doubt_kw in @follow_lanes(machine, inflow, angles, edit rotors, edit doubts) {
    if doubt_kw <= @max_doubt_kw { continue }
    yaws = angles.map(row => Int(row[k]) - inflow.error)
    (speed_ms, stops) = (F64(inflow.free[k]) / 10.0, inflow.stops.map(row => row[k]))
    powers = precise.powers(farm, direction + inflow.error, speed_ms, yaws, stops)
    for turbine, edit rotor in rotors { rotor.power[k] = F32(powers[turbine]) }
  }
}

// Finds the same rotors as `flow.follow`, and their doubts. Returns each lane's greatest doubt
// about a power.
simd fn Recheck.follow_lanes(
  self,
  machine: Machine,
  inflow: Inflow,
  angles: [AngleRow],
  edit rotors: [Rotor],
  edit doubts: [Rotor],
) -> Row {
  var greatest = zeros
  left_out = F32(rotors.size) * @cutoff * @cutoff
  for turbine in inflow.layout.order {
    links = inflow.layout.wakes_at(turbine)
    var squares = zeros, spread = [left_out; lane_count]
    for link in links {
      add_wake(edit squares, link, rotors[link.source].source)
      add_doubt(edit spread, link, rotors[link.source].source, doubts[link.source].source)
    }

    stance = machine.stance(inflow.free_at(turbine), angles[turbine], inflow.error)
    felt = felt_speed(stance.unwaked, squares)
    rotors[turbine] = machine.rotor(stance, felt)

    var tenths = zeros
    sum_error = exp2_error + F32(links.size + 4) * rounding
    for k in 0..lane_count {
      doubt = squares[k].mul_add(sum_error, spread[k])
      tenths[k] = stance.unwaked[k] * (root_doubt(squares[k], doubt) + 5.0 * rounding)
    }

    doubt = @rotor_doubt(machine, stance, felt, tenths)
    doubts[turbine] = doubt
    for k in 0..lane_count {
      greatest[k] = if doubt.power[k] > greatest[k] { doubt.power[k] } else { greatest[k] }
    }
  }

  greatest
}

// Returns the doubt about the root of x, which is never more than the root of x's own doubt.
inline fn root_doubt(x: F32, doubt: F32) -> F32 {
  room = x - doubt
  doubt / (if room > 0.0 { room } else { 0.0 }).mul_add(4.0, doubt).sqrt()
}

// Adds the doubt about what `add_wake` adds, given the doubt about its source.
inline fn add_doubt(edit spread: Row, link: Link, source: Source, doubt: Source) {
  for k in 0..lane_count {
    under_root = (-source.thrust[k]).mul_add(link.choke, 1.0)
    depth = 1.0 - under_root.sqrt()
    depth_doubt = root_doubt(under_root, doubt.thrust[k].mul_add(link.choke, 2.0 * rounding))
    miss = (-source.skew[k]).mul_add(link.reach, link.offset).abs()
    miss_doubt = doubt.skew[k].mul_add(link.reach, 2.0 * rounding * link.offset.abs())

    // The bell is 2^-miss², whose slope is 2 ln 2 times the miss times itself. It's taken where the
    // wake may be nearest, since it can be flat where the lanes put it.
    least_miss = if miss > miss_doubt { miss - miss_doubt } else { 0.0 }
    highest_bell = exp2((-least_miss).mul_add(least_miss, link.level))
    by_depth = depth.mul_add(2.0, depth_doubt) * depth_doubt
    by_miss = depth * depth * 1.39 * (miss + miss_doubt) * miss_doubt
    spread[k] = (by_depth + by_miss).mul_add(highest_bell, spread[k])
  }
}

// Returns the doubt about what `Machine.rotor` returns, if its wind may be off by `tenths`.
inline fn Recheck.rotor_doubt(
  self,
  machine: Machine,
  stance: Stance,
  felt: Felt,
  tenths: Row,
) -> Rotor {
  var power = zeros, thrust = zeros, skew = zeros
  for k in 0..lane_count {
    segment = machine.segments[Int(felt.segment_at[k])]
    (power[k], thrust[k]) = (segment.power_slope, segment.thrust_slope)
  }

  for k in 0..lane_count {
    // A wind that may be in another segment may meet any slope.
    is_inside = (felt.fraction[k] - 0.5).abs() + tenths[k] < 0.5
    power[k] = tenths[k] * if is_inside { power[k].abs() } else { @steepest_power }
    slope = if is_inside { thrust[k].abs() } else { @steepest_thrust }
    thrust[k] = tenths[k].mul_add(slope, 4.0 * rounding) * stance.thrust_factor[k]
    skew[k] = thrust[k] * stance.skew_factor[k].abs()
  }

  Rotor { source: Source { thrust, skew }, power }
}
