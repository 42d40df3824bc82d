// One turbine and one wake, in sixteen winds at once. Each lane of a row has its own wind speed and
// its own choice of angles.
import ./falls { Leveler }
import ./farm { Angle, Farm, max_limit, max_wind_speed }
import ./layout { Link }

pub const lane_count = 16

pub type Lane = i32 where 0 <= it < lane_count
pub type LaneRow = [Lane; lane_count]
pub type Row = [F32; lane_count]
pub type AngleRow = [Angle; lane_count]
pub type StopRow = [Bool; lane_count]

// What a turbine does to the wind in each lane. `skew` is the slope at which its wake leaves, to
// the left.
pub data Source { thrust: Row, skew: Row }

pub data Rotor { source: Source, power: Row }

// How a rotor meets the wind in each lane. `unwaked` is the speed that it would feel with no wakes.
pub data Stance { unwaked: Row, thrust_factor: Row, skew_factor: Row }

// The speed that a rotor feels in each lane, as whole tenths of a m/s and the rest.
pub data Felt { segment_at: [SegmentAt; lane_count], fraction: Row }

type SegmentAt = i32 where 0 <= it <= last_segment

pub const zeros: Row = [0.0; lane_count]
pub const calm = Felt { segment_at: [0; lane_count], fraction: zeros }
pub const stopped = Stance { unwaked: zeros, thrust_factor: zeros, skew_factor: zeros }
pub const idle = Rotor { source: Source { thrust: zeros, skew: zeros }, power: zeros }

// The curves over one tenth of a m/s. Like a Yaw it has four floats, so that one load reads it.
pub data Segment { power: F32, power_slope: F32, thrust: F32, thrust_slope: F32 }

// What a rotor's angle to the true wind does to the speed that it feels, its thrust and its wake.
pub data Yaw { speed_factor: F32, thrust_factor: F32, skew_factor: F32, padding: F32 = 0.0 }

const last_segment = 10 * max_wind_speed
pub const max_yaw = 2 * max_limit

// The farm's model of turbine, as tables that the lanes can read.
pub type Machine {
  pub readonly segments: [Segment; last_segment + 1],
  pub readonly yaws: [Yaw; 2 * max_yaw + 1],  // from -max_yaw
  leveler: Leveler? = none,
}

pub fn Machine.new(farm: Farm) -> Machine {
  var segments =
    [Segment { power: 0.0, power_slope: 0.0, thrust: 0.0, thrust_slope: 0.0 }; last_segment + 1]
  for i in 1..farm.curve.size {
    (low, high) = (farm.curve[i - 1], farm.curve[i])
    span = high.speed_ms.units - low.speed_ms.units
    power_slope = (high.power_kw - low.power_kw) / F64(span)
    thrust_slope = (high.thrust - low.thrust) / F64(span)

    // The extra segment at the end is for a wind of exactly the cut-out speed.
    for step in 0..=span {
      segments[low.speed_ms.units + step] = Segment {
        power: F32(low.power_kw + power_slope * F64(step)),
        power_slope: F32(power_slope),
        thrust: F32(low.thrust + thrust_slope * F64(step)),
        thrust_slope: F32(thrust_slope),
      }
    }
  }

  var yaws = [Yaw { speed_factor: 0.0, thrust_factor: 0.0, skew_factor: 0.0 }; 2 * max_yaw + 1]
  for i, edit yaw in yaws {
    radians = F64(i - max_yaw).to_radians()
    yaw.speed_factor = F32(radians.cos().pow(farm.wake.yaw_loss_exponent / 3.0))
    yaw.thrust_factor = F32(radians.cos().powi(2))
    yaw.skew_factor = F32(0.5 * radians.sin())
  }

  Machine { segments, yaws }
}

// Returns the machine that angles are chosen for, whose curve has no wobbles.
pub fn Machine.leveled(farm: Farm) -> Machine {
  machine = Machine(farm)
  leveler = Leveler.if_needed(farm, tenths => machine.segments[tenths].power)
  Machine { ..machine, leveler }
}

// Returns the free wind in tenths of a m/s, where `speed_of` picks one of the table's speeds for
// each lane. Lanes past the table's end are calm.
pub fn free_wind(farm: Farm, speed_of: fn(Int) -> Int) -> Row {
  var tenths = zeros
  for k in 0..lane_count {
    speed = farm.lowest_speed() + speed_of(k)
    if speed <= farm.highest_speed() { tenths[k] = F32(10 * speed) }
  }

  tenths
}

// Returns the free wind for a turbine that's stopped in some lanes. Both curves start at rest, so
// in a calm it makes no power and leaves no wake.
pub inline fn becalmed(free: Row, stops: StopRow) -> Row {
  var wind = zeros
  for k in 0..lane_count {
    wind[k] = if stops[k] { 0.0 } else { free[k] }
  }

  wind
}

// Returns a row whose lanes are copied from the given lanes of another.
pub inline fn picked(row: Row, lanes: LaneRow) -> Row {
  var found = zeros
  for k in 0..lane_count { found[k] = row[Int(lanes[k])] }
  found
}

pub inline fn Stance.picked(self, lanes: LaneRow) -> Stance {
  Stance {
    unwaked: picked(@unwaked, lanes),
    thrust_factor: picked(@thrust_factor, lanes),
    skew_factor: picked(@skew_factor, lanes),
  }
}

// Adds the square of one wake's deficit to each lane.
pub inline fn add_wake(edit squares: Row, link: Link, source: Source) {
  for k in 0..lane_count {
    depth = 1.0 - (-source.thrust[k]).mul_add(link.choke, 1.0).sqrt()
    miss = (-source.skew[k]).mul_add(link.reach, link.offset)
    squares[k] = (depth * depth).mul_add(exp2((-miss).mul_add(miss, link.level)), squares[k])
  }
}

// The rotor is set to `angles` from a measured direction, and the true wind is `error` degrees
// clockwise of that.
pub inline fn Machine.stance(self, free: Row, angles: AngleRow, error: Angle) -> Stance {
  var unwaked = zeros, thrust_factor = zeros, skew_factor = zeros
  for k in 0..lane_count {
    yaw = @yaws[Int(angles[k]) - Int(error) + max_yaw]
    unwaked[k] = yaw.speed_factor
    thrust_factor[k] = yaw.thrust_factor
    skew_factor[k] = yaw.skew_factor
  }

  for k in 0..lane_count { unwaked[k] *= free[k] }
  Stance { unwaked, thrust_factor, skew_factor }
}

// Returns where on its curves a rotor is, under wakes whose squares add up to `squares`.
pub inline fn felt_speed(unwaked: Row, squares: Row) -> Felt {
  var segment_at = [SegmentAt(0); lane_count], fraction = zeros
  for k in 0..lane_count {
    left = 1.0 - squares[k].sqrt()
    tenths = unwaked[k] * if left > 0.0 { left } else { 0.0 }
    segment_at[k] = i32(tenths.to_int_clamped(0, last_segment))
    fraction[k] = tenths - F32(segment_at[k])
  }

  Felt { segment_at, fraction }
}

// Reading the curves takes sixteen loads that all wait for `felt`, so a hot loop should do other
// work between `felt_speed` and this.
pub inline fn Machine.rotor(self, stance: Stance, felt: Felt) -> Rotor {
  var thrust = zeros, skew = zeros, power = zeros
  for k in 0..lane_count {
    segment = @segments[Int(felt.segment_at[k])]
    power[k] = segment.power_slope.mul_add(felt.fraction[k], segment.power)
    thrust[k] =
      segment.thrust_slope.mul_add(felt.fraction[k], segment.thrust) * stance.thrust_factor[k]
  }

  for k in 0..lane_count {
    // A thrust that was rounded up past 1 would put a negative number under add_wake's root.
    thrust[k] = if thrust[k] < 1.0 { thrust[k] } else { 1.0 }
    skew[k] = thrust[k] * stance.skew_factor[k]
  }

  if @leveler is some(leveler) {
    for k in 0..lane_count {
      power[k] = leveler.leveled(Int(felt.segment_at[k]), power[k])
    }
  }

  Rotor { source: Source { thrust, skew }, power }
}

// Returns 2^x for x <= 0, to about three parts in a million. A wake costs a third of what it does
// with F32.exp2. It stops at 2^-60, well before the slow subnormal numbers.
pub inline fn exp2(x: F32) -> F32 {
  // Adding 1.5 * 2^23 + 127 rounds to a whole number, and leaves its exponent field in the low
  // bits.
  rounder = F32(12_583_039.0)
  bounded = if x > -60.0 { x } else { F32(-60.0) }
  rounded = bounded + rounder
  f = bounded - (rounded - rounder)
  series = f.mul_add(0.009582853, 0.055906426).mul_add(f, 0.24024099).mul_add(f, 0.69312419)
  series.mul_add(f, 1.0) * F32.from_bits(rounded.bits() <<% 23)
}
