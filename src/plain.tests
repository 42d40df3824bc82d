// The plain version: one wind at a time, in F64, with every pair of turbines and no tables. It
// shares nothing with the program but the inputs that it reads, and the tests judge the program by
// it.
import ./farm { Angle, CurvePoint, Farm, Tenths, Turbine, Wake }
import ./limits { Allowed, Highest, Limits, Lowest, Restriction }

pub data PlainRotor { wind_ms: F64, power_kw: F64, thrust: F64 }

fn read_curve(farm: Farm, speed: F64, column: fn(CurvePoint) -> F64) -> F64 {
  for i in 1..farm.curve.size {
    (low, high) = (farm.curve[i - 1], farm.curve[i])
    (from, to) = (F64(low.speed_ms.units) / 10.0, F64(high.speed_ms.units) / 10.0)
    if from <= speed <= to {
      return column(low) + (column(high) - column(low)) * (speed - from) / (to - from)
    }
  }

  0.0
}

// Whether the power at this whole m/s is less than 99% of the most at any lower speed. The curve
// only bends at whole tenths. A billionth is allowed for rounding.
pub fn is_storm(farm: Farm, speed: Int) -> Bool {
  powers = List.filled_by(10 * speed + 1, i => read_curve(farm, F64(i) / 10.0, at => at.power_kw))
  powers.any(lighter => 100.0 * powers[10 * speed] < (99.0 - 1e-7) * lighter)
}

// Returns the power that angles are chosen by: the most at any lower speed if the curve is below
// that by 1% or less, and otherwise the curve's.
pub fn leveled_kw(farm: Farm, speed: F64) -> F64 {
  given = read_curve(farm, speed, at => at.power_kw)
  most = farm.curve.filter(at => at.ms() <= speed).map(at => at.power_kw).max() else return given
  if 100.0 * given < (99.0 - 1e-7) * most { given } else { max(given, most) }
}

// Whether the turbines have stopped for good at this many hundredths of a m/s: the curve gives no
// power there, or in any stronger wind.
pub fn has_stopped(farm: Farm, reading: Int) -> Bool {
  read_curve(farm, F64(reading) / 100.0, at => at.power_kw) < 1e-6
    and farm.curve.all(at => 10 * at.speed_ms.units < reading or at.power_kw == 0.0)
}

pub fn hundredths(number: F64) -> Int { (100.0 * number).round().to_int_clamped() }

// Goes through a row's readings a hundredth at a time, and returns the directions and the whole m/s
// that they call for. The row's numbers have two decimal places at most.
fn called_for(farm: Farm, row: Restriction) -> (List<Int>, List<Int>) {
  var directions = List<Int>(), speeds = List<Int>(), at = hundredths(row.range.from_deg)
  loop {
    directions.push((at + 50) / 100 % 360)
    if at == hundredths(row.range.to_deg) { break }
    at = (at + 1) % 36_001
  }

  cut_out = 10 * farm.curve[farm.curve.size - 1].speed_ms.units
  for reading in hundredths(row.range.from_ms)..=hundredths(row.range.to_ms) {
    speed = min((reading + 50) / 100, cut_out / 100)
    if farm.lowest_speed() <= speed and reading <= cut_out { speeds.push_unique(speed) }
  }

  directions.dedup()
  (directions, speeds)
}

pub fn limits(farm: Farm, rows: [Restriction]) -> Limits {
  var found = List.filled(360, List.filled_by(farm.speed_count(), s => {
    can_turn = Int(not is_storm(farm, farm.lowest_speed() + s))
    farm.turbines.map(t => Allowed {
      low: Lowest(-t.limit_deg * can_turn),
      high: Highest(t.limit_deg * can_turn),
    })
  }))

  for row in rows {
    (directions, speeds) = called_for(farm, row)
    for direction in directions {
      for speed in speeds {
        for t, edit allowed in found[direction][speed - farm.lowest_speed()] {
          if row.turbine is some(named) and named != t { continue }
          if row.allowed.is_stopped { allowed = row.allowed }
          if allowed.low < row.allowed.low { allowed.low = row.allowed.low }
          if allowed.high > row.allowed.high { allowed.high = row.allowed.high }
        }
      }
    }
  }

  found
}

// Returns the fraction of the free wind that one wake takes away, x diameters behind the rotor that
// made it and y diameters to the left.
fn deficit(wake: Wake, thrust: F64, yaw: F64, x: F64, y: F64) -> F64 {
  width = wake.expansion * x + F64(0.125).sqrt()
  depth = 1.0 - (1.0 - thrust / (8.0 * width * width)).sqrt()
  center = 0.5 * thrust * yaw.sin() * x / (1.0 + 2.0 * wake.deflection_decay * x)
  variance = width * width + if wake.rotor_average { 1.0 / 16.0 } else { 0.0 }
  depth * width * width / variance * (-(y - center) * (y - center) / (2.0 * variance)).exp()
}

// `yaws` has each rotor's angle to the true wind, in degrees clockwise.
pub fn rotors(farm: Farm, direction: F64, speed: F64, yaws: [Int]) -> List<PlainRotor> {
  (sin, cos) = (direction.to_radians().sin(), direction.to_radians().cos())
  along = farm.turbines.map(t => (-t.east_m * sin - t.north_m * cos) / farm.rotor_diameter_m)
  left = farm.turbines.map(t => (t.east_m * cos - t.north_m * sin) / farm.rotor_diameter_m)

  var found = farm.turbines.map(_ => PlainRotor { wind_ms: 0.0, power_kw: 0.0, thrust: 0.0 })
  for j in List.filled_by(found.size, i => i).sorted_by(i => along[i]) {
    var squares = 0.0
    for i, source in found {
      if along[j] - along[i] <= 1e-5 { continue }
      yaw = F64(yaws[i]).to_radians()
      squares += deficit(farm.wake, source.thrust, yaw, along[j] - along[i], left[j] - left[i])
        .powi(2)
    }

    wind_ms = speed * max(1.0 - squares.sqrt(), 0.0)
    squareness = F64(yaws[j]).to_radians().cos()
    felt = wind_ms * squareness.pow(farm.wake.yaw_loss_exponent / 3.0)
    found[j] = PlainRotor {
      wind_ms,
      power_kw: read_curve(farm, felt, point => point.power_kw),
      thrust: read_curve(farm, felt, point => point.thrust) * squareness * squareness,
    }
  }

  found
}

// Returns the farm's average power when it's pointed by a measured direction that may be wrong.
pub fn expected_kw(farm: Farm, direction: Int, speed: Int, angles: [Int]) -> F64 {
  var total = 0.0, weights = 0.0
  for error in -45..=45 {
    if F64(error.abs() - 1) >= 3.0 * farm.direction_error_deg { continue }
    weight = if error == 0 {
      1.0
    } else {
      (-0.5 * (F64(error) / farm.direction_error_deg).powi(2)).exp()
    }

    weights += weight
    for rotor in rotors(farm, F64(direction + error), F64(speed), angles.map(a => a - error)) {
      total += weight * rotor.power_kw
    }
  }

  total / weights
}

// The same for the farm without the turbines that are stopped.
pub fn running_kw(
  farm: Farm,
  direction: Int,
  speed: Int,
  angles: [Int],
  allowed: [Allowed],
) -> F64 {
  running = List.filled_by(angles.size, t => t).filter(t => not allowed[t].is_stopped)
  if running.is_empty() { return 0.0 }
  standing = Farm { ..farm, turbines: running.map(t => farm.turbines[t]) }
  expected_kw(standing, direction, speed, running.map(t => angles[t]))
}

// Returns the most that one entry of a table would gain by a change of one angle that keeps to the
// limits, the least angle and the step. `s` counts the table's speeds from the lowest.
pub fn gain_left_kw(
  farm: Farm,
  allowed: Limits,
  table: [List<List<Angle>>],
  d: Int,
  s: Int,
) -> F64 {
  (own, speed) = (allowed[d][s], farm.lowest_speed() + s)
  var neighbors: List<List<Angle>> = [table[(d + 1) % 360][s], table[(d + 359) % 360][s]]
  if s > 0 { neighbors.push(table[d][s - 1]) }
  if s + 1 < table[d].size { neighbors.push(table[d][s + 1]) }

  found = table[d][s].map(angle => Int(angle))
  found_kw = running_kw(farm, d, speed, found, own)
  var best_kw = found_kw
  for t in 0..own.size {
    var angles = copy found
    for angle in Int(own[t].low)..=Int(own[t].high) {
      if angle == found[t] or 0 < angle.abs() < farm.min_angle_deg { continue }
      if neighbors.any(other => (angle - other[t]).abs() > farm.max_step_deg) { continue }
      angles[t] = angle
      best_kw = max(best_kw, running_kw(farm, d, speed, angles, own))
    }
  }

  best_kw - found_kw
}

pub fn point(tenths: Int, power_kw: F64, thrust: F64) -> CurvePoint {
  CurvePoint { speed_ms: Tenths.units(tenths), power_kw, thrust }
}

// Returns the example farm's turbines at other places, each with a limit of 25 degrees.
pub fn farm_at(places: [(F64, F64)]) -> Farm {
  turbines = List.filled_by(places.size, i => Turbine {
    name: "T{i + 1}",
    east_m: places[i].0,
    north_m: places[i].1,
    limit_deg: 25,
  })

  Farm { ..example_farm(), turbines }
}

const example: Str = embed "../examples/farm.json"

pub fn example_farm() -> Farm {
  Farm.parse(example) catch _ { panic("the example is valid") }
}

// IEA Wind Task 37's first case study gives 366,941.57 MWh a year for this layout of 16 turbines.
test "the plain version gives a published farm's yearly energy" {
  var places: List<(F64, F64)> = [(0.0, 0.0)]
  for (count, radius) in [(5, 650.0), (10, 1300.0)] {
    for i in 0..count {
      bearing = (360.0 * F64(i) / F64(count)).to_radians()
      places.push((radius * bearing.cos(), radius * bearing.sin()))
    }
  }

  farm = Farm {
    ..farm_at(places),
    rotor_diameter_m: 130.0,
    wake: Wake {
      expansion: 0.0324555,
      deflection_decay: 0.0,
      yaw_loss_exponent: 0.0,
      rotor_average: false,
    },
    curve: [point(0, 0.0, 0.0), point(1, 0.0, 8.0 / 9.0), point(250, 0.0, 8.0 / 9.0)],
  }

  var mwh = 0.0
  for sector, per_mille in [25, 24, 29, 36, 63, 65, 100, 122, 63, 38, 39, 83, 213, 46, 32, 22] {
    for rotor in rotors(farm, 22.5 * F64(sector), 9.8, [0; 16]) {
      mwh += 8.76 * F64(per_mille) * 3.35 * ((rotor.wind_ms - 4.0) / 5.8).powi(3)
    }
  }

  expect (mwh - 366_941.57).abs() < 0.05
}

test "a lone rotor loses power as it's turned, unless the wind is strong" {
  farm = farm_at([(0.0, 0.0)])
  expect rotors(farm, 0.0, 8.0, [0])[0].power_kw == 3120.0
  expect (rotors(farm, 0.0, 8.0, [20])[0].power_kw / 3120.0 - 0.89).abs() < 0.01
  expect rotors(farm, 0.0, 16.0, [20])[0].power_kw == 8000.0
}

test "in a north wind, a rotor that's turned clockwise sends its wake east" {
  farm = farm_at([(0.0, 0.0), (80.0, -1000.0)])
  powers = [-20, 0, 20].map(yaw => rotors(farm, 0.0, 8.0, [yaw, 0])[1].power_kw)
  expect powers[0] > powers[1] > powers[2]
}
