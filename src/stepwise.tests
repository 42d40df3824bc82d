// The search and the powers with no shortcuts: one speed and one angle at a time, and every flow
// from the first turbine. Unlike plain.tests it rounds as the lanes do, so the program has to match
// it to the last bit. That matters because a last bit can decide between two angles.
import ./falls
import ./farm { Angle, Farm }
import ./limits { Allowed }
import ./plain

data Link { source: Size, choke: F32, level: F32, offset: F32, reach: F32 }

// One error in the measured direction, and the farm as that wind meets it.
data Case { error: Int, weight: F64, order: List<Size>, links: List<List<Link>> }

data Rotor { thrust: F32, skew: F32, power: F32 }

// A farm in one measured direction, with that direction's limits.
pub type Stepwise {
  farm: Farm,
  allowed: List<List<Allowed>>,
  cases: List<Case>,
  is_leveled: List<Bool>,  // by speed: whether a fall of 1% or less is read as no fall
}

pub fn exact(farm: Farm, direction: Int, allowed: [List<Allowed>]) -> Stepwise {
  sampled(farm, direction, allowed, 1e-7, 1)
}

pub fn rough(farm: Farm, direction: Int, allowed: [List<Allowed>]) -> Stepwise {
  // At a storm speed, the powers only decide how many speeds are tried. The program doesn't level
  // a curve just for that.
  is_leveled = List.filled_by(farm.speed_count(), s => {
    falls.can_meet_wobble(farm) or not plain.is_storm(farm, farm.lowest_speed() + s)
  })

  spacing = if farm.direction_error_deg < 2.0 { 1 } else { 2 }
  Stepwise { ..sampled(farm, direction, allowed, 1e-3, spacing), is_leveled }
}

fn sampled(
  farm: Farm,
  direction: Int,
  allowed: [List<Allowed>],
  cutoff: F64,
  spacing: Int,
) -> Stepwise {
  deviation = farm.direction_error_deg
  reach = (3.0 * deviation).ceil().to_int_clamped() / spacing
  errors = List.filled_by(2 * reach + 1, i => (i - reach) * spacing)
  odds = errors.map(e => if e == 0 { 1.0 } else { (-0.5 * (F64(e) / deviation).powi(2)).exp() })
  cases = List.filled_by(errors.size, i => {
    (order, links) = layout(farm, (direction + errors[i]).floor_mod(360), cutoff)
    Case { error: errors[i], weight: odds[i] / odds.sum(x => x), order, links }
  })

  Stepwise { farm, allowed, cases, is_leveled: List.filled(farm.speed_count(), false) }
}

fn layout(farm: Farm, direction: Int, cutoff: F64) -> (List<Size>, List<List<Link>>) {
  (sin, cos) = (F64(direction).to_radians().sin(), F64(direction).to_radians().cos())
  along = farm.turbines.map(t => -(t.east_m * sin + t.north_m * cos) / farm.rotor_diameter_m)
  left = farm.turbines.map(t => (t.east_m * cos - t.north_m * sin) / farm.rotor_diameter_m)
  order = List.filled_by(along.size, i => Size(i)).sorted_by(i => along[i])
  links = List.filled_by(along.size, target => order.filter_map(source => {
    (x, y) = (along[target] - along[source], left[target] - left[source])
    if x <= 1e-5 { return none }
    width_squared = (farm.wake.expansion * x + F64(0.125).sqrt()).powi(2)
    variance = width_squared + if farm.wake.rotor_average { 1.0 / 16.0 } else { 0.0 }
    reach = x / (1.0 + 2.0 * farm.wake.deflection_decay * x)
    least_miss = max(y.abs() - farm.peak_thrust() * 0.1925 * reach, 0.0)
    falloff = least_miss * least_miss / (2.0 * variance)
    (choke, height) = (0.125 / width_squared, width_squared / variance)
    deepest = (1.0 - (1.0 - farm.peak_thrust() * choke).sqrt()) * height * (-falloff).exp()
    if falloff > -cutoff.ln() or deepest < cutoff { return none }
    scale = (1.4426950408889634 / variance).sqrt()
    Link {
      source,
      choke: F32(choke),
      level: F32(2.0 * height.log2()),
      offset: F32(y * scale),
      reach: F32(reach * scale),
    }
  }))

  (order, links)
}

fn with_wake(squares: F32, link: Link, source: Rotor) -> F32 {
  depth = 1.0 - (-source.thrust).mul_add(link.choke, 1.0).sqrt()
  miss = (-source.skew).mul_add(link.reach, link.offset)
  exponent = max((-miss).mul_add(miss, link.level), -60.0)
  whole = (exponent + 12_583_039.0) - 12_583_039.0
  f = exponent - whole
  series = f.mul_add(0.009582853, 0.055906426).mul_add(f, 0.24024099).mul_add(f, 0.69312419)
  (depth * depth).mul_add(series.mul_add(f, 1.0).ldexp(whole.to_int_clamped()), squares)
}

fn Stepwise.rotor(self, speed: Size, squares: F32, yaw: Int) -> Rotor {
  radians = F64(yaw).to_radians()
  speed_factor = F32(radians.cos().pow(@farm.wake.yaw_loss_exponent / 3.0))
  tenths = F32(10 * (@farm.lowest_speed() + speed)) * speed_factor * max(1.0 - squares.sqrt(), 0.0)
  whole = tenths.to_int_clamped()
  at = @farm.curve[..@farm.curve.size - 1].find_last_where(point => point.speed_ms.units <= whole)
    else return Rotor { thrust: 0.0, skew: 0.0, power: 0.0 }
  (low, high) = (@farm.curve[at], @farm.curve[at + 1])
  (from, to) = (low.speed_ms.units, high.speed_ms.units)
  thrust = between(from, to, low.thrust, high.thrust, tenths) * F32(radians.cos().powi(2))
  power = between(from, to, low.power_kw, high.power_kw, tenths)
  most = F32(@farm.curve[..at + 1].map(point => point.power_kw).max() else 0.0)
  Rotor {
    thrust: min(thrust, 1.0),
    skew: min(thrust, 1.0) * F32(0.5 * radians.sin()),
    power: if @is_leveled[speed] and power >= 0.989999 * most { max(power, most) } else { power },
  }
}

// Reads the line from `low` at the speed `from` to `high` at the speed `to`.
fn between(from: Int, to: Int, low: F64, high: F64, tenths: F32) -> F32 {
  slope = (high - low) / F64(to - from)
  start = low + slope * F64(tenths.to_int_clamped() - from)
  F32(slope).mul_add(tenths - tenths.floor(), F32(start))
}

fn Stepwise.flow(self, case: Case, speed: Size, angles: [Angle]) -> List<Rotor> {
  var rotors = angles.map(_ => Rotor { thrust: 0.0, skew: 0.0, power: 0.0 })
  for turbine in case.order {
    if @allowed[speed][turbine].is_stopped { continue }
    var squares = F32(0.0)
    for link in case.links[turbine] { squares = with_wake(squares, link, rotors[link.source]) }
    rotors[turbine] = @rotor(speed, squares, Int(angles[turbine]) - case.error)
  }

  rotors
}

// Returns what an entry would make facing the wind, and how much more it makes with its angles.
pub fn Stepwise.power(self, speed: Size, angles: [Angle]) -> (F64, F64) {
  var facing_kw = 0.0, gain_kw = 0.0
  for case in @cases {
    steered = @flow(case, speed, angles)
    for turbine, facing in @flow(case, speed, angles.map(_ => Angle(0))) {
      facing_kw += case.weight * F64(facing.power)
      gain_kw += case.weight * F64(steered[turbine].power - facing.power)
    }
  }

  (facing_kw, gain_kw)
}

// Returns what the farm gains if one turbine takes another angle. At each turbine, the wakes that
// may have changed are added up apart from the rest.
pub fn Stepwise.gain(self, speed: Size, angles: [Angle], turned: Size, angle: Angle) -> F64 {
  var gain = F32(0.0)
  for case in @cases {
    var rotors = @flow(case, speed, angles), is_affected = angles.map(_ => false)
    for turbine in case.order {
      links = case.links[turbine]
      if turbine != turned and not links.any(link => is_affected[link.source]) { continue }
      is_affected[turbine] = true
      if @allowed[speed][turbine].is_stopped { continue }
      var squares = [F32(0.0); 2]
      for link in links {
        edit sum = squares[Int(is_affected[link.source])]
        sum = with_wake(sum, link, rotors[link.source])
      }

      yaw = Int(if turbine == turned { angle } else { angles[turbine] }) - case.error
      rotor = @rotor(speed, squares[0] + squares[1], yaw)
      gain = (rotor.power - rotors[turbine].power).mul_add(F32(case.weight), gain)
      rotors[turbine] = rotor
    }
  }

  F64(gain)
}

// One turbine's angles for the speeds so far, what each gains, and their total score.
data Chain { offers: List<(Angle, F64)>, total: F64 }

// Gives each turbine one chance to make one of each speed's `moves`, within a step of the entries
// in `beside`. `weights` says how much each speed counts for.
pub fn Stepwise.improved(
  self,
  weights: [F64],
  take entries: List<List<Angle>>,
  moves: [List<Int>],
  beside: [List<List<Angle>>],
  tries_ends: Bool,
) -> List<List<Angle>> {
  (step, least, steered) = (@farm.max_step_deg, @farm.min_angle_deg, @steered_speeds())
  is_storm = List.filled_by(entries.size, s => plain.is_storm(@farm, @farm.lowest_speed() + s))
  var gains_kw = List.filled_by(entries.size, s => @power(s, entries[s]).1)
  for turbine in @cases[@cases.size / 2].order {
    var chains: List<Chain> = [Chain { offers: [], total: 0.0 }]
    for s, entry in entries {
      var offers: List<(Angle, F64)> = [(entry[turbine], 0.0)]
      room = List.filled_by(91, i => i - 45).filter(angle => {
        angle.abs() <= @farm.turbines[turbine].limit_deg
          and (angle == 0 or not is_storm[s])
          and @allowed[s][turbine].low <= angle <= @allowed[s][turbine].high
          and beside.all(side => (angle - side[s][turbine]).abs() <= step)
      })

      var tried = moves[s].map(move => Int(entry[turbine]) + move)
      if least >= 2 and not tried.is_empty() { tried.extend([0, -least, least]) }
      if tries_ends and not tried.is_empty() and not room.is_empty() {
        tried.extend([0, room[0], room[room.size - 1]])
      }

      for angle in tried {
        if s >= steered or not room.has(angle) or angle == entry[turbine] { continue }
        if 0 < angle.abs() < least { continue }
        gain_kw = @gain(s, entry, turbine, Angle(angle))
        if gain_kw >= 0.0 or gains_kw[s] + gain_kw >= 0.0 { offers.push((Angle(angle), gain_kw)) }
      }

      chains = offers.filter_map(((angle, gain_kw)) => {
        near = chains.filter(c => s == 0 or (Int(c.offers[s - 1].0) - angle).abs() <= step)
        var chain = copy try first_best(near)
        chain.offers.push((angle, gain_kw))
        chain.total += weights[s] * (gain_kw - 2e-6 * @farm.peak_kw() * F64(angle.abs()))
        chain
      })
    }

    for s, (angle, gain_kw) in (first_best(chains) else panic("nothing has to move")).offers {
      entries[s][turbine] = angle
      gains_kw[s] += gain_kw
    }
  }

  entries
}

fn first_best(chains: [Chain]) -> Chain? {
  chains.first_where(chain => chains.all(other => other.total <= chain.total))
}

fn Stepwise.steered_speeds(self) -> Int {
  (turbines, speeds) = (@farm.turbines, @farm.speed_count())
  for s in reverse 0..speeds {
    unwaked_kw = @cases.sum(case => case.weight * F64(@rotor(s, 0.0, -case.error).power))
    running = turbines.size - @allowed[s].count(allowed => allowed.is_stopped)
    if @power(s, turbines.map(_ => Angle(0))).0 < unwaked_kw * F64(running) * (1.0 - 1e-6) {
      widest = turbines.map(turbine => turbine.limit_deg).max() else panic("a farm has turbines")
      return s + 1 + max(widest - 1, 0) / @farm.max_step_deg
    }
  }

  0
}
