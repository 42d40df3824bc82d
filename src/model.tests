import sim
import ./limits { stop }
import ./plain
import ./samples
import ./stepwise

test "the misses are even on both sides, and add up to certainty" {
  misses = normal_misses(each(0.0, 1e-300, 0.3, 3.0, 15.0), each(1, 2))
  expect (misses.sum(miss => miss.weight) - 1.0).abs() < 1e-12
  expect misses.reversed().map(miss => Miss { ..miss, error: -miss.error }) == misses
}

test "facing the wind gains exactly nothing" {
  farm = plain.example_farm()
  powers = Model.exact(farm, [270]).powers(270, facing(farm), samples.no_stops(farm))
  expect powers.size == 22 and powers.all(power => power.gain_kw == 0.0)
  expect (powers[21].facing_kw - 12.0 * 8000.0).abs() < 1e-6
}

test "without wakes, each turbine makes what it would alone" {
  farm = plain.example_farm()
  found_kw = unwaked_kw(exact_lone_kw(farm)[4], samples.no_stops(farm)[4])
  expect (found_kw - 12.0 * plain.expected_kw(plain.farm_at([(0.0, 0.0)]), 0, 8, [0])).abs() < 0.1
}

test "a stopped turbine makes no power and leaves no wake, however wrong the direction is" {
  farm = Farm { ..plain.farm_at([(0.0, 0.0), (500.0, 0.0)]), direction_error_deg: each(0.0, 15.0) }
  (model, running) = (Model.exact(farm, [270]), limits.either_way(0))
  allowed: List<List<Allowed>> =
    List.filled_by(22, s => [stop, if s % 3 == 0 { stop } else { running }])
  powers = model.powers(270, facing(farm), allowed)
  for s, lone_kw in model.lone_kw() {
    expect powers[s] == Power { facing_kw: if s % 3 == 0 { 0.0 } else { lone_kw }, gain_kw: 0.0 }
    expect unwaked_kw(lone_kw, allowed[s]) == powers[s].facing_kw
  }
}

test "a gain that needs the exact direction is lost when the direction is uncertain" {
  gains = [0.0, 15.0].map(direction_error_deg => {
    farm = Farm { ..plain.farm_at([(0.0, 0.0), (40.0, -1000.0)]), direction_error_deg }
    Model.exact(farm, [0]).powers(0, List.filled(22, [-20, 0]), samples.no_stops(farm))[4].gain_kw
  })

  expect gains[0] > 100.0 and gains[1] < -100.0
}

test "the example's powers are within a tenth of a kW of the plain version" {
  farm = plain.example_farm()
  direction = each(0, 195, 272)
  angles = List.filled_by(22, i => List.filled_by(12, t => (7 * i + 11 * t) % 31 - 15))
  entries = angles.map(entry => entry.map(a => Angle(a)))
  powers = Model.exact(farm, [direction]).powers(direction, entries, samples.no_stops(farm))
  for i, power in powers {
    expect (power.facing_kw - plain.expected_kw(farm, direction, 4 + i, [0; 12])).abs() < 0.1
    steered_kw = plain.expected_kw(farm, direction, 4 + i, angles[i])
    expect (power.facing_kw + power.gain_kw - steered_kw).abs() < 0.1
  }
}

test "any entry's power is within tolerance of the plain version" (size: u8) {
  farm = samples.any_farm(1 + size % 6)
  trace(farm)
  direction = if Sim.below(4) == 0 { sim.one_of([0, 359]) } else { samples.any_direction() }
  angles = List.filled_by(farm.speed_count(), _ => samples.any_angles(farm))
  (entries, allowed) = (angles.map(entry => entry.map(a => Angle(a))), samples.any_stops(farm))
  powers = Model.exact(farm, [direction]).powers(direction, entries, allowed)
  tolerance = 1e-3 * farm.peak_kw() * F64(farm.turbines.size)

  expect powers.size == angles.size
  for i, power in powers {
    speed = farm.lowest_speed() + i
    facing_kw = plain.running_kw(farm, direction, speed, farm.turbines.map(_ => 0), allowed[i])
    steered_kw = plain.running_kw(farm, direction, speed, angles[i], allowed[i])
    expect (power.facing_kw - facing_kw).abs() <= tolerance
    expect (power.facing_kw + power.gain_kw - steered_kw).abs() <= tolerance
  }
}

fn Model.allowing(self, doubt_kw: F32) -> Model {
  Model { ..self, recheck: Recheck(@machine, 1e-7, doubt_kw) }
}

test "any entry's power in the lanes is the stepwise version's, to the last bit" (size: u8) {
  set_time_limit(120s)
  farm = samples.any_farm(1 + size % 10)
  trace(farm)
  (direction, entries) = (samples.any_direction(), samples.any_entries(farm))
  model = Model.exact(farm, [direction]).allowing(F32.infinity())
  allowed = samples.any_stops(farm)
  powers = model.powers(direction, entries, allowed)
  expected = stepwise.exact(farm, direction, allowed)
  expect powers.size == entries.size and model.quick_powers(direction, entries, allowed) == powers
  for s, power in powers {
    expect (power.facing_kw, power.gain_kw) == expected.power(s, entries[s])
  }
}

test "any entry's power in F64 is the plain version's, but for being kept as an F32" (size: u8) {
  farm = samples.any_farm(1 + size % 4)
  trace(farm)
  (direction, entries) = (samples.any_direction(), samples.any_entries(farm))
  tolerance = 2e-7 * farm.peak_kw() * F64(farm.turbines.size)
  (model, allowed) = (Model.exact(farm, [direction]).allowing(-1.0), samples.any_stops(farm))
  for s, power in model.powers(direction, entries, allowed) {
    (speed, angles) = (farm.lowest_speed() + s, entries[s].map(angle => Int(angle)))
    facing_kw = plain.running_kw(farm, direction, speed, angles.map(_ => 0), allowed[s])
    steered_kw = plain.running_kw(farm, direction, speed, angles, allowed[s])
    expect (power.facing_kw - facing_kw).abs() <= tolerance
    expect (power.gain_kw - (steered_kw - facing_kw)).abs() <= tolerance
  }
}
