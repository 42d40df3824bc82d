import sim
import ./falls { is_storm }
import ./farm { CurvePoint }
import ./farms { even_row, pair }
import ./limits { Allowed, Lowest, Restriction, stop }
import ./plain
import ./ranges { WindRange }
import ./samples
import ./stepwise

fn proposal_for(farm: Farm, rows: [Restriction] = []) -> Angles {
  propose(farm, limits.for_farm(farm, rows), Wind.parse("direction_deg,speed_ms\n270,8\n", farm))
}

test "with a free step, the upwind turbine of a pair gets the best angle that there is" {
  farm = Farm { ..pair(), max_step_deg: 90 }
  angles = proposal_for(farm)
  for direction in [264, 268, 271, 275] {
    for speed in [6, 9, 12] {
      powers = List.filled_by(51, i => plain.expected_kw(farm, direction, speed, [i - 25, 0]))
      best = powers.max_by(kw => kw) else panic("there are 51")
      entry = angles[direction][speed - 4].map(angle => Int(angle))
      expect best > powers[25] + 1.0
      expect plain.expected_kw(farm, direction, speed, entry) >= best - 0.1
    }
  }
}

test "a pair is steered to the nearer side, and only when a wake costs power" {
  angles = proposal_for(pair())
  expect angles[265][4][0] >= 10 and angles[275][4][0] <= -10
  expect angles[85][4][1] >= 10 and angles[85][4][0] == 0
  expect angles[0] == facing(pair()) and angles[265][16] == [0, 0]
}

test "a row of three does nearly as well as the best of all its angles" {
  farm = Farm { ..even_row(3, 800.0), direction_error_deg: 0.0, max_step_deg: 90 }
  facing_kw = plain.expected_kw(farm, 268, 8, [0, 0, 0])
  var best_kw = facing_kw
  for first in -25..=25 {
    for second in -25..=25 {
      best_kw = max(best_kw, plain.expected_kw(farm, 268, 8, [first, second, 0]))
    }
  }

  found_kw = plain.expected_kw(farm, 268, 8, proposal_for(farm)[268][4].map(angle => Int(angle)))
  expect found_kw - facing_kw >= 0.99 * (best_kw - facing_kw) > 100.0
}

// Away from the directions where the pair changes sides, the storm is all that holds it back.
test "beside a storm speed, a pair gets the best angle that the step allows" {
  set_time_limit(120s)
  var farm = Farm { ..pair(), direction_error_deg: 0.0, max_step_deg: each(5..=14) }
  farm.wake.yaw_loss_exponent = 1.0
  (farm.turbines[0].limit_deg, farm.turbines[1].limit_deg) = (45, 0)
  storm = each(6, 11)
  farm.curve.retain(point => point.ms() <= 11.0)
  for edit point in farm.curve {
    if point.ms() == F64(storm) {
      point.power_kw = if storm == 6 { 700.0 } else { 5800.0 }
    }
  }

  angles = proposal_for(farm)
  for direction in [264, 265, 275] {
    for speed in 7..=10 {
      reach = min(farm.max_step_deg * (speed - storm).abs(), 45)
      found_kw =
        plain.expected_kw(farm, direction, speed, [Int(angles[direction][speed - 4][0]), 0])
      for angle in -reach..=reach {
        expect plain.expected_kw(farm, direction, speed, [angle, 0]) <= found_kw + 0.1
      }
    }
  }
}

test "a storm that's far from any steering changes no lighter wind's angles" {
  set_time_limit(120s)
  farm = Farm { ..pair(), max_step_deg: each(1, 2, 9) }
  tail = each(
    [plain.point(251, 0.0, 0.0), plain.point(300, 0.0, 0.0)],
    [plain.point(270, 6000.0, 0.04), plain.point(350, 1000.0, 0.02)],
  )

  expected = proposal_for(farm)
  for direction, entries in proposal_for(Farm { ..farm, curve: farm.curve + tail }) {
    expect entries[..22] == expected[direction]
  }
}

// Any curve is led on to a plateau at its peak, which then wobbles, and may end in a storm.
test "a fall of 1% or less changes no angle that's proposed for any farm" (size: u8) {
  set_time_limit(120s)
  var level = samples.any_farm(1 + size % 3)
  if Sim.below(3) == 0 { level = samples.with_any_least(level) }
  var wobbly = copy level, tenths = level.curve[level.curve.size - 1].speed_ms.units
  falls = List.filled_by(1 + Sim.below(4), _ => sim.one_of([0.01, 0.0, 0.0006, 0.005]))
  storm: List<F64> = if Sim.below(3) == 0 { [0.0, sim.one_of([1.0, 0.02])] } else { [] }
  for fall in [0.0] + falls + storm {
    tenths += sim.one_of([30, 1, 7, 10, 50])
    given = plain.point(tenths, (1.0 - fall) * level.peak_kw(), sim.one_of([0.05, 0.4, 0.8]))
    wobbly.curve.push(given)
    level.curve.push(
      if fall > 0.01 { given } else { CurvePoint { ..given, power_kw: level.peak_kw() } }
    )
  }

  trace(wobbly)
  (found, expected) = (proposal_for(wobbly), proposal_for(level))
  for direction, entries in found { expect entries == expected[direction] }
}

fn coarse_entries(farm: Farm, allowed: Limits, wind: Wind, direction: Direction) -> List<Entry> {
  search = Search(:coarse, farm, allowed, wind, [direction])
  search.improved(direction, facing(farm), List.filled(farm.speed_count(), true), [])
}

test "with a free step, a storm costs any farm's other speeds nothing" (size: u8) {
  set_time_limit(120s)
  farm = Farm { ..samples.any_farm(1 + size % 6), max_step_deg: 90 }
  trace(farm)
  direction = samples.any_direction()
  wind = Wind.parse("direction_deg,speed_ms\n270,8\n", farm)
  own_limits = farm.turbines.map(turbine => limits.either_way(turbine.limit_deg))
  heedless = List.filled(360, List.filled(farm.speed_count(), own_limits))
  expected = coarse_entries(farm, heedless, wind, direction)
  for s, entry in coarse_entries(farm, limits.for_farm(farm, []), wind, direction) {
    expect is_storm(farm, s) or entry == expected[s]
  }
}

fn row(turbine: Size, range: WindRange, allowed: Allowed) -> Restriction {
  Restriction { turbine, range, allowed }
}

test "at and beside a restricted entry, a pair gets the best angle that its neighbors allow" {
  set_time_limit(120s)
  var farm = Farm { ..even_row(2, 1010.0), direction_error_deg: 0.0 }
  (farm.max_step_deg, farm.turbines[1].limit_deg) = (each(1, 4, 7, 9, 20, 90), 0)
  restriction = each(
    row(0, WindRange {}, Allowed { low: -3, high: 18 }),
    row(0, WindRange { from_ms: 10.0 }, Allowed { low: -2, high: 8 }),
    row(0, WindRange { from_deg: 260.0, to_deg: 271.0 }, Allowed { low: 0, high: 25 }),
    row(
      0,
      WindRange { from_deg: 267.0, to_deg: 267.0, from_ms: 8.0, to_ms: 8.0 },
      Allowed { low: -25, high: 3 },
    ),
    row(0, WindRange { from_deg: 267.0, to_deg: 267.0 }, stop),
    row(1, WindRange { from_ms: 10.0 }, stop),
  )

  (allowed, angles) = (limits.for_farm(farm, [restriction]), proposal_for(farm, [restriction]))
  for d in 262..=278 {
    // The search's price for 25 degrees is 0.4 kW.
    for s in 1..9 {
      expect plain.gain_left_kw(farm, allowed, angles, d, s) <= 0.4
    }
  }
}

test "with a least angle, a pair gets the best angle that's left and that its neighbors allow" {
  set_time_limit(120s)
  var farm = Farm { ..even_row(2, 1010.0), direction_error_deg: 0.0 }
  farm.turbines[1].limit_deg = 0
  (farm.min_angle_deg, farm.max_step_deg) =
    each((2, 2), (2, 5), (3, 5), (5, 5), (4, 7), (7, 7), (12, 20), (3, 90), (12, 90), (22, 90))
  rows: List<Restriction> = match each(0..4) {
    0 => []
    1 => [row(0, WindRange {}, Allowed { low: Lowest(1 - farm.min_angle_deg), high: 25 })]
    2 => [row(0, WindRange { from_ms: 10.0 }, Allowed { low: -2, high: 8 })]
    else => [row(0, WindRange { from_deg: 267.0, to_deg: 267.0 }, stop)]
  }

  (allowed, angles) = (limits.for_farm(farm, rows), proposal_for(farm, rows))
  for d in 250..=290 {
    for s in 1..10 {
      expect plain.gain_left_kw(farm, allowed, angles, d, s) <= 0.4
    }
  }
}

test "with a least angle, a pair rises from a storm speed as far as the step allows" {
  set_time_limit(120s)
  var farm = Farm { ..pair(), direction_error_deg: 0.0 }
  (farm.min_angle_deg, farm.max_step_deg) = each((3, 3), (3, 5), (7, 7), (6, 9))
  farm.curve.retain(point => point.ms() <= 10.0)
  farm.curve.push(plain.point(110, 5800.0, 0.62))
  (angles, step) = (proposal_for(farm), farm.max_step_deg)
  expect angles[265][7] == [0, 0] and angles[265][6][0] == step and angles[275][6][0] == -step
  expect angles[0] == facing(farm)
}

test "a restriction changes no angle in directions that are far from it" {
  farm = Farm { ..pair(), max_step_deg: each(1, 5, 90) }
  restriction = row(1, WindRange { from_deg: 80.0, to_deg: 100.0 }, Allowed { low: -3, high: 8 })
  (free, found) = (proposal_for(farm), proposal_for(farm, [restriction]))
  expect found[180..] == free[180..] and found[..180] != free[..180]
}

fn check_proposal_with_any_restrictions(farm: Farm) {
  rows = samples.any_restrictions(farm)
  trace((farm, rows))
  (angles, allowed) = (proposal_for(farm, rows), plain.limits(farm, rows))
  expect smooth(angles, farm.max_step_deg, farm.min_angle_deg) == angles
  for d, entries in angles {
    for s, entry in entries {
      for t, angle in entry {
        expect allowed[d][s][t].low <= angle <= allowed[d][s][t].high
        expect not (0 < angle.abs() < farm.min_angle_deg)
      }
    }
  }
}

test "a proposal with any restrictions already keeps to them and to the step" (size: u8) {
  set_time_limit(120s)
  check_proposal_with_any_restrictions(samples.any_farm(1 + size % 3))
}

test "a proposal with any least angle already keeps to it, the limits and the step" (size: u8) {
  set_time_limit(120s)
  check_proposal_with_any_restrictions(samples.with_any_least(samples.any_farm(1 + size % 3)))
}

test "a lone turbine always faces the wind" {
  farm = plain.farm_at([(0.0, 0.0)])
  expect proposal_for(farm) == List.filled(360, facing(farm))
}

test "a proposal for any farm already keeps to the limits and the step" (size: u8) {
  set_time_limit(120s)
  farm = samples.any_farm(1 + size % 3)
  trace(farm)
  angles = proposal_for(farm)
  expect smooth(angles, farm.max_step_deg, farm.min_angle_deg) == angles
  for entries in angles {
    for s, entry in entries {
      for t, angle in entry { expect angle.abs() <= farm.turbines[t].limit_deg }
      expect not is_storm(farm, s) or entry.all(angle => angle == 0)
    }
  }
}

fn at_each_speed(farm: Farm, moves: [Int]) -> List<List<Int>> {
  List.filled(farm.speed_count(), copy moves)
}

// Returns the direction's improved entries, once it has compared them with the stepwise version's.
fn compared(
  farm: Farm,
  direction: Direction,
  entries: List<Entry>,
  moves: [List<Int>],
  beside: [List<Entry>],
  rows: [Restriction] = [],
  tries_ends: Bool = false,
) -> List<Entry> {
  wind = Wind.parse("direction_deg,speed_ms\n270,8\n90,8\n10,11\n", farm)
  allowed = limits.for_farm(farm, rows)
  pass: Pass = if tries_ends { :refit } else { :polish }
  aims = moves.map(own => pass.aims(farm, own))
  search = Search { ..Search(pass, farm, allowed, wind, [direction]), aims }
  found = search.improved(direction, entries, moves.map(own => not own.is_empty()), beside)
  expected = stepwise.rough(farm, direction, allowed[direction])
  expect found == expected.improved(search.weights, entries, moves, beside, tries_ends)
  found
}

test "the example gets the stepwise version's angles" {
  set_time_limit(120s)
  (farm, direction) = (plain.example_farm(), each(14, 266))
  coarse = compared(
    farm,
    direction,
    facing(farm),
    at_each_speed(farm, [-5, 5, -10, 10, -15, 15, -20, 20, -25, 25]),
    [],
  )
  expect facing(farm) != coarse
    and coarse != compared(farm, direction, coarse, at_each_speed(farm, [-1, 1, -2, 2]), [coarse])
}

// A turbine here has dozens of wakes, and what's downwind of it takes more than one word.
test "70 turbines get the stepwise version's angles" {
  set_time_limit(120s)
  places = List.filled_by(70, i => (900.0 * F64(i % 14) + 11.0 * F64(i), 700.0 * F64(i / 14)))
  farm = Farm { ..plain.farm_at(places), direction_error_deg: 0.3 }
  coarse = compared(farm, 266, facing(farm), at_each_speed(farm, [-5, 5, 10, 15]), [])
  expect coarse[4].count(angle => angle != 0) > 35
  expect coarse != compared(farm, 266, coarse, at_each_speed(farm, [-1, 1, -2, 2]), [coarse])
}

fn compare_any_moves(farm: Farm) {
  trace(farm)
  shared = List.filled_by(Sim.below(7), i => sim.one_of([1, -1]) * (3 * i + 1 + Sim.below(3)))
  moves = List.filled_by(farm.speed_count(), _ => shared + [-19, 19][..Sim.below(3)])
  beside = List.filled_by(Sim.below(3) / 2, _ => samples.any_entries(farm))
  (direction, entries) = (samples.any_direction(), samples.any_entries(farm))
  _ = compared(farm, direction, entries, moves, beside)
  rows = samples.any_restrictions(farm)
  trace(rows)
  _ = compared(farm, direction, entries, moves, beside, rows, tries_ends: Sim.below(2) == 0)
}

test "any farm gets the stepwise version's angles" (size: u8) {
  set_time_limit(120s)
  compare_any_moves(samples.any_farm(1 + size % 6))
}

test "any least angle gets the stepwise version's angles" (size: u8) {
  set_time_limit(120s)
  compare_any_moves(samples.with_any_least(samples.any_farm(1 + size % 6)))
}
