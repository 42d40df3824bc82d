import sim
import ./farm { Angle }
import ./farms { even_row }
import ./lanes { free_wind, idle }
import ./layout { Layout }
import ./plain
import ./samples

// The worst difference from the plain version in any turbine's power, as a part of the peak.
data Differences { lanes_alone: F64, rechecked: F64 }

// Half of the lanes face the wind, and `pick` gives the others' angles, by lane and turbine. A
// power that the lanes are trusted with has to be within its doubt.
fn differences(
  farm: Farm,
  direction: Int,
  first_speed: Int,
  pick: fn(Int, Int) -> Int,
) -> Differences {
  rows = List.filled_by(farm.turbines.size, t => {
    var row = [Angle(0); lane_count]
    for k in 8..lane_count { row[k] = Angle(pick(k, t)) }
    row
  })

  (machine, layout) = (Machine(farm), Layout(farm, direction, 1e-7))
  recheck = Recheck(machine, 1e-7, F32(max_doubt * farm.peak_kw()))
  stops = rows.map(_ => [false; lane_count])
  inflow = Inflow { layout, free: free_wind(farm, k => first_speed + k % 8), stops, error: 0 }
  var alone = List.filled(rows.size, idle), rotors = copy alone, doubts = copy alone
  flow.follow(machine, inflow, rows, edit alone)
  greatest = recheck.follow_lanes(machine, inflow, rows, edit rotors, edit doubts)
  expect rotors == alone
  recheck.follow(farm, machine, direction, inflow, rows, edit rotors, edit doubts)

  var worst = Differences { lanes_alone: 0.0, rechecked: 0.0 }
  for k in 0..lane_count {
    (speed, yaws) = (F64(inflow.free[k]) / 10.0, rows.map(row => Int(row[k])))
    for t, expected in plain.rotors(farm, F64(direction), speed, yaws) {
      (before, after) = (alone[t].power[k], rotors[t].power[k])
      part_off = [before, after].map(kw => (F64(kw) - expected.power_kw).abs() / farm.peak_kw())
      if greatest[k] <= recheck.max_doubt_kw {
        // The doubt leaves out the power's own last roundings.
        expect after == before and part_off[0] <= F64(doubts[t].power[k]) / farm.peak_kw() + 2e-7
      } else {
        expect after == F32(expected.power_kw)
      }

      worst.lanes_alone = max(worst.lanes_alone, part_off[0])
      worst.rechecked = max(worst.rechecked, part_off[1])
    }
  }

  worst
}

// Each of these was out by 30 kW or more, where the tolerance is 8.
test "a long row stays within tolerance, though the lanes alone don't" {
  (count, spacing, cut_in) = each((20, 500.0, 34), (40, 334.0, 34), (40, 167.0, 30))
  var farm = even_row(count, spacing)
  farm.curve = [plain.point(cut_in, 0.0, 0.0)] + farm.curve[1..]
  found =
    List.filled_by(10, i => differences(farm, 262 + i, 0, (k, t) => (7 * k + 11 * t) % 51 - 25))
  expect found.any(worst => worst.lanes_alone > 1e-3)
    and found.all(worst => worst.rechecked <= 1e-3)
}

test "each turbine of any long row is within tolerance of the plain version" (size: u8) {
  farm = samples.any_row(2 + size % 60)
  trace(farm)
  if farm.peak_kw() == 0.0 { return }
  (first_speed, widest) = (Sim.below(farm.speed_count()), sim.one_of([2, 25, 45]))
  worst = differences(
    farm,
    262 + Sim.below(17),
    first_speed,
    (_, _) => Sim.below(2 * widest + 1) - widest,
  )
  expect worst.rechecked <= 1e-3
}

test "so is each turbine of any farm" (size: u8) {
  farm = samples.any_farm(1 + size % 80)
  trace(farm)
  if farm.peak_kw() == 0.0 { return }
  first_speed = Sim.below(farm.speed_count())
  worst = differences(farm, samples.any_direction(), first_speed, (_, _) => Sim.below(91) - 45)
  expect worst.rechecked <= 1e-3
}

test "an ordinary row is left as the lanes found it" {
  worst =
    differences(even_row(40, 800.0), each(265..276), each(0, 8, 16), (k, t) => (k + t) % 21 - 10)
  expect worst.rechecked == worst.lanes_alone and worst.rechecked < 1e-5
}

// The lanes' rounding moves this wake clear of the turbine, where its bell is flat.
test "a narrow wake that's steered onto a far turbine is felt there" {
  var farm = plain.farm_at([(0.0, 0.0), (2_052_206.916769, -98_299_697.062229)])
  farm.rotor_diameter_m = 0.1
  (farm.wake.expansion, farm.wake.deflection_decay) = (0.0, 0.0)
  farm.curve = [
    plain.point(30, 0.0, 0.0),
    plain.point(40, 100.0, 0.8),
    plain.point(130, 8000.0, 0.8),
    plain.point(140, 8000.0, 0.8),
  ]

  expect differences(farm, 0, 8, (_, _) => 3).rechecked <= 1e-3
}

// Returns a number from 0 to 1, which is often one of those ends.
fn any_part() -> F64 { sim.one_of([0.0, 1.0, F64(Sim.below(1_000_000)) / 1e6]) }

// Returns a number of any size from 10^low to 10^high.
fn any_size(low: F64, high: F64) -> F64 { F64(10.0).pow(low + (high - low) * any_part()) }

// Returns a number that's within `doubt` of x.
fn any_near(x: F32, doubt: F64) -> F64 { F64(x) + doubt * (2.0 * any_part() - 1.0) }

// The farms above only show the errors that the lanes happen to make. Here the truth is anywhere
// that the source's doubt allows, and the target is within a few widths of the wake.
test "a wake is within its doubt, however far off its source may be" (_draw: u8) {
  for _ in 0..200 {
    (thrust, skew) = (F32(any_part()), F32(any_near(0.0, 0.1925)))
    (choke, level, reach) = (1.0 / any_size(0.0, 3.0), -1.17 * any_part(), any_size(-2.0, 10.0))
    offset = F64(skew) * reach + any_near(0.0, 9.0)
    (thrust_off, skew_off) = (any_size(-9.0, 0.0), any_size(-9.0, 0.0))
    true_thrust = any_near(thrust, thrust_off).clamp(0.0, 1.0)
    miss = offset - any_near(skew, skew_off) * reach
    expected = (1.0 - (1.0 - true_thrust * choke).sqrt()).powi(2) * (level - miss * miss).exp2()

    link = Link {
      source: 0,
      choke: F32(choke),
      level: F32(level),
      offset: F32(offset),
      reach: F32(reach),
    }

    // As in `rotor_doubt`, a source's doubt has room for a few roundings.
    source = Source { thrust: [thrust; lane_count], skew: [skew; lane_count] }
    doubt = Source {
      thrust: [F32(thrust_off) + 4.0 * rounding * thrust; lane_count],
      skew: [F32(skew_off) + 4.0 * rounding * skew.abs(); lane_count],
    }

    var squares = zeros, spread = zeros
    add_wake(edit squares, link, source)
    add_doubt(edit spread, link, source, doubt)

    // Both numbers have the error of `exp2`, and `follow_lanes` allows for the cutoff's square.
    allowed = F64(squares[0] + spread[0]) * F64(exp2_error + 5.0 * rounding) + 1e-14
    trace((link, thrust, skew, thrust_off, skew_off))
    expect (F64(squares[0]) - expected).abs() <= F64(spread[0]) + allowed
  }
}
