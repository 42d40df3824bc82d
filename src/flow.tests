import sim
import ./farm { Angle, Farm }
import ./lanes { free_wind, idle, lane_count }
import ./plain
import ./recheck { Recheck, max_doubt }
import ./samples

// Gives each lane its own angles, and returns the worst difference from the plain version in any
// turbine's power, as it would be reported.
fn worst_difference_kw(farm: Farm, direction: Int, error: Int, angles: [List<Int>]) -> F64 {
  (machine, layout) = (Machine(farm), Layout(farm, direction + error, 1e-7))
  recheck = Recheck(machine, 1e-7, F32(max_doubt * farm.peak_kw()))
  var rows = farm.turbines.map(_ => [Angle(0); lane_count])
  for k, lane in angles {
    for turbine, angle in lane { rows[turbine][k] = Angle(angle) }
  }

  var rotors = List.filled(farm.turbines.size, idle), doubts = copy rotors, worst = 0.0
  stops = rows.map(_ => [false; lane_count])
  for first in 0..farm.speed_count() by 8 {
    inflow = Inflow {
      layout,
      free: free_wind(farm, k => first + k % 8),
      stops,
      error: Angle(error),
    }

    recheck.follow(farm, machine, direction, inflow, rows, edit rotors, edit doubts)
    for k, lane in angles {
      speed = F64(farm.lowest_speed() + first + k % 8)
      if speed > farm.cut_out_ms() { continue }
      for turbine, rotor in plain.rotors(
        farm,
        F64(direction + error),
        speed,
        lane.map(a => a - error),
      ) {
        difference = (F64(rotors[turbine].power[k]) - rotor.power_kw).abs()
        expect difference.is_finite()
        worst = max(worst, difference)
      }
    }
  }

  worst
}

test "each turbine of the example is within a tenth of a kW of the plain version" {
  farm = plain.example_farm()
  angles = List.filled_by(lane_count, k => List.filled_by(12, t => (7 * k + 11 * t) % 51 - 25))
  for direction in 0..360 by 15 {
    expect worst_difference_kw(farm, direction, -2, angles) < 0.1
  }
}

test "each turbine of any farm is within tolerance of the plain version" (size: u8) {
  farm = samples.any_farm(1 + size % 12)
  trace(farm)
  angles = List.filled_by(lane_count, _ => samples.any_angles(farm))
  (direction, error) = (samples.any_direction(), [0, 3, -45, 45][Sim.below(4)])
  expect worst_difference_kw(farm, direction - error, error, angles) <= 1e-3 * farm.peak_kw()
}

// The test above found this one, on which the lanes alone are out by twice the tolerance.
test "so is each of twelve turbines whose thrust jumps" {
  places =
    List.filled_by(12, i => (480_000.0 + 167.0 * F64(i / 2), 6_790_000.0 + 267.0 * F64(i % 2)))
  points = [(42, 0, 0), (47, 1000, 0), (48, 0, 1), (49, 0, 0), (50, 0, 8), (130, 0, 0), (250, 0, 0)]
  var farm = plain.farm_at(places)
  farm.curve =
    points.map(((tenths, kw, thrust)) => plain.point(tenths, F64(kw), F64(thrust) / 10.0))
  (farm.wake.expansion, farm.wake.yaw_loss_exponent, farm.wake.rotor_average) = (0.0, 0.0, false)
  expect worst_difference_kw(farm, 262, 0, List.filled(lane_count, List.filled(12, -25))) <= 1.0
}
