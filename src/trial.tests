import random
import sim
import ./farm { Farm }
import ./plain
import ./samples

// Tries some angles for each turbine in turn, and keeps one of them. Each try's gain is compared
// with two runs of the plain version.
fn check_tries(
  farm: Farm,
  direction: Direction,
  block: Size,
  tolerance: F64,
  pick: fn(Int) -> Int,
) {
  model = Model.exact(farm)
  downwind = model.layouts.map(layout => layout.downwind())
  speeds = min(block_size, farm.speed_count() - block * block_size)
  var entries = List.filled_by(speeds, _ => farm.turbines.map(_ => Angle(pick(31) - 15)))
  var trial = Trial(model, downwind, direction, block, entries), scratch = Scratch()
  for turbine in 0..farm.turbines.size {
    choices = List.filled_by(speeds, _ => List.filled_by(pick(4), _ => Angle(pick(91) - 45)))
    gains = trial.gains(turbine, choices, edit scratch)
    for k, edit entry in entries {
      speed = farm.lowest_speed() + block * block_size + k
      before = plain.expected_kw(farm, direction, speed, entry.map(a => Int(a)))
      for i, angle in choices[k] {
        entry[turbine] = angle
        after = plain.expected_kw(farm, direction, speed, entry.map(a => Int(a)))
        expect (gains[k][i] - (after - before)).abs() <= tolerance
      }
    }

    trial.turn(turbine, entries.map(entry => entry[turbine]))
  }
}

test "a try in the example gains what the plain version says, to a tenth of a kW" {
  var rng = random.new(1)
  check_tries(plain.example_farm(), each(1, 268), each(0, 2), 0.1, n => rng.below(n))
}

test "a try in any farm gains what the plain version says" (size: u8) {
  farm = samples.any_farm(1 + size % 6)
  trace(farm)
  block = Sim.below(farm.speed_count().ceil_div(block_size))
  tolerance = 1e-3 * farm.peak_kw() * F64(farm.turbines.size)
  check_tries(farm, samples.any_direction(), block, tolerance, n => Sim.below(n))
}
