import random
import sim
import ./farm { Farm }
import ./limits { stop }
import ./plain
import ./samples
import ./stepwise

// Tries some angles for each turbine in turn, and keeps one of them. Each try's gain is compared
// with two runs of the plain version, and has to be just what the stepwise version says.
fn check_tries(
  farm: Farm,
  direction: Direction,
  block: Size,
  allowed: [List<Allowed>],
  tolerance: F64,
  pick: fn(Int) -> Int,
) {
  (model, expected) = (Model.exact(farm, [direction]), stepwise.exact(farm, direction, allowed))
  downwind = model.layouts.map(layout => layout.map(found => Downwind(found)))
  speeds = min((block + 1) * lane_count, farm.speed_count())
  most_moves = [3, 12][pick(2)]
  var entries = List.filled_by(speeds, _ => farm.turbines.map(_ => Angle(pick(31) - 15)))
  order = Layout(farm, if pick(2) == 0 { direction } else { pick(360) }, 1.0).order
  var trial = Trial(model, downwind, direction, block * lane_count, entries, allowed, order)
  var packed = Moves(order.size)
  for turbine in order {
    var moves = List<Move>()
    for speed in trial.first_speed..speeds {
      for _ in 0..pick(most_moves + 1) { moves.push(Move { speed, angle: Angle(pick(91) - 45) }) }
    }

    trial.weigh(turbine, edit moves, edit packed)
    before = copy entries
    for move in moves {
      entries[move.speed][turbine] = move.angle
      powers = [before[move.speed], entries[move.speed]].map(entry => {
        (speed, angles) = (farm.lowest_speed() + move.speed, entry.map(a => Int(a)))
        plain.running_kw(farm, direction, speed, angles, allowed[move.speed])
      })

      expect (move.gain_kw - (powers[1] - powers[0])).abs() <= tolerance
      expect move.gain_kw
        == if move.angle == before[move.speed][turbine] {
          0.0
        } else {
          expected.gain(move.speed, before[move.speed], turbine, move.angle)
        }
    }

    trial.turn(turbine, entries)
  }
}

test "a try in the example gains what the plain version says, to a tenth of a kW" {
  var rng = random.new(1)
  farm = plain.example_farm()
  var allowed = samples.no_stops(farm)
  if each(false, true) {
    for s, edit entry in allowed { entry[s % 12] = stop }
  }

  check_tries(farm, each(1, 268), each(0, 1), allowed, 0.1, n => rng.below(n))
}

test "a try in any farm gains what the plain version says" (size: u8) {
  farm = samples.any_farm(1 + size % 6)
  trace(farm)
  block = Sim.below(farm.speed_count().ceil_div(lane_count))
  tolerance = 1e-3 * farm.peak_kw() * F64(farm.turbines.size)
  check_tries(
    farm,
    samples.any_direction(),
    block,
    samples.any_stops(farm),
    tolerance,
    n => Sim.below(n),
  )
}
