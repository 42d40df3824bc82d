// What each of the search's four passes tries, and at which entries.
import parallel
import ./axes { direction_count, turned }
import ./falls { is_storm }
import ./farm { Farm, max_limit }
import ./limits { Limits, unrestricted }

const coarse_spacing = 5
const fine_moves = [-1, 1, -2, 2]

// How far a pass moves an angle: along a coarse grid, by a degree or two, or by any amount.
pub type Stride = grid | fine | any_size

// A pass that `tries_ends` also tries 0, and the furthest that a rotor may turn to each side. One
// that `heeds_sides` keeps within a step of the directions on either side. One that goes `by_entry`
// only changes an entry for its own gain, while the others let one speed give something up for the
// next.
pub table Pass | stride: Stride | tries_ends: Bool | heeds_sides: Bool | by_entry: Bool
    | max_rounds: Int {
  // Finds each direction's angles to the nearest few degrees.
  coarse | :grid     | false | false | false | 1

  // On a grid of 80 turbines, more rounds or wider moves add under a thousandth to the gain.
  polish | :fine     | false | true  | false | 2

  // A restriction or the least angle can hold an angle far from the coarse grid, or end a ramp that
  // began on it, and the polish is too short to make that up. At two degrees a round, this makes up
  // what any step's ramp to 45 degrees loses on the grid.
  refit  | :fine     | true  | true  | false | 10

  // Goes on until no entry gains much by a change of one angle. It ends by itself, and its limit is
  // for a row that's so chaotic that rounding passes for gain.
  climb  | :any_size | false | true  | true  | 100
}

// A mark for each entry, by direction and then by speed.
pub type Marks = List<List<Bool>>

// Returns the entries that the pass works on. The refit is only for those that a restriction or the
// least angle could hold, and the least angle could hold any.
pub fn Pass.scope(self, farm: Farm, limits: Limits) -> Marks {
  if self == :refit and not farm.has_least_angle() { return near_restrictions(farm, limits) }
  List.filled(direction_count, List.filled(farm.speed_count(), true))
}

// Marks each entry that's less than a full swing from a restricted one. Each degree and each m/s
// between them counts as one step.
fn near_restrictions(farm: Farm, limits: Limits) -> Marks {
  swing_steps = min((2 * farm.widest_limit()).ceil_div(farm.max_step_deg), max_limit)
  own = unrestricted(farm)
  restricted_speeds = parallel.map(limits, entries => {
    List.filled_by(own.size, s => s).filter(s => entries[s] != own[s])
  })

  parallel.filled_by(direction_count, direction => {
    var is_near = List.filled(own.size, false)
    for degrees in 1 - swing_steps..swing_steps {
      steps_left = swing_steps - 1 - degrees.abs()
      for speed in restricted_speeds[turned(direction, degrees)] {
        is_near[max(speed - steps_left, 0)..min(speed + steps_left + 1, own.size)].fill(true)
      }
    }

    is_near
  })
}

// An angle to try: some degrees from the current one, a fixed one, or an end of those that the
// limits and the step allow.
pub type Aim = moved(Int) | fixed(Int) | lowest | highest

// Returns all that the pass tries at a speed where its stride has these `moves`. Of angles that
// tie, the first is taken.
pub fn Pass.aims(self, farm: Farm, moves: [Int]) -> List<Aim> {
  var aims = moves.map(move => Aim.moved(move))

  // Moves can't be relied on to cross the angles that are too small, or to land beside them.
  least = farm.min_angle_deg
  if farm.has_least_angle() { aims.extend([:fixed(0), :fixed(-least), :fixed(least)]) }
  if @tries_ends { aims.extend([:fixed(0), :lowest, :highest]) }
  aims
}

// Returns the degrees that an angle may move by, at each speed.
pub fn Stride.moves(self, farm: Farm) -> List<List<Int>> {
  match self {
    :grid => grid_moves(farm)
    :fine => List.filled(farm.speed_count(), copy fine_moves[..])
    :any_size => List.filled(farm.speed_count(), multiples(1, up_to: 2 * farm.widest_limit()))
  }
}

fn grid_moves(farm: Farm) -> List<List<Int>> {
  // Coarse choices that were more than a step apart couldn't differ from one speed to the next.
  spacing = min(coarse_spacing, farm.max_step_deg)
  grid = multiples(spacing, up_to: max_limit)

  // On that grid alone, angles could rise from a storm speed's 0 by less than the step allows, and
  // by too much less for the polish to make up.
  step = min(farm.max_step_deg, 2 * max_limit)
  storms = List.filled_by(farm.speed_count(), s => s).filter(s => is_storm(farm, s))
  List.filled_by(farm.speed_count(), speed => {
    reach = storms.map(storm => step * (speed - storm).abs()).min() else return grid
    if reach % spacing == 0 { grid } else { grid + [-reach, reach] }
  })
}

// Returns them to both sides, with the smallest first.
fn multiples(spacing: Int, up_to: Int) -> List<Int> {
  var moves = List<Int>()
  for move in spacing..=up_to by spacing { moves.extend([-move, move]) }
  moves
}
