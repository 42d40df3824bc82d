// Proposes a table. In each direction it goes through the turbines from upwind, and gives each the
// angles that do most for the whole farm while the others stay as they are.
import parallel
import ./chain { Chain, ruled_out }
import ./farm { Angle, Farm, Limit, can_hold, max_limit }
import ./lanes { lane_count }
import ./layout { Downwind }
import ./limits { Limits, unrestricted }
import ./model { Entry, Model, Power, facing, unwaked_kw }
import ./moves { Moves }
import ./rules { Angles, smooth }
import ./trial { Move, Trial }
import ./wind { Direction, Wind, direction_count }

const coarse_spacing = 5
const fine_moves = [-1, 1, -2, 2]

// On a grid of 80 turbines, more rounds or wider moves add under a thousandth to the gain.
const polish_rounds = 2

// At two degrees a round, this makes up what any step's ramp to 45 degrees loses on the coarse
// grid.
const max_refit_rounds = 10

// A climb leaves any change that gains less than this part of a turbine's peak power, which is a
// quarter of the tolerance. So it ends by itself, and the limit is for a row that's so chaotic that
// rounding passes for gain.
const least_climb = 2.5e-4
const max_climb_rounds = 100

// Each degree has to earn this part of a turbine's peak power, so that no rotor is turned for the
// sake of a rounding error.
const price_per_degree = 2e-6

// A speed that the record lacks still gets angles, as if it blew for this part of the year.
const least_share = 1e-3

// While it's proposing, the search lets one speed give something up for the next. While it's
// climbing, an entry only changes for its own gain.
type Stage = proposing | climbing

type Search {
  stage: Stage,
  model: Model,
  downwind: List<Downwind?>,      // by true direction
  lone_kw: List<F64>,             // by speed
  weights: List<F64>,             // by speed
  coarse_moves: List<List<Int>>,  // by speed
  limits: read Limits,
  widest_limit: Limit,
  price_kw: F64,  // of a degree
  least_climb_kw: F64,
}

// A table has an angle for each direction, speed and turbine.
pub spec fn is_complete(angles: Angles, farm: Farm) -> Bool {
  angles.size == 360 and every entries in angles { has_every_entry(entries, farm) }
}

spec fn has_every_entry(entries: [Entry], farm: Farm) -> Bool {
  entries.size == farm.speed_count() and every entry in entries { entry.size == farm.turbines.size }
}

pub fn propose(farm: Farm, limits: Limits, wind: Wind) -> Angles {
  claim is_complete(result, farm)

  // The search takes the even directions and the odd ones in turn. With a wide error, each half
  // needs only half of the layouts.
  var angles = List.filled(direction_count, List<Entry>())
  for half in 0..2 {
    found = for_half(farm, limits, wind, half, (search, d) => search.best_alone(d))
    for i, entries in take found { angles[2 * i + half] = entries }
  }

  // Smoothing only turns rotors back, so each direction then takes what room its neighbors leave,
  // while they hold still.
  prove is_complete(angles, farm)  // These two spare the prover its longer search.
  angles = smooth(angles, farm.max_step_deg, farm.min_angle_deg)
  prove is_complete(angles, farm)  // Smoothing keeps the table's shape.
  moves = List.filled(farm.speed_count(), copy fine_moves[..])
  for turn in 0..2 * polish_rounds {
    found = for_half(farm, limits, wind, turn % 2, (search, d) => {
      search.improved(d, angles[d], moves, both_sides(angles, d))
    })

    for i, entries in take found { angles[2 * i + turn % 2] = entries }
  }

  refitted(farm, limits, wind, angles)
}

// A restriction or the least angle can hold an angle far from the coarse grid, or end a ramp that
// began on it, and the polish is too short to make that up. So the entries that they could hold are
// searched again, for as long as they or their neighbors change. The least angle could hold any.
fn refitted(farm: Farm, limits: Limits, wind: Wind, take angles: Angles) -> Angles {
  claim if is_complete(old angles, farm) { is_complete(result, farm) }

  moves = if farm.has_gap() {
    List.filled(direction_count, List.filled(farm.speed_count(), copy fine_moves[..]))
  } else {
    moves_near_restrictions(farm, limits)
  }

  var is_due = [true; direction_count]
  for turn in 0..2 * max_refit_rounds {
    directions = every_other(turn % 2).filter(d => is_due[d] and moves[d].any(own => own.size > 0))
    if directions.is_empty() { continue }
    search = Search(farm, limits, wind, directions)
    found = parallel.map(directions, d => {
      search.improved(d, angles[d], moves[d], both_sides(angles, d), tries_ends: true)
    })

    for i, entries in take found {
      direction = directions[i]
      is_due[direction] = false
      if entries == angles[direction] { continue }
      for side in -1..=1 { is_due[(direction + side).floor_mod(direction_count)] = true }
      angles[direction] = entries
    }
  }

  angles
}

// Improves a table that keeps the rules, until no entry gains much by a change of one angle. Every
// angle is tried, and an entry is tried again whenever it or a neighbor has changed.
pub fn climbed(farm: Farm, limits: Limits, wind: Wind, take angles: Angles) -> Angles {
  claim if is_complete(old angles, farm) { is_complete(result, farm) }

  reach = 2 * widest_limit(farm)
  every_move = List.filled_by(reach, i => i + 1).flat_map(move => [-move, move])
  var is_due = List.filled(direction_count, List.filled(farm.speed_count(), true))
  for turn in 0..2 * max_climb_rounds {
    directions = every_other(turn % 2).filter(d => is_due[d].has(true))
    if directions.is_empty() { continue }
    search = Search(farm, limits, wind, directions, stage: :climbing)
    found = parallel.map(directions, d => {
      moves = is_due[d].map(due => if due { copy every_move[..] } else { [] })
      search.improved(d, angles[d], moves, both_sides(angles, d))
    })

    for i, entries in take found {
      direction = directions[i]
      is_due[direction].fill(false)
      for speed, entry in entries {
        if entry == angles[direction][speed] { continue }
        for side in -1..=1 {
          is_due[(direction + side).floor_mod(direction_count)][speed] = true
          if 0 <= speed + side < entries.size { is_due[direction][speed + side] = true }
        }
      }

      angles[direction] = entries
    }
  }

  angles
}

// Returns the fine moves for each entry that's less than a full swing from a restricted one, and
// none for the rest. It's by direction and then by speed.
fn moves_near_restrictions(farm: Farm, limits: Limits) -> List<List<List<Int>>> {
  own = unrestricted(farm)
  marks: Angles = parallel.map(limits, entries => {
    List.filled_by(own.size, s => [Angle(if entries[s] == own[s] { max_limit } else { 0 })])
  })

  // Smoothing by a degree turns each mark into its distance from the nearest 0.
  reach = min((2 * widest_limit(farm)).ceil_div(farm.max_step_deg), max_limit)
  smooth(marks, 1, least: 0).map(distances => distances.map(distance => {
    if distance[0] < reach { copy fine_moves[..] } else { [] }
  }))
}

fn every_other(first: Int) -> List<Int> { List.filled_by(direction_count / 2, i => 2 * i + first) }

fn both_sides(angles: Angles, direction: Direction) -> Angles {
  [-1, 1].map(side => angles[(direction + side).floor_mod(direction_count)])
}

fn widest_limit(farm: Farm) -> Limit {
  farm.turbines.map(turbine => turbine.limit_deg).max() else panic("a farm has turbines")
}

// Returns the entries that `find` gives for every other direction, starting at `first`.
fn for_half(
  farm: Farm,
  limits: Limits,
  wind: Wind,
  first: Int,
  find: pure fn(Search, Direction) -> List<Entry>,
) -> Angles {
  directions = every_other(first)
  search = Search(farm, limits, wind, directions)
  parallel.map(directions, direction => find(search, direction))
}

fn Search.new(
  farm: Farm,
  limits: Limits,
  wind: Wind,
  directions: [Int],
  stage: Stage = :proposing,
) -> Search {
  from limits
  claim identical(result.model.farm, farm)

  model = match stage {
    :proposing => Model.rough(farm, directions)
    :climbing => Model.fine(farm, directions)
  }

  Search {
    stage,
    downwind: parallel.map(model.layouts, layout => layout.map(found => Downwind(found))),
    lone_kw: model.lone_kw(),
    weights: List.filled_by(farm.speed_count(), s => max(wind.speed_share(s), least_share)),
    coarse_moves: coarse_moves(farm),
    limits,
    widest_limit: widest_limit(farm),
    price_kw: price_per_degree * farm.peak_kw(),
    least_climb_kw: least_climb * farm.peak_kw(),
    model,
  }
}

// Returns each speed's first moves away from facing the wind.
fn coarse_moves(farm: Farm) -> List<List<Int>> {
  // Coarse choices that were more than a step apart couldn't differ from one speed to the next.
  spacing = min(coarse_spacing, farm.max_step_deg)
  var grid = List<Int>()
  for move in spacing..=max_limit by spacing { grid.extend([-move, move]) }

  // On that grid alone, angles could rise from a storm speed's 0 by less than the step allows, and
  // by too much less for the polish to make up.
  step = min(farm.max_step_deg, 2 * max_limit)
  storms = List.filled_by(farm.speed_count(), s => s).filter(s => farm.is_storm(s))
  List.filled_by(farm.speed_count(), speed => {
    reach = storms.map(storm => step * (speed - storm).abs()).min() else return grid
    if reach % spacing == 0 { grid } else { grid + [-reach, reach] }
  })
}

// Returns a direction's entries to the nearest few degrees, with no thought for the directions
// beside it.
fn Search.best_alone(self, direction: Direction) -> List<Entry> {
  claim has_every_entry(result, @model.farm)

  @improved(direction, facing(@model.farm), @coarse_moves, [])
}

// Gives each turbine one chance to make one of each speed's `moves`. It keeps to the limits and the
// least angle, and stays within a step of the next speeds and of the directions in `beside`. With
// `tries_ends`, a speed that has moves also tries 0 and the furthest that it may turn to each side.
fn Search.improved(
  self,
  direction: Direction,
  take entries: List<Entry>,
  moves: [List<Int>],
  beside: [List<Entry>],
  tries_ends: Bool = false,
) -> List<Entry> {
  claim result.size == old entries.size
  claim every s in 0..result.size { result[s].size == (old entries)[s].size }

  var powers = @model.quick_powers(direction, entries, @limits[direction])
  steered = @steered_speeds(direction, powers)
  order = @model.layout(direction).order
  var trials = List.filled_by(@costly_speeds(direction, steered).ceil_div(lane_count), block => {
    Trial(@model, @downwind, direction, block * lane_count, entries, @limits[direction], order)
  })

  // Moves can't be relied on to cross the angles that are too small, or to land beside them.
  least = @model.farm.min_angle_deg
  edges: List<Int> = if @model.farm.has_gap() { [0, -least, least] } else { [] }

  max_tries = moves.sum(own => own.size + edges.size + if tries_ends { 4 } else { 1 })
  var packed = Moves(order.size), chain = Chain(max_tries)
  var tries = List.filled(max_tries, Move { speed: 0, angle: 0 })
  var starts = List.filled(entries.size + 1, Size(0))
  for turbine in order {
    for speed, entry in entries {
      allowed = if speed < steered { moves[speed][..] } else { moves[speed][..0] }
      (low, high) = @allowed_angles(direction, speed, turbine, beside)
      starts[speed + 1] = starts[speed]
        + list_tries(speed, entry[turbine], allowed, low, high, least, edit tries[starts[speed]..])
      if allowed.is_empty() { continue }
      ends = [0, low, high]
      for angles in [edges[..], ends[..if tries_ends { 3 } else { 0 }]] {
        for angle in angles {
          if angle < low or angle > high or not can_hold(angle, least) { continue }
          if tries[starts[speed]..starts[speed + 1]].any(move => move.angle == angle) { continue }
          tries[starts[speed + 1]] = Move { speed, angle: Angle(angle) }
          starts[speed + 1] += 1
        }
      }
    }

    for edit trial in trials {
      end = starts[min(trial.first_speed + lane_count, entries.size)]
      trial.weigh(turbine, edit tries[starts[trial.first_speed]..end], edit packed)
    }

    @choose(tries, starts, powers, edit chain)
    for speed, at in chain.chosen {
      entries[speed][turbine] = tries[at].angle
      powers[speed].gain_kw += tries[at].gain_kw
    }

    for edit trial in trials { trial.turn(turbine, entries) }
  }

  entries
}

// Returns how many speeds are worth trying: those up to the last at which wakes cost power, and
// enough after it for the widest angle to step down to 0.
fn Search.steered_speeds(self, direction: Direction, powers: [Power]) -> Size {
  waked = List.filled_by(powers.size, s => {
    powers[s].facing_kw < unwaked_kw(@lone_kw[s], @limits[direction][s]) * (1.0 - 1e-6)
  })

  last = waked.find_last_where(is_waked => is_waked) else return 0
  min(last + 1 + max(@widest_limit - 1, 0) / @model.farm.max_step_deg, powers.size)
}

// Returns how many of the steered speeds need a trial. At the rest, no angle gains or costs
// anything.
fn Search.costly_speeds(self, direction: Direction, steered: Size) -> Size {
  for speed in reverse 0..steered {
    if @model.always_safe_angle(direction, speed) < @widest_limit { return speed + 1 }
  }

  0
}

// Returns the lowest and highest angles that are within the turbine's limits at this entry, and
// within a step of the directions in `beside`.
fn Search.allowed_angles(
  self,
  direction: Direction,
  speed: Size,
  turbine: Size,
  beside: [List<Entry>],
) -> (Int, Int) {
  allowed = @limits[direction][speed][turbine]
  step = min(@model.farm.max_step_deg, 2 * max_limit)
  var low: Int = allowed.low, high: Int = allowed.high
  for side in beside {
    other = Int(side[speed][turbine])
    (low, high) = (max(low, other - step), min(high, other + step))
  }

  (low, high)
}

// Lists the current angle, and then each that a move reaches from `low` to `high`, if a drive can
// hold it. Returns how many.
inline fn list_tries(
  speed: Size,
  current: Angle,
  moves: [Int],
  low: Int,
  high: Int,
  least: Limit,
  edit tries: [Move],
) -> Size {
  tries[0] = Move { speed, angle: current }
  var count: Size = 1
  for move in moves {
    angle = Int(current) + move
    if angle < low or angle > high or not can_hold(angle, least) { continue }
    tries[count] = Move { speed, angle: Angle(angle) }
    count += 1
  }

  count
}

// Has the chain choose one of each speed's tries, which begin at its `starts`.
fn Search.choose(self, tries: [Move], starts: [Size], powers: [Power], edit chain: Chain) {
  chain.clear()
  for speed, power in powers {
    chain.start_speed()

    // An entry never gives up so much that it loses. It may always keep its angle, which is its
    // first try.
    least_kw = if @stage == :climbing { @least_climb_kw } else { min(-power.gain_kw, 0.0) }
    weight = @weights[speed]
    for i, move in tries[starts[speed]..starts[speed + 1]] {
      score = weight * (move.gain_kw - @price_kw * F64(move.angle).abs())
      chain.add(move.angle, if i == 0 or move.gain_kw >= least_kw { score } else { ruled_out })
    }
  }

  if not chain.choose(@model.farm.max_step_deg) { panic("the current angles are within a step") }
}
