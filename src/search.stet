// Searches for a table's angles, in up to four passes: the coarse one, the polish, the refit and
// the climb. passes.stet says what each of them tries.
//
// All four work in the same way. In each direction a pass goes through the turbines from upwind,
// and gives each the angles that do most for the whole farm while the others stay as they are.
import parallel
import ./axes { Direction, direction_count, turned }
import ./chain { Chain, ruled_out }
import ./farm { Angle, Farm, Limit, can_hold, max_limit }
import ./lanes { lane_count }
import ./layout { Downwind }
import ./limits { Limits }
import ./model { Entry, Model, Power, facing, unwaked_kw }
import ./moves { Moves }
import ./passes { Aim, Marks, Pass }
import ./rules { Angles, smooth }
import ./steering { is_complete, is_within_farm, settled }
import ./trial { Move, Trial }
import ./wind { Wind }

// A climb leaves any change that gains less than this part of a turbine's peak power, which is a
// quarter of the tolerance.
const least_climb = 2.5e-4

// Each degree has to earn this part of a turbine's peak power, so that no rotor is turned for the
// sake of a rounding error.
const price_per_degree = 2e-6

// A speed that the record lacks still gets angles, as if it blew for this part of the year.
const least_share = 1e-3

// What one pass needs for some of the directions.
type Search {
  pass: Pass,
  model: Model,
  downwind: List<Downwind?>,  // by true direction
  lone_kw: List<F64>,         // by speed
  weights: List<F64>,         // by speed
  aims: List<List<Aim>>,      // by speed
  limits: read Limits,
  widest_limit: Limit,
  price_kw: F64,  // of a degree
  least_climb_kw: F64,
}

pub fn find_angles(farm: Farm, limits: Limits, wind: Wind) -> Angles {
  proved require is_within_farm(limits, farm)
  claim is_complete(result, farm)

  proposal = propose(farm, limits, wind)
  if not farm.has_least_angle() { return proposal }

  // With a least angle, an entry that falls back can leave its neighbors room for a whole turn.
  after_pass(:climb, farm, limits, wind, settled(farm, limits, proposal).angles)
}

// The passes that come before any entry has fallen back.
fn propose(farm: Farm, limits: Limits, wind: Wind) -> Angles {
  claim is_complete(result, farm)

  var angles = List.filled(direction_count, facing(farm))
  angles = after_pass(:coarse, farm, limits, wind, angles)

  // Smoothing only turns rotors back, so each direction then takes what room its neighbors leave.
  angles = smooth(angles, farm.max_step_deg, farm.min_angle_deg)
  angles = after_pass(:polish, farm, limits, wind, angles)
  after_pass(:refit, farm, limits, wind, angles)
}

// Each round takes the even directions and then the odd ones, so that a direction's neighbors hold
// still while it's searched. With a wide error, each half also needs only half of the layouts.
fn after_pass(pass: Pass, farm: Farm, limits: Limits, wind: Wind, take angles: Angles) -> Angles {
  claim if is_complete(old angles, farm) { is_complete(result, farm) }

  scope = pass.scope(farm, limits)
  var is_due = copy scope
  for turn in 0..2 * pass.max_rounds {
    directions = every_other(turn % 2).filter(d => is_due[d].has(true))
    if directions.is_empty() { continue }
    search = Search(pass, farm, limits, wind, directions)
    found = parallel.map(directions, d => {
      beside = if pass.heeds_sides { both_sides(angles, d) } else { [] }
      search.improved(d, angles[d], is_due[d], beside)
    })

    for i, entries in take found {
      direction = directions[i]
      is_due[direction].fill(false)

      // A change is worth another try, there and beside it.
      if pass.by_entry {
        for speed, entry in entries {
          if entry != angles[direction][speed] { mark_around_entry(edit is_due, direction, speed) }
        }
      } else if entries != angles[direction] {
        for side in -1..=1 {
          is_due[turned(direction, side)] = scope[turned(direction, side)]
        }
      }

      angles[direction] = entries
    }
  }

  angles
}

// Marks an entry and its four neighbors.
fn mark_around_entry(edit marks: Marks, direction: Direction, speed: Size) {
  for side in -1..=1 {
    marks[turned(direction, side)][speed] = true
    if 0 <= speed + side < marks[direction].size { marks[direction][speed + side] = true }
  }
}

fn every_other(first: Int) -> List<Int> { List.filled_by(direction_count / 2, i => 2 * i + first) }

fn both_sides(angles: Angles, direction: Direction) -> Angles {
  [-1, 1].map(side => angles[turned(direction, side)])
}

fn Search.new(pass: Pass, farm: Farm, limits: Limits, wind: Wind, directions: [Int]) -> Search {
  from limits
  claim identical(result.model.farm, farm)

  model = if pass.by_entry { Model.fine(farm, directions) } else { Model.rough(farm, directions) }
  Search {
    pass,
    downwind: parallel.map(model.layouts, layout => layout.map(found => Downwind(found))),
    lone_kw: model.lone_kw(),
    weights: List.filled_by(farm.speed_count(), s => max(wind.speed_share(s), least_share)),
    aims: pass.stride.moves(farm).map(moves => pass.aims(farm, moves)),
    limits,
    widest_limit: farm.widest_limit(),
    price_kw: price_per_degree * farm.peak_kw(),
    least_climb_kw: least_climb * farm.peak_kw(),
    model,
  }
}

// Gives each turbine one chance to move at each speed that `is_due`. It keeps to the limits and the
// least angle, and stays within a step of the next speeds and of the directions in `beside`.
fn Search.improved(
  self,
  direction: Direction,
  take entries: List<Entry>,
  is_due: [Bool],
  beside: [List<Entry>],
) -> List<Entry> {
  claim result.size == old entries.size
  claim every s in 0..result.size { result[s].size == (old entries)[s].size }

  var powers = @model.quick_powers(direction, entries, @limits[direction])
  steered = @steered_speeds(direction, powers)
  order = @model.layout(direction).order
  var trials = List.filled_by(@costly_speeds(direction, steered).ceil_div(lane_count), block => {
    Trial(@model, @downwind, direction, block * lane_count, entries, @limits[direction], order)
  })

  // A speed's tries are its current angle, and at most one for each of its aims.
  max_tries = entries.size + @aims.sum(aims => aims.size)
  var packed = Moves(order.size), chain = Chain(max_tries)
  var tries = List.filled(max_tries, Move { speed: 0, angle: 0 })
  var starts = List.filled(entries.size + 1, Size(0))
  for turbine in order {
    for speed, entry in entries {
      tries[starts[speed]] = Move { speed, angle: entry[turbine] }
      var end = starts[speed] + 1
      if speed < steered and is_due[speed] {
        room = @room(direction, speed, turbine, beside)
        end += list_tries(speed, entry[turbine], @aims[speed], room, edit tries[end..])
      }

      starts[speed + 1] = end
    }

    for edit trial in trials {
      end = starts[min(trial.first_speed + lane_count, entries.size)]
      trial.weigh(turbine, edit tries[starts[trial.first_speed]..end], edit packed)
    }

    @choose(tries, starts, powers, edit chain)
    for speed, at in chain.chosen {
      entries[speed][turbine] = tries[at].angle
      powers[speed].gain_kw += tries[at].gain_kw
    }

    for edit trial in trials { trial.turn(turbine, entries) }
  }

  entries
}

// Returns how many speeds are worth trying: those up to the last at which wakes cost power, and
// enough after it for the widest angle to step down to 0.
fn Search.steered_speeds(self, direction: Direction, powers: [Power]) -> Size {
  waked = List.filled_by(powers.size, s => {
    powers[s].facing_kw < unwaked_kw(@lone_kw[s], @limits[direction][s]) * (1.0 - 1e-6)
  })

  last = waked.find_last_where(is_waked => is_waked) else return 0
  min(last + 1 + max(@widest_limit - 1, 0) / @model.farm.max_step_deg, powers.size)
}

// Returns how many of the steered speeds need a trial. At the rest, no angle gains or costs
// anything.
fn Search.costly_speeds(self, direction: Direction, steered: Size) -> Size {
  for speed in reverse 0..steered {
    if @model.always_safe_angle(direction, speed) < @widest_limit { return speed + 1 }
  }

  0
}

// The angles from `low` to `high`, but for those that are short of the `least`.
data Room { low: Int, high: Int, least: Limit }

fn Room.has(self, angle: Int) -> Bool { @low <= angle <= @high and can_hold(angle, @least) }

// Returns the angles that a turbine may take at this entry, within a step of the directions in
// `beside`.
fn Search.room(
  self,
  direction: Direction,
  speed: Size,
  turbine: Size,
  beside: [List<Entry>],
) -> Room {
  allowed = @limits[direction][speed][turbine]
  step = min(@model.farm.max_step_deg, 2 * max_limit)
  var low: Int = allowed.low, high: Int = allowed.high
  for side in beside {
    other = Int(side[speed][turbine])
    (low, high) = (max(low, other - step), min(high, other + step))
  }

  Room { low, high, least: @model.farm.min_angle_deg }
}

// Lists each new angle in the room that an aim leads to, once. Returns how many.
inline fn list_tries(
  speed: Size,
  current: Angle,
  aims: [Aim],
  room: Room,
  edit tries: [Move],
) -> Size {
  var count: Size = 0, is_listed = [false; 2 * max_limit + 1]
  for aim in aims {
    angle = match aim {
      :moved(degrees) => Int(current) + degrees
      :fixed(degrees) => degrees
      :lowest => room.low
      :highest => room.high
    }

    if angle == current or not room.has(angle) or is_listed[angle + max_limit] { continue }
    is_listed[angle + max_limit] = true
    tries[count] = Move { speed, angle: Angle(angle) }
    count += 1
  }

  count
}

// Has the chain choose one of each speed's tries, which begin at its `starts`.
fn Search.choose(self, tries: [Move], starts: [Size], powers: [Power], edit chain: Chain) {
  chain.clear()
  for speed, power in powers {
    chain.start_speed()

    // An entry never gives up so much that it loses. It may always keep its angle, which is its
    // first try.
    least_kw = if @pass.by_entry { @least_climb_kw } else { min(-power.gain_kw, 0.0) }
    weight = @weights[speed]
    for i, move in tries[starts[speed]..starts[speed + 1]] {
      score = weight * (move.gain_kw - @price_kw * F64(move.angle).abs())
      chain.add(move.angle, if i == 0 or move.gain_kw >= least_kw { score } else { ruled_out })
    }
  }

  if not chain.choose(@model.farm.max_step_deg) { panic("the current angles are within a step") }
}
