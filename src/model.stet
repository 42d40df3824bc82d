// The farm's power on average, when the true wind may not come from the measured direction.
import parallel
import ./axes { Direction, direction_count, turned }
import ./farm { Angle, Farm, max_limit }
import ./flow { Inflow }
import ./lanes {
  AngleRow, Machine, Rotor, Row, StopRow, becalmed, felt_speed, free_wind, idle, lane_count, zeros,
}
import ./layout { Layout }
import ./limits { Allowed }
import ./plateau { Plateau }
import ./recheck { Recheck, max_doubt }

// Powers are worked out for this many speeds at once, facing the wind and with their angles.
const block_size = lane_count / 2

// One table entry's angles, by turbine.
pub type Entry = List<Angle>

// What an entry would make facing the wind, and how much more it makes with its angles.
pub data Power { facing_kw: F64, gain_kw: F64 }

// One error that the measured direction may have, and how likely it is.
pub data Miss { error: Angle, weight: F64 }

// A model only serves the measured directions that it was made for, since the layouts for all of
// them would take most of the program's memory.
pub type Model {
  pub readonly farm: Farm,
  pub readonly machine: Machine,
  recheck: Recheck,
  pub readonly misses: List<Miss>,
  pub readonly layouts: List<Layout?>,  // by true direction
  safe_yaws: List<List<i8>>,            // by true direction, and then by speed
}

// Every power that's reported or that decides a fallback comes from this model. The wakes that it
// leaves out are about as small as an F32's rounding.
pub fn Model.exact(farm: Farm, directions: [Int]) -> Model {
  Model.sampled(farm, Machine(farm), directions, cutoff: 1e-7, error_spacing: 1)
}

// The search's model leaves out the curve's wobbles, faint wakes, and every other degree of a wide
// error.
pub fn Model.rough(farm: Farm, directions: [Int]) -> Model {
  error_spacing = if farm.direction_error_deg < 2.0 { 1 } else { 2 }
  Model.sampled(farm, Machine.leveled(farm), directions, cutoff: 1e-3, error_spacing)
}

// The same with every degree of the error, and ten times fainter wakes. What a turn gains by this
// is close enough to the truth to judge a single entry by.
pub fn Model.fine(farm: Farm, directions: [Int]) -> Model {
  Model.sampled(farm, Machine.leveled(farm), directions, cutoff: 1e-4, error_spacing: 1)
}

fn Model.sampled(
  farm: Farm,
  take machine: Machine,
  directions: [Int],
  cutoff: F64,
  error_spacing: Int,
) -> Model {
  claim identical(result.farm, farm)

  misses = normal_misses(farm.direction_error_deg, error_spacing)
  var is_needed = [false; direction_count]
  for direction in directions {
    for miss in misses { is_needed[true_direction(direction, miss.error)] = true }
  }

  needed = List.filled_by(direction_count, d => d).filter(d => is_needed[d])
  plateaus =
    List.filled_by(farm.speed_count(), s => Plateau.at(machine, 10 * (farm.lowest_speed() + s)))
  found = parallel.map(needed, direction => {
    layout = Layout(farm, direction, cutoff)
    yaws: List<i8> = plateaus.map(plateau => {
      if plateau is some(level) { i8(level.safe_yaw(machine, layout.worst_deficit)) } else { -1 }
    })

    (layout, yaws)
  })

  var layouts: List<Layout?> = List.filled(direction_count, none)
  var safe_yaws = List.filled(direction_count, List<i8>())
  for i, (layout, yaws) in take found {
    (layouts[needed[i]], safe_yaws[needed[i]]) = (layout, yaws)
  }

  recheck = Recheck(machine, cutoff, F32(max_doubt * farm.peak_kw()))
  Model { farm, machine, recheck, misses, layouts, safe_yaws }
}

pub fn Model.layout(self, direction: Direction) -> read Layout {
  @layouts[direction] else panic("the model was made for this direction")
}

// Samples a normal distribution at each multiple of `spacing` degrees, out to three deviations.
fn normal_misses(deviation: F64, spacing: Int) -> List<Miss> {
  if deviation == 0.0 { return [Miss { error: 0, weight: 1.0 }] }
  reach = (3.0 * deviation).ceil().to_int() else panic("the deviation's range was checked")
  var misses = List<Miss>()
  for i in -reach / spacing..=reach / spacing {
    error = Angle(i * spacing)
    misses.push(Miss { error, weight: (-0.5 * (F64(error) / deviation).powi(2)).exp() })
  }

  total = misses.sum(miss => miss.weight)
  misses.map(miss => Miss { ..miss, weight: miss.weight / total })
}

// Returns one direction's entries, with every turbine facing the wind.
pub fn facing(farm: Farm) -> List<Entry> {
  List.filled(farm.speed_count(), farm.turbines.map(_ => Angle(0)))
}

// Returns what a turbine would make at each speed, if it were alone.
pub fn Model.lone_kw(self) -> List<F64> {
  List.filled_by(
    @farm.speed_count(),
    speed => @misses.sum(
      miss => miss.weight * F64(@lone_rotor(free_wind(@farm, _ => speed), miss.error).power[0])
    ),
  )
}

// The same by the exact model, so that the year without wakes is reckoned as the table's powers
// are. A lone turbine meets no wakes, so the model needs no direction's layout.
pub fn exact_lone_kw(farm: Farm) -> List<F64> { Model.exact(farm, directions: []).lone_kw() }

// Returns what the turbines that run at an entry would make, if they left no wakes.
pub fn unwaked_kw(lone_kw: F64, entry: [Allowed]) -> F64 {
  lone_kw * F64(entry.count(allowed => not allowed.is_stopped))
}

// Returns each turbine's stops, where `speed_of` picks one of a direction's speeds for each lane.
pub fn stop_rows(allowed: [List<Allowed>], speed_of: fn(Int) -> Int) -> List<StopRow> {
  var rows = List.filled(allowed[0].size, [false; lane_count])
  for k in 0..lane_count {
    entry = allowed.get(speed_of(k)) else continue
    for turbine, own in entry { rows[turbine][k] = own.is_stopped }
  }

  rows
}

fn Model.lone_rotor(self, free: Row, error: Angle) -> Rotor {
  stance = @machine.stance(free, [0; lane_count], error)
  @machine.rotor(stance, felt_speed(stance.unwaked, zeros))
}

// Returns how far a turbine may be turned, under one error, and be sure to make what it would in
// the free wind. It's negative if no angle is sure to.
pub fn Model.safe_angle(self, direction: Direction, speed: Size, error: Angle) -> Int {
  Int(@safe_yaws[true_direction(direction, error)][speed]) - error.abs()
}

// Returns how far a turbine may be turned, and be sure of that under every error.
pub fn Model.always_safe_angle(self, direction: Direction, speed: Size) -> Int {
  var safe: Int = max_limit
  for miss in @misses { safe = min(safe, @safe_angle(direction, speed, miss.error)) }
  safe
}

// Returns the furthest that any of an entry's turbines is turned.
pub fn widest_angle(entry: Entry) -> Int {
  var widest = 0
  for angle in entry { widest = max(widest, Int(angle).abs()) }
  widest
}

pub fn Model.inflow(
  self,
  direction: Direction,
  free: Row,
  stops: [StopRow],
  error: Angle,
) -> Inflow {
  from self, stops

  Inflow { layout: @layout(true_direction(direction, error)), free, stops, error }
}

pub fn true_direction(measured: Direction, error: Angle) -> Direction { turned(measured, error) }

// Returns the power of each of one direction's entries, which are in order of speed. These are
// what's reported and what decides a fallback, so every wind is followed, even on the plateau.
// `allowed` is that direction's limits, which say which turbines are stopped.
pub fn Model.powers(
  self,
  direction: Direction,
  entries: [Entry],
  allowed: [List<Allowed>],
) -> List<Power> {
  claim never uses Model.safe_angle
  claim terminates
  claim result.size == entries.size

  var doubts = List.filled(@farm.turbines.size, idle)
  @averaged(entries, allowed, (block, error, edit rotors) => {
    inflow = @inflow(direction, block.free, block.stops, error)
    @recheck.follow(@farm, @machine, direction, inflow, block.angles, edit rotors, edit doubts)
  })
}

// The same for the search, which trusts the lanes, and skips the winds that are sure to stay on the
// plateau.
pub fn Model.quick_powers(
  self,
  direction: Direction,
  entries: [Entry],
  allowed: [List<Allowed>],
) -> List<Power> {
  widest = entries.map(widest_angle)
  @averaged(entries, allowed, (block, error, edit rotors) => {
    if every s in block.first..block.end { widest[s] <= @safe_angle(direction, s, error) } {
      rotors.fill(@lone_rotor(block.free, error))
      for turbine, stops in block.stops {
        if stops == [false; lane_count] { continue }
        rotors[turbine] = @lone_rotor(becalmed(block.free, stops), error)
      }
    } else {
      flow.follow(
        @machine,
        @inflow(direction, block.free, block.stops, error),
        block.angles,
        edit rotors,
      )
    }
  })
}

// The speeds from `first` to `end`, laid out in lanes. `stops` and `angles` are by turbine.
data Block { first: Size, end: Size, free: Row, stops: List<StopRow>, angles: List<AngleRow> }

// `find_rotors` works out every turbine's rotor for a block, under one error.
fn Model.averaged(
  self,
  entries: [Entry],
  allowed: [List<Allowed>],
  find_rotors: fn(Block, Angle, edit [Rotor]),
) -> List<Power> {
  var powers = List<Power>(), rotors = List.filled(@farm.turbines.size, idle)
  for first in 0..entries.size by block_size {
    own = entries[first..].first_items(block_size)
    block = Block {
      first,
      end: first + own.size,
      free: free_wind(@farm, k => first + k % block_size),
      stops: stop_rows(allowed, k => first + k % block_size),
      angles: facing_beside(own, rotors.size),
    }

    var facing_kw = [0.0; block_size], gain_kw = [0.0; block_size]
    for miss in @misses {
      find_rotors(block, miss.error, edit rotors)
      for rotor in rotors {
        // The gain is summed by itself, so that it's exactly 0 if no turbine's power changes.
        for k in 0..block_size {
          facing_kw[k] += miss.weight * F64(rotor.power[k])
          gain_kw[k] += miss.weight * F64(rotor.power[block_size + k] - rotor.power[k])
        }
      }
    }

    for k in 0..own.size {
      powers.push(Power { facing_kw: facing_kw[k], gain_kw: gain_kw[k] })
    }
  }

  powers
}

// Returns each turbine's row: it faces the wind in the first half, and follows `entries` in the
// second.
fn facing_beside(entries: [Entry], turbine_count: Size) -> List<AngleRow> {
  var rows = List.filled(turbine_count, [Angle(0); lane_count])
  for k, entry in entries {
    for turbine, angle in entry { rows[turbine][block_size + k] = angle }
  }

  rows
}
