// Tries other angles for one turbine at a time. It keeps the flow for the current angles under each
// direction error, so that a try only has to follow the turbines that are downwind of the change.
import ./axes { Direction }
import ./farm { Angle }
import ./flow { Flow }
import ./lanes {
  AngleRow, Felt, Lane, Row, Stance, StopRow, becalmed, calm, felt_speed, free_wind, lane_count,
  stopped,
}
import ./layout { Downwind, Layout }
import ./limits { Allowed }
import ./model { Entry, Model, stop_rows, true_direction, widest_angle }
import ./moves { Moves, Visit }

// An angle for one turbine at one speed, and what the farm gains by it on average.
pub data Move { speed: Size, angle: Angle, gain_kw: F64 = 0.0 }

// Up to sixteen speeds in one direction, with a lane for each.
pub type Trial {
  model: read Model,
  direction: Direction,
  pub readonly first_speed: Size,
  free: Row,
  safe_angles: List<Int>,    // by lane: `Model.always_safe_angle`
  widest_angles: List<Int>,  // by lane: no turbine is turned further than this
  visits: List<u32>,         // by turbine: how many others are visited before it
  stops: List<StopRow>,      // by turbine
  angles: List<AngleRow>,    // by turbine
  cases: List<Case>,         // by miss
}

// The farm under one direction error.
type Case {
  error: Angle,
  weight: F32,
  layout: read Layout,
  downwind: read Downwind,
  flow: Flow,
  affected: List<u32> = [],  // by the turbine that was weighed last

  // `turn` keeps a half-finished rotor here.
  stance: Stance = stopped,
  felt: Felt = calm,
}

// `downwind` is by true direction, and `entries` and `allowed` are the whole direction's. The
// turbines have to be visited in `order`.
pub fn Trial.new(
  model: Model,
  downwind: [Downwind?],
  direction: Direction,
  first_speed: Size,
  entries: [Entry],
  allowed: [List<Allowed>],
  order: [u32],
) -> Trial {
  from model, downwind

  free = free_wind(model.farm, k => first_speed + k)
  stops = stop_rows(allowed, k => first_speed + k)
  own = entries[first_speed..].first_items(lane_count)
  safe_angles = List.filled_by(own.size, k => model.always_safe_angle(direction, first_speed + k))
  widest_angles = own.map(widest_angle)
  var visits = List.filled(order.size, u32(0))
  for visit, turbine in order { visits[turbine] = u32(visit) }

  angles = List.filled_by(order.size, t => angle_row(own, t))
  var cases = List<Case>()
  for miss in model.misses {
    truly = true_direction(direction, miss.error)
    cases.push(Case {
      error: miss.error,
      weight: F32(miss.weight),
      layout: model.layout(truly),
      downwind: downwind[truly] else panic("each layout has one"),
      flow: Flow(model.machine, model.inflow(direction, free, stops, miss.error), angles, visits),
    })
  }

  Trial {
    model,
    direction,
    first_speed,
    free,
    safe_angles,
    widest_angles,
    visits,
    stops,
    angles,
    cases,
  }
}

// Fills in the gain of each of the turbine's moves, which are at this trial's speeds and in their
// order. `packed` is working space.
pub fn Trial.weigh(edit self, turbine: Size, edit moves: [Move], edit packed: Moves) {
  for case in @cases { case.downwind.prefetch(turbine) }
  packed.clear()
  current = @angles[turbine]
  var ends = [Size(0); lane_count]
  for i, move in moves {
    // The gain is 0 if nothing moves, or if every turbine is on the plateau both before and after.
    lane = Lane(move.speed - @first_speed)
    if move.angle == current[lane] { continue }
    if max(@widest_angles[lane], Int(move.angle).abs()) <= @safe_angles[lane] { continue }
    packed.push(lane, move.angle, i)
    ends[lane] = packed.count
  }

  for edit case in @cases { case.downwind.list(case.layout, turbine, edit case.affected) }

  if packed.count == 0 { return }
  for edit case in @cases {
    // Where the others are all on the plateau, a move can only change its own turbine's power.
    var felt_moves: Size = 0
    for lane in reverse 0..@widest_angles.size {
      if ends[lane] == 0 { continue }
      if @widest_angles[lane] > @model.safe_angle(@direction, @first_speed + lane, case.error) {
        felt_moves = ends[lane]
        break
      }
    }

    visit = Visit {
      number: @visits[turbine],
      affected: case.affected,
      angles: @angles,
      weight: case.weight,
      felt_moves,
    }

    packed.add_gains(
      @model.machine,
      @model.inflow(@direction, @free, @stops, case.error),
      visit,
      edit case.flow,
    )
  }

  packed.each_gain((i, gain_kw) => { moves[i].gain_kw = F64(gain_kw) })
}

// Gives the turbine that was just weighed the angles that it now has in the direction's `entries`.
pub simd fn Trial.turn(edit self, turbine: Size, entries: [Entry]) {
  row = angle_row(entries[@first_speed..], turbine)
  if row == @angles[turbine] { return }
  @angles[turbine] = row
  for k, edit widest in @widest_angles { widest = max(widest, Int(row[k]).abs()) }

  // Each rotor waits for those upwind of it, so the cases advance side by side to keep the
  // processor busy. With the longest first, those that aren't finished are always at the front.
  var longest_first = List.filled_by(@cases.size, i => i)
  longest_first.sort_by(i => -@cases[i].affected.size)
  for rank in 0..@cases[longest_first[0]].affected.size {
    while @cases[longest_first[longest_first.size - 1]].affected.size == rank {
      _ = longest_first.pop()
    }

    for i in longest_first {
      edit case = @cases[i]
      target = case.affected[rank]
      free = becalmed(@free, @stops[target])
      case.stance = @model.machine.stance(free, @angles[target], case.error)
      case.felt = felt_speed(case.stance.unwaked, case.flow.squares(case.layout, target))
    }

    for i in longest_first {
      edit case = @cases[i]
      case.flow.rotors[case.affected[rank]] = @model.machine.rotor(case.stance, case.felt)
    }
  }
}

fn angle_row(entries: [Entry], turbine: Size) -> AngleRow {
  var row = [Angle(0); lane_count]
  for k, entry in entries.first_items(lane_count) { row[k] = entry[turbine] }
  row
}
