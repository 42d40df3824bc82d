// Tries other angles for one turbine at a time. It keeps the flow for the current angles under each
// direction error, so that a try only has to follow the turbines that are downwind of the change.
import ./farm { Angle }
import ./flow { Inflow }
import ./lanes {
  AngleRow, Lane, LaneRow, Machine, Rotor, Row, add_wake, free_wind, idle, lane_count, picked,
  zeros,
}
import ./model { Entry, Model, true_direction, widest_angle }
import ./wind { Direction }

// Each true direction's `Layout.downwind`.
pub type Downwind = List<List<List<u32>>>

// An angle for one turbine at one speed, and what the farm gains by it on average.
pub data Move { speed: Size, angle: Angle, gain_kw: F64 = 0.0 }

// Up to sixteen speeds in one direction, with a lane for each.
pub type Trial {
  model: read Model,
  downwind: read Downwind,
  direction: Direction,
  pub readonly first_speed: Size,
  free: Row,
  safe_angles: List<Int>,    // by lane: `Model.always_safe_angle`
  widest_angles: List<Int>,  // by lane: no turbine is turned further than this
  angles: List<AngleRow>,    // by turbine
  flows: List<List<Rotor>>,  // by miss, and then by turbine
}

// Sixteen moves. `lanes` says where each one's speed is in the trial's own rows.
data MoveRow { lanes: LaneRow, angles: AngleRow, gains: Row }

const no_moves = MoveRow { lanes: [0; lane_count], angles: [0; lane_count], gains: zeros }

// Working space, which a direction's trials share so that it stays in the cache.
pub type Scratch {
  moves: List<MoveRow> = [],
  squares: List<Row> = [],  // one for each row of moves
  rotors: List<Rotor> = [],  // a run for each affected turbine, with a rotor for each row of moves
  run_starts: List<u32?> = [],  // by turbine, and all none between tries
}

pub fn Scratch.new() -> Scratch { Scratch {} }

// `entries` are the whole direction's.
pub fn Trial.new(
  model: Model,
  downwind: Downwind,
  direction: Direction,
  first_speed: Size,
  entries: [Entry],
) -> Trial {
  from model, downwind

  free = free_wind(model.farm, k => first_speed + k)
  own = entries[first_speed..].first_items(lane_count)
  safe_angles = List.filled_by(own.size, k => model.always_safe_angle(direction, first_speed + k))
  widest_angles = own.map(widest_angle)
  angles = List.filled_by(model.farm.turbines.size, t => angle_row(own, t))
  flows = model.misses.map(miss => {
    inflow = model.inflow(direction, free, miss.error)
    var rotors = List.filled(angles.size, idle)
    flow.follow(model.machine, inflow, angles, inflow.layout.order, edit rotors)
    rotors
  })

  Trial { model, downwind, direction, first_speed, free, safe_angles, widest_angles, angles, flows }
}

// Fills in the gain of each of the turbine's moves, which are at this trial's speeds and in their
// order.
pub fn Trial.weigh(self, turbine: Size, edit moves: [Move], edit scratch: Scratch) {
  scratch.moves.clear()
  var count: Size = 0, rows_through = [Size(0); lane_count]
  for move in moves {
    if @is_idle(move) { continue }
    if count % lane_count == 0 { scratch.moves.push(no_moves) }
    lane = Lane(move.speed - @first_speed)
    edit row = scratch.moves[count / lane_count]
    (row.lanes[count % lane_count], row.angles[count % lane_count]) = (lane, move.angle)
    rows_through[lane] = scratch.moves.size
    count += 1
  }

  if count == 0 { return }
  scratch.rotors.grow_to(scratch.moves.size * @angles.size, idle)
  scratch.squares.grow_to(scratch.moves.size, zeros)
  scratch.run_starts.grow_to(@angles.size, none)
  for m, miss in @model.misses {
    // Where the others are all on the plateau, a move can only change its own turbine's power.
    var felt_rows: Size = 0
    for lane, widest in @widest_angles {
      if widest > @model.safe_angle(@direction, @first_speed + lane, miss.error) {
        felt_rows = max(felt_rows, rows_through[lane])
      }
    }

    current = Current { angles: @angles, rotors: @flows[m], weight: F32(miss.weight) }
    affected = @downwind[true_direction(@direction, miss.error)][turbine]
    inflow = @model.inflow(@direction, @free, miss.error)
    add_gains(@model.machine, inflow, current, affected, felt_rows, edit scratch)
  }

  count = 0
  for edit move in moves {
    if @is_idle(move) { continue }
    move.gain_kw = F64(scratch.moves[count / lane_count].gains[count % lane_count])
    count += 1
  }
}

// Returns whether every turbine is on the plateau both before and after the move.
fn Trial.is_idle(self, move: Move) -> Bool {
  lane = move.speed - @first_speed
  max(@widest_angles[lane], Int(move.angle).abs()) <= @safe_angles[lane]
}

// Gives the turbine the angles that it now has in the direction's `entries`.
pub fn Trial.turn(edit self, turbine: Size, entries: [Entry]) {
  row = angle_row(entries[@first_speed..], turbine)
  if row == @angles[turbine] { return }
  @angles[turbine] = row
  for k, edit widest in @widest_angles { widest = max(widest, Int(row[k]).abs()) }
  for m, miss in @model.misses {
    affected = @downwind[true_direction(@direction, miss.error)][turbine]
    inflow = @model.inflow(@direction, @free, miss.error)
    flow.follow(@model.machine, inflow, @angles, affected, edit @flows[m])
  }
}

fn angle_row(entries: [Entry], turbine: Size) -> AngleRow {
  var row = [Angle(0); lane_count]
  for k, entry in entries.first_items(lane_count) { row[k] = entry[turbine] }
  row
}

// The flow before any change, under one direction error.
data Current { angles: [AngleRow], rotors: [Rotor], weight: F32 }

// Follows each row of moves for the first of `affected` down to the last. A wake from any other
// turbine is the same for every move, so it's only worked out once. The rows don't depend on each
// other, which lets the processor overlap their square roots.
simd fn add_gains(
  machine: Machine,
  inflow: Inflow,
  current: Current,
  affected: [u32],
  felt_rows: Size,
  edit scratch: Scratch,
) {
  for rank, turbine in affected {
    rows = if rank == 0 { scratch.moves.size } else { felt_rows }
    edit squares = scratch.squares[..rows]
    var unchanged = zeros
    squares.fill(zeros)
    for link in inflow.layout.links[turbine] {
      if scratch.run_starts[link.source] is some(start) {
        for r, source in scratch.rotors[start..start + rows] {
          add_wake(edit squares[r], link, source)
        }
      } else {
        add_wake(edit unchanged, link, current.rotors[link.source])
      }
    }

    start = rank * felt_rows
    scratch.run_starts[turbine] = u32(start)
    held = machine.stance(inflow.free, current.angles[turbine], inflow.error)
    for r, edit row in scratch.moves[..rows] {
      var total = picked(unchanged, row.lanes)
      for k in 0..lane_count { total[k] += squares[r][k] }
      stance = if rank == 0 {
        machine.stance(picked(inflow.free, row.lanes), row.angles, inflow.error)
      } else {
        held.picked(row.lanes)
      }

      rotor = machine.rotor(stance, total)
      scratch.rotors[start + r] = rotor
      before = picked(current.rotors[turbine].power, row.lanes)
      for k in 0..lane_count {
        row.gains[k] = (rotor.power[k] - before[k]).mul_add(current.weight, row.gains[k])
      }
    }
  }

  for turbine in affected { scratch.run_starts[turbine] = none }
}
