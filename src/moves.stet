// Finds what one turbine's moves gain. Each lane has one move, which is a speed and an angle.
import ./farm { Angle }
import ./flow { Flow, Inflow }
import ./lanes {
  AngleRow, Felt, Lane, LaneRow, Machine, Row, Source, Stance, add_wake, calm, felt_speed, idle,
  lane_count, picked, stopped, zeros,
}
import ./layout { Link }

// Sixteen moves. `lanes` says where each one's speed is in the flow's own rows.
data MoveRow {
  lanes: LaneRow = [0; lane_count],
  angles: AngleRow = [0; lane_count],
  ids: [u32; lane_count] = [0; lane_count],
  gains: Row = zeros,

  // These are for the turbine that's being worked out.
  stance: Stance = stopped,  // only for the visited one
  felt: Felt = calm,
}

const unaffected = u32.max_value()

// The moves, and working space that a direction's trials share so that it stays in the cache.
pub type Moves {
  pub readonly count: Size = 0,
  rows: List<MoveRow> = [],
  sources: List<Source> = [],  // a run for each affected turbine, with one for each row
  run_starts: List<u32>,       // by turbine, and all `unaffected` between calls

  // The positions of one turbine's wakes, by whether they come from an affected turbine.
  changed: List<u32>,
  unchanged: List<u32>,
}

// One turbine's turn under one direction error.
pub data Visit {
  number: u32,
  affected: [u32],     // the turbine, and then all those that its angle can affect, from upwind
  angles: [AngleRow],  // the current ones, by turbine
  weight: F32,         // how likely the error is
  felt_moves: Size,    // the moves after this many can only change the turbine's own power
}

pub fn Moves.new(turbine_count: Size) -> Moves {
  Moves {
    run_starts: List.filled(turbine_count, unaffected),
    changed: List.filled(turbine_count, 0),
    unchanged: List.filled(turbine_count, 0),
  }
}

pub fn Moves.clear(edit self) {
  @count = 0
  @rows.clear()
}

pub fn Moves.push(edit self, lane: Lane, angle: Angle, id: Size) {
  if @count % lane_count == 0 { @rows.push(MoveRow {}) }
  edit row = @rows[@count / lane_count]
  (row.lanes[@count % lane_count], row.angles[@count % lane_count]) = (lane, angle)
  row.ids[@count % lane_count] = u32(id)
  @count += 1
}

// Passes on each move's id, and its gain in kW.
pub fn Moves.each_gain(self, handle: fn(u32, F32)) {
  for r, row in @rows {
    for k in 0..min(@count - r * lane_count, lane_count) { handle(row.ids[k], row.gains[k]) }
  }
}

// Adds what each move gains under one error, by following it from the visited turbine down to the
// last that it affects. A wake from any other turbine is the same for all of a speed's moves, so
// it's only worked out once.
pub simd fn Moves.add_gains(
  edit self,
  machine: Machine,
  inflow: Inflow,
  visit: Visit,
  edit flow: Flow,
) {
  (layout, affected) = (inflow.layout, visit.affected)
  @sources.grow_to(@rows.size * affected.size, idle.source)
  edit sources = @sources[..]

  first = affected[0]
  flow.settle(layout, first, visit.number)
  waked = flow.squares(layout, first)
  for edit row in @rows {
    row.stance = machine.stance(picked(inflow.free_at(first), row.lanes), row.angles, inflow.error)
    row.felt = felt_speed(row.stance.unwaked, picked(waked, row.lanes))
  }

  for r, edit row in @rows {
    rotor = machine.rotor(row.stance, row.felt)
    sources[r] = rotor.source
    row.add_gain(rotor.power, flow.rotors[first].power, visit.weight)
  }

  edit rows = @rows[..visit.felt_moves.ceil_div(lane_count)]
  if rows.is_empty() or affected.size == 1 { return }
  edit run_starts = @run_starts[..]
  edit changed = @changed[..]
  edit unchanged = @unchanged[..]
  run_starts[first] = 0

  // Each turbine's rotors are finished a pass late, so that the processor can add up the next
  // turbine's unchanged wakes while it waits for their speeds.
  var stance = stopped
  for rank in 1..affected.size {
    turbine = affected[rank]
    flow.settle(layout, turbine, visit.number)
    links = flow.unsettled(layout, turbine)
    changed_count = split(links, run_starts, edit changed, edit unchanged)
    var others = flow.settled(turbine)
    current = flow.rotors[..]
    for i in unchanged[..links.size - changed_count] {
      add_wake(edit others, links[i], current[links[i].source].source)
    }

    if rank > 1 {
      before = current[affected[rank - 1]].power
      edit run = sources[(rank - 1) * rows.size..][..rows.size]
      for r, edit row in rows {
        rotor = machine.rotor(stance.picked(row.lanes), row.felt)
        run[r] = rotor.source
        row.add_gain(rotor.power, before, visit.weight)
      }
    }

    run_starts[turbine] = u32(rank * rows.size)
    stance = machine.stance(inflow.free_at(turbine), visit.angles[turbine], inflow.error)
    target = Target {
      links,
      changed: changed[..changed_count],
      run_starts,
      others,
      unwaked: stance.unwaked,
    }

    var r: Size = 0
    while r < rows.size {
      r += match rows.size - r {
        1 => target.feel<1>(sources[r..], edit rows[r..])
        2 => target.feel<2>(sources[r..], edit rows[r..])
        3 | 5 | 6 => target.feel<3>(sources[r..], edit rows[r..])
        else => target.feel<4>(sources[r..], edit rows[r..])
      }
    }
  }

  before = flow.rotors[affected[affected.size - 1]].power
  for edit row in rows {
    row.add_gain(machine.rotor(stance.picked(row.lanes), row.felt).power, before, visit.weight)
  }

  for turbine in affected { run_starts[turbine] = unaffected }
}

// A turbine downwind of the visited one. `others` is the sum of the squares of its unchanged wakes.
data Target { links: [Link], changed: [u32], run_starts: [u32], others: Row, unwaked: Row }

// Finds the speed that the target feels in the first n rows, and returns n. That many sums stay in
// registers.
inline fn Target.feel<n>(self, sources: [Source], edit rows: [MoveRow]) -> Size {
  var squares = [zeros; n]
  for i in @changed {
    link = @links[i]
    run = sources[@run_starts[link.source]..][..n]
    for r in 0..n { add_wake(edit squares[r], link, run[r]) }
  }

  for r in 0..n {
    edit row = rows[r]
    var total = picked(@others, row.lanes)
    for k in 0..lane_count { total[k] += squares[r][k] }
    row.felt = felt_speed(picked(@unwaked, row.lanes), total)
  }

  n
}

// Lists the links that come from affected turbines, and the rest, and returns how many do. A branch
// here would often be mispredicted.
inline fn split(
  links: [Link],
  run_starts: [u32],
  edit changed: [u32],
  edit unchanged: [u32],
) -> Size {
  var count: Size = 0
  for i, link in links {
    (changed[count], unchanged[i - count]) = (u32(i), u32(i))
    count += Int(run_starts[link.source] != unaffected)
  }

  count
}

// `power_before` is in the flow's lanes.
inline fn MoveRow.add_gain(edit self, power: Row, power_before: Row, weight: F32) {
  before = picked(power_before, @lanes)
  for k in 0..lane_count {
    @gains[k] = (power[k] - before[k]).mul_add(weight, @gains[k])
  }
}
