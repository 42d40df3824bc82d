// Tries other angles for one turbine at a time. It keeps the flow for the current angles under each
// direction error, so that a try only has to follow the turbines that are downwind of the change.
import ./farm { Angle }
import ./flow { Inflow }
import ./lanes { AngleRow, Machine, Rotor, Row, add_wake, block_size, idle, lane_count, zeros }
import ./model { Entry, Model, true_direction }
import ./wind { Direction }

// Each true direction's `Layout.downwind`.
pub type Downwind = List<List<List<u32>>>

// One block of speeds in one direction. Both halves of each row hold the current angles.
pub type Trial {
  model: read Model,
  downwind: read Downwind,
  direction: Direction,
  block: Size,
  angles: List<AngleRow>,    // by turbine
  flows: List<List<Rotor>>,  // by miss, and then by turbine
}

// Working space, which a direction's trials share so that it stays in the cache.
pub type Scratch {
  // a run for each affected turbine, with a rotor for each row of choices
  rotors: List<Rotor> = [],
  squares: List<Row> = [],      // one for each row of choices
  run_starts: List<u32?> = [],  // by turbine, and all none between tries
}

pub fn Scratch.new() -> Scratch { Scratch {} }

// `entries` are the block's own, of which the table's last block may have fewer than eight.
pub fn Trial.new(
  model: Model,
  downwind: Downwind,
  direction: Direction,
  block: Size,
  entries: [Entry],
) -> Trial {
  from model, downwind

  angles =
    List.filled_by(model.farm.turbines.size, t => in_both_halves(entries.map(entry => entry[t])))
  flows = model.misses.map(miss => {
    inflow = model.inflow(direction, block, miss.error)
    var rotors = List.filled(angles.size, idle)
    flow.follow(model.machine, inflow, angles, inflow.layout.order, edit rotors)
    rotors
  })

  Trial { model, downwind, direction, block, angles, flows }
}

// `choices` has some angles for each speed. Returns how many kW the farm would gain on average if
// the turbine took each of them in place of its current one.
pub fn Trial.gains(
  self,
  turbine: Size,
  choices: [List<Angle>],
  edit scratch: Scratch,
) -> List<List<F64>> {
  var rows = List<AngleRow>()
  for k, angles in choices {
    rows.grow_to(angles.size.ceil_div(2), @angles[turbine])
    for i, angle in angles { rows[i / 2][i % 2 * block_size + k] = angle }
  }

  var gains = List.filled(rows.size, zeros)
  scratch.rotors.grow_to(rows.size * @angles.size, idle)
  scratch.squares.grow_to(rows.size, zeros)
  scratch.run_starts.grow_to(@angles.size, none)
  for m, miss in @model.misses {
    if rows.is_empty() { break }
    current = Current { angles: @angles, rotors: @flows[m], weight: F32(miss.weight) }
    affected = @downwind[true_direction(@direction, miss.error)][turbine]
    inflow = @model.inflow(@direction, @block, miss.error)
    add_gains(@model.machine, inflow, current, affected, rows, edit scratch, edit gains)
  }

  List.filled_by(choices.size, k => {
    List.filled_by(choices[k].size, i => F64(gains[i / 2][i % 2 * block_size + k]))
  })
}

// Gives the turbine a new angle for each speed.
pub fn Trial.turn(edit self, turbine: Size, angles: [Angle]) {
  row = in_both_halves(angles)
  if row == @angles[turbine] { return }
  @angles[turbine] = row
  for m, miss in @model.misses {
    affected = @downwind[true_direction(@direction, miss.error)][turbine]
    inflow = @model.inflow(@direction, @block, miss.error)
    flow.follow(@model.machine, inflow, @angles, affected, edit @flows[m])
  }
}

fn in_both_halves(angles: [Angle]) -> AngleRow {
  var row = [Angle(0); lane_count]
  for k, angle in angles {
    row[k] = angle
    row[block_size + k] = angle
  }

  row
}

// The flow before any change, under one direction error.
data Current { angles: [AngleRow], rotors: [Rotor], weight: F32 }

// Follows each row of choices for the first of `affected` down to the last. A wake from any other
// turbine is the same for every choice, so it's only worked out once. The rows don't depend on each
// other, which lets the processor overlap their square roots.
simd fn add_gains(
  machine: Machine,
  inflow: Inflow,
  current: Current,
  affected: [u32],
  choices: [AngleRow],
  edit scratch: Scratch,
  edit gains: [Row],
) {
  edit squares = scratch.squares[..choices.size]
  for rank, turbine in affected {
    var unchanged = zeros
    squares.fill(zeros)
    for link in inflow.layout.links[turbine] {
      if scratch.run_starts[link.source] is some(start) {
        for r, source in scratch.rotors[start..start + choices.size] {
          add_wake(edit squares[r], link, source)
        }
      } else {
        add_wake(edit unchanged, link, current.rotors[link.source])
      }
    }

    start = rank * choices.size
    scratch.run_starts[turbine] = u32(start)
    for r in 0..choices.size {
      var total = copy squares[r]
      for k in 0..lane_count { total[k] += unchanged[k] }
      angles = if rank == 0 { choices[r] } else { current.angles[turbine] }
      rotor = machine.rotor(inflow.free, total, angles, inflow.error)
      scratch.rotors[start + r] = rotor
      before = current.rotors[turbine].power
      edit gain = gains[r]
      for k in 0..lane_count {
        gain[k] = (rotor.power[k] - before[k]).mul_add(current.weight, gain[k])
      }
    }
  }

  for turbine in affected { scratch.run_starts[turbine] = none }
}
