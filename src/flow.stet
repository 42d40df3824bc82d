// Follows the wind through the farm, from the first turbine to the last.
import ./farm { Angle }
import ./lanes {
  AngleRow, Machine, Rotor, Row, StopRow, add_wake, becalmed, felt_speed, idle, zeros,
}
import ./layout { Layout, Link }

// The wind in a row's lanes. It truly comes from `error` degrees clockwise of the measured
// direction, and `layout` is for that true direction. `stops` is by turbine.
pub data Inflow { layout: read Layout, free: Row, stops: [StopRow], error: Angle }

pub inline fn Inflow.free_at(self, turbine: Size) -> Row { becalmed(@free, @stops[turbine]) }

// Works out every turbine's rotor.
pub simd fn follow(machine: Machine, inflow: Inflow, angles: [AngleRow], edit rotors: [Rotor]) {
  var previous = inflow.layout.order[0]
  var stance = machine.stance(inflow.free_at(previous), angles[previous], inflow.error)
  var felt = felt_speed(stance.unwaked, zeros)
  for turbine in inflow.layout.order[1..] {
    // Only the last wake can come from the previous turbine, so the others don't wait for its
    // rotor.
    links = inflow.layout.wakes_at(turbine)
    last = max(links.size - 1, 0)
    var squares = zeros
    for link in links[..last] { add_wake(edit squares, link, rotors[link.source].source) }
    rotors[previous] = machine.rotor(stance, felt)
    for link in links[last..] { add_wake(edit squares, link, rotors[link.source].source) }

    previous = turbine
    stance = machine.stance(inflow.free_at(turbine), angles[turbine], inflow.error)
    felt = felt_speed(stance.unwaked, squares)
  }

  rotors[previous] = machine.rotor(stance, felt)
}

// A flow that's kept while the search visits each turbine once. Each list is by turbine.
pub type Flow {
  pub rotors: List<Rotor>,
  last_changes: List<u32>,  // the last visit that can change the rotor

  // A turbine's first wakes come from far upwind, and soon stop changing. These say how many are
  // known to have stopped, and what their squares add up to.
  settled_counts: List<u32>,
  settled_squares: List<Row>,
}

// `visits` says, for each turbine, how many others are visited before it.
pub fn Flow.new(machine: Machine, inflow: Inflow, angles: [AngleRow], visits: [u32]) -> Flow {
  var rotors = List.filled(angles.size, idle), last_changes = copy visits
  follow(machine, inflow, angles, edit rotors)
  for turbine in inflow.layout.order {
    var last = last_changes[turbine]
    for link in inflow.layout.wakes_at(turbine) { last = max(last, last_changes[link.source]) }
    last_changes[turbine] = last
  }

  Flow {
    rotors,
    last_changes,
    settled_counts: List.filled(angles.size, 0),
    settled_squares: List.filled(angles.size, zeros),
  }
}

// Settles those of a turbine's first wakes that neither this visit nor a later one can change.
pub inline fn Flow.settle(edit self, layout: Layout, turbine: u32, visit: u32) {
  links = layout.wakes_at(turbine)
  var squares = @settled_squares[turbine], count: Size = @settled_counts[turbine]
  while count < links.size and @last_changes[links[count].source] < visit {
    add_wake(edit squares, links[count], @rotors[links[count].source].source)
    count += 1
  }

  @settled_squares[turbine] = squares
  @settled_counts[turbine] = u32(count)
}

pub inline fn Flow.settled(self, turbine: u32) -> Row { @settled_squares[turbine] }

// Returns the wakes at a turbine that aren't in its settled sum.
pub inline fn Flow.unsettled(self, layout: Layout, turbine: u32) -> [Link] {
  from layout

  layout.wakes_at(turbine)[@settled_counts[turbine]..]
}

// Returns the sum of the squares of all the wakes at a turbine.
pub inline fn Flow.squares(self, layout: Layout, turbine: u32) -> Row {
  var squares = @settled(turbine)
  rotors = @rotors[..]
  for link in @unsettled(layout, turbine) {
    add_wake(edit squares, link, rotors[link.source].source)
  }

  squares
}
