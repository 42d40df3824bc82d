// Follows the wind through the farm, from the first turbine to the last.
import ./farm { Angle }
import ./lanes { AngleRow, Machine, Rotor, Row, add_wake, zeros }
import ./layout { Layout }

// The wind in a row's lanes. It truly comes from `error` degrees clockwise of the measured
// direction, and `layout` is for that true direction.
pub data Inflow { layout: read Layout, free: Row, error: Angle }

// Works out the rotors of `turbines`, which are in order from upwind. Any other rotor whose wake
// reaches them has to be up to date already.
pub simd fn follow(
  machine: Machine,
  inflow: Inflow,
  angles: [AngleRow],
  turbines: [u32],
  edit rotors: [Rotor],
) {
  for turbine in turbines {
    var squares = zeros
    for link in inflow.layout.links[turbine] { add_wake(edit squares, link, rotors[link.source]) }
    rotors[turbine] =
      machine.rotor(machine.stance(inflow.free, angles[turbine], inflow.error), squares)
  }
}
