// The farm's power on average, when the true wind may not come from the measured direction.
import parallel
import ./farm { Angle, Farm }
import ./flow { Inflow }
import ./lanes { AngleRow, Machine, block_size, free_wind, idle, lane_count, zeros }
import ./layout { Layout }
import ./wind { Direction, direction_count }

// A wake that takes less than this part of the wind's speed is lost in an F32's rounding.
const exact_cutoff = 1e-7

// One table entry's angles, by turbine.
pub type Entry = List<Angle>

// What an entry would make facing the wind, and how much more it makes with its angles.
pub data Power { facing_kw: F64, gain_kw: F64 }

// One error that the measured direction may have, and how likely it is.
pub data Miss { error: Angle, weight: F64 }

pub type Model {
  pub readonly farm: Farm,
  pub readonly machine: Machine,
  pub readonly misses: List<Miss>,
  pub readonly layouts: List<Layout>,  // by true direction
}

pub fn Model.exact(farm: Farm) -> Model {
  Model {
    farm,
    machine: Machine(farm),
    misses: normal_misses(farm.direction_error_deg),
    layouts: parallel.filled_by(
      direction_count,
      direction => Layout(farm, direction, exact_cutoff),
    ),
  }
}

// Samples a normal distribution at each whole degree, out to three deviations.
fn normal_misses(deviation: F64) -> List<Miss> {
  if deviation == 0.0 { return [Miss { error: 0, weight: 1.0 }] }
  reach = (3.0 * deviation).ceil().to_int() else panic("the deviation's range was checked")
  var misses = List<Miss>()
  for error in -reach..=reach {
    misses.push(Miss {
      error: Angle(error),
      weight: (-0.5 * (F64(error) / deviation).powi(2)).exp(),
    })
  }

  total = misses.sum(miss => miss.weight)
  misses.map(miss => Miss { ..miss, weight: miss.weight / total })
}

pub fn Model.inflow(self, direction: Direction, block: Size, error: Angle) -> Inflow {
  Inflow {
    layout: @layouts[true_direction(direction, error)],
    free: free_wind(@farm, block),
    error,
  }
}

pub fn true_direction(measured: Direction, error: Angle) -> Direction {
  (measured + error).floor_mod(direction_count)
}

// Returns the power of each of one direction's entries, which are in order of speed.
pub fn Model.powers(self, direction: Direction, entries: [Entry]) -> List<Power> {
  var powers = List<Power>(), rotors = List.filled(@farm.turbines.size, idle)
  for block in 0..entries.size.ceil_div(block_size) {
    own = entries[block * block_size..].first_items(block_size)
    angles = facing_beside(own, rotors.size)
    var facing = [0.0; block_size], gain = [0.0; block_size]
    for miss in @misses {
      inflow = @inflow(direction, block, miss.error)
      flow.follow(@machine, inflow, angles, inflow.layout.order, edit rotors)
      for rotor in rotors {
        // The gain is summed by itself, so that it's exactly 0 if no turbine's power changes.
        for k in 0..block_size {
          facing[k] += miss.weight * F64(rotor.power[k])
          gain[k] += miss.weight * F64(rotor.power[block_size + k] - rotor.power[k])
        }
      }
    }

    for k in 0..own.size {
      powers.push(Power { facing_kw: facing[k], gain_kw: gain[k] })
    }
  }

  powers
}

// Returns each turbine's row: it faces the wind in the first half, and follows `entries` in the
// second.
fn facing_beside(entries: [Entry], turbine_count: Size) -> List<AngleRow> {
  var rows = List.filled(turbine_count, [Angle(0); lane_count])
  for k, entry in entries {
    for turbine, angle in entry { rows[turbine][block_size + k] = angle }
  }

  rows
}
