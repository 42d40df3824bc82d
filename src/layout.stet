// The farm as the wind from one direction meets it: which turbines come first, and whose wakes can
// reach whom. All that depends only on distances is worked out here, once, and not in the lanes.
import ./farm { Farm }

// Turbines that are less than this many diameters apart along the wind stand side by side. Without
// it, rounding would choose one of a straight row to be in front.
const abreast = 1e-5

// The most that cos²(yaw) sin(yaw) / 2 can be, which limits how far a wake can be steered.
const max_skew = 0.1925

const log2_e = 1.4426950408889634

// One wake at one turbine. For a source with some thrust and skew, the square of the deficit is
//   (1 - sqrt(1 - thrust * choke))² * 2^(level - (offset - skew * reach)²)
pub data Link { source: u32, choke: F32, level: F32, offset: F32, reach: F32 }

pub data Layout {
  order: List<u32>,         // the turbines, from upwind to downwind
  links: List<List<Link>>,  // for each turbine, the wakes that can reach it

  // No turbine loses more of its wind than this times the highest thrust in the farm. That holds
  // because a wake's depth grows at least as fast as its thrust.
  worst_deficit: F64,
}

// Leaves out each wake that couldn't take `cutoff` of the wind's speed, however it was steered.
pub fn Layout.new(farm: Farm, direction: Int, cutoff: F64) -> Layout {
  (sin, cos) = (F64(direction).to_radians().sin(), F64(direction).to_radians().cos())
  along = farm.turbines.map(t => -(t.east_m * sin + t.north_m * cos) / farm.rotor_diameter_m)
  left = farm.turbines.map(t => (t.east_m * cos - t.north_m * sin) / farm.rotor_diameter_m)
  order = List.filled_by(farm.turbines.size, i => u32(i)).sorted_by(i => along[i])

  (peak_thrust, max_falloff) = (farm.peak_thrust(), -cutoff.ln())
  rotor_variance = if farm.wake.rotor_average { 1.0 / 16.0 } else { 0.0 }
  var links = farm.turbines.map(_ => List<Link>())
  var worst_squares = 0.0
  for rank, target in order {
    var squares = 0.0
    for source in order[..rank] {
      (x, y) = (along[target] - along[source], left[target] - left[source])
      if x <= abreast { break }
      width_squared = (farm.wake.expansion * x + F64(0.125).sqrt()).powi(2)
      variance = width_squared + rotor_variance
      reach = x / (1.0 + 2.0 * farm.wake.deflection_decay * x)

      // Most pairs are ruled out by the first test, which needs no exponential.
      least_miss = max(y.abs() - peak_thrust * max_skew * reach, 0.0)
      falloff = least_miss * least_miss / (2.0 * variance)
      if falloff > max_falloff { continue }
      (choke, height) = (0.125 / width_squared, width_squared / variance)
      deepest = (1.0 - (1.0 - peak_thrust * choke).sqrt()) * height * (-falloff).exp()
      if deepest < cutoff { continue }

      squares += (deepest / peak_thrust).powi(2)
      scale = (log2_e / variance).sqrt()
      links[target].push(Link {
        source,
        choke: F32(choke),
        level: F32(2.0 * height.log2()),
        offset: F32(y * scale),
        reach: F32(reach * scale),
      })
    }

    worst_squares = max(worst_squares, squares)
  }

  Layout { order, links, worst_deficit: worst_squares.sqrt() }
}

// Returns, for each turbine, itself and then all those that its angle can affect, from upwind. That
// includes a turbine that only feels it through another's thrust.
pub fn Layout.downwind(self) -> List<List<u32>> {
  var affected = List.filled(@order.size, List<u32>())
  for rank, first in @order {
    var is_affected = List.filled(@order.size, false)
    for turbine in @order[rank..] {
      if turbine == first or @links[turbine].any(link => is_affected[link.source]) {
        is_affected[turbine] = true
        affected[first].push(turbine)
      }
    }
  }

  affected
}
