// The farm as the wind from one direction meets it: which turbines come first, and whose wakes can
// reach whom. All that depends only on distances is worked out here, once, and not in the lanes.
import masks
import ./farm { Farm, Wake }

// Turbines that are less than this many diameters apart along the wind stand side by side. Without
// it, rounding would choose one of a straight row to be in front.
pub const abreast = 1e-5

// The most that cos²(yaw) sin(yaw) / 2 can be, which limits how far a wake can be steered.
const max_skew = 0.1925

const log2_e = 1.4426950408889634

// One wake at one turbine. For a source with some thrust and skew, the square of the deficit is
//   (1 - sqrt(1 - thrust * choke))² * 2^(level - (offset - skew * reach)²)
pub data Link { source: u32, choke: F32, level: F32, offset: F32, reach: F32 }

data Span { start: u32, end: u32 }

pub type Layout {
  pub readonly order: List<u32>,  // the turbines, from upwind to downwind
  links: List<Link>,
  spans: List<Span>,  // by turbine: where its links are

  // No turbine loses more of its wind than this times the highest thrust in the farm. That holds
  // because a wake's depth grows at least as fast as its thrust.
  pub readonly worst_deficit: F64,
}

// Leaves out each wake that couldn't take `cutoff` of the wind's speed, however it was steered.
pub fn Layout.new(farm: Farm, direction: Int, cutoff: F64) -> Layout {
  claim terminates

  (sin, cos) = (F64(direction).to_radians().sin(), F64(direction).to_radians().cos())
  downwind = farm.turbines.map(t => -(t.east_m * sin + t.north_m * cos) / farm.rotor_diameter_m)
  order = List.filled_by(farm.turbines.size, i => u32(i)).sorted_by(i => downwind[i])
  along = order.map(i => downwind[i])
  left = order.map(
    i => (farm.turbines[i].east_m * cos - farm.turbines[i].north_m * sin) / farm.rotor_diameter_m
  )

  (peak_thrust, max_falloff) = (farm.peak_thrust(), -cutoff.ln())
  var links = List<Link>(), spans = List.filled(order.size, Span { start: 0, end: 0 })
  var falloffs = List.filled(order.size, 0.0), near = List.filled(order.size, u32(0))
  var upwind: Size = 0, worst_squares = 0.0
  for rank, target in order {
    while along[rank] - along[upwind] > abreast { upwind += 1 }

    // Most pairs are ruled out by this first test, which needs no exponential.
    find_falloffs(
      farm.wake,
      peak_thrust,
      along[rank],
      left[rank],
      along[..upwind],
      left[..upwind],
      edit falloffs[..upwind],
    )
    var near_count: Size = 0
    for source, falloff in falloffs[..upwind] {
      near[near_count] = u32(source)
      near_count += Int(falloff <= max_falloff)
    }

    start = u32(links.size)
    var squares = 0.0
    for source in near[..near_count] {
      shape = Shape.at(farm.wake, along[rank] - along[source])
      (choke, height) = (0.125 / shape.width_squared, shape.width_squared / shape.variance)
      deepest = (1.0 - (1.0 - peak_thrust * choke).sqrt()) * height * (-falloffs[source]).exp()
      if deepest < cutoff { continue }

      squares += deepest * deepest
      scale = (log2_e / shape.variance).sqrt()
      links.push(Link {
        source: order[source],
        choke: F32(choke),
        level: F32(2.0 * height.log2()),
        offset: F32((left[rank] - left[source]) * scale),
        reach: F32(shape.reach * scale),
      })
    }

    spans[target] = Span { start, end: u32(links.size) }
    worst_squares = max(worst_squares, squares)
  }

  worst_deficit = if links.is_empty() { 0.0 } else { worst_squares.sqrt() / peak_thrust }

  // The copy leaves behind the room that the list had for growing.
  Layout { order, links: copy links[..], spans, worst_deficit }
}

// A wake at some distance behind its rotor. Its center is `reach` times its skew to the left.
data Shape { width_squared: F64, variance: F64, reach: F64 }

inline fn Shape.at(wake: Wake, x: F64) -> Shape {
  width = wake.expansion * x + F64(0.125).sqrt()
  Shape {
    width_squared: width * width,
    variance: width * width + if wake.rotor_average { 1.0 / 16.0 } else { 0.0 },
    reach: x / (1.0 + 2.0 * wake.deflection_decay * x),
  }
}

// Finds how far down its bell curve each source's wake is at the target, when it's steered as near
// as it can be.
simd fn find_falloffs(
  wake: Wake,
  peak_thrust: F64,
  target_along: F64,
  target_left: F64,
  along: [F64],
  left: [F64],
  edit falloffs: [F64],
) {
  require along.size == falloffs.size, left.size == falloffs.size

  for i in 0..falloffs.size {
    shape = Shape.at(wake, target_along - along[i])
    gap = (target_left - left[i]).abs() - peak_thrust * max_skew * shape.reach
    least_miss = if gap > 0.0 { gap } else { 0.0 }
    falloffs[i] = least_miss * least_miss / (2.0 * shape.variance)
  }
}

// Returns the wakes that can reach a turbine, from upwind.
pub inline fn Layout.wakes_at(self, turbine: Size) -> [Link] {
  @links[@spans[turbine].start..@spans[turbine].end]
}

// Which turbines each one's angle can affect. That includes a turbine that only feels it through
// another's thrust. Each turbine has a row of words, with a bit for each place in the layout's
// order.
pub type Downwind { words: List<u64>, row_size: Size }

pub fn Downwind.new(layout: Layout) -> Downwind {
  row_size = layout.order.size.ceil_div(64)
  var words = List.filled(layout.order.size * row_size, u64(0))
  for rank, turbine in reverse layout.order {
    row = turbine * row_size
    words[row + rank / 64] |= u64(1) << (rank % 64)
    for link in layout.wakes_at(turbine) {
      for w in rank / 64..row_size { words[link.source * row_size + w] |= words[row + w] }
    }
  }

  Downwind { words, row_size }
}

pub inline fn Downwind.prefetch(self, turbine: Size) { @words.prefetch(turbine * @row_size) }

// Sets `affected` to the turbine and then all those that it can affect, from upwind.
pub fn Downwind.list(self, layout: Layout, turbine: Size, edit affected: List<u32>) {
  affected.clear()
  for w, word in @words[turbine * @row_size..][..@row_size] {
    var rest = word
    while rest != 0 {
      affected.push(layout.order[64 * w + masks.first_set_bit(rest)])
      rest = masks.clear_first_set_bit(rest)
    }
  }
}
