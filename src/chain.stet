// Chooses one turbine's angles for all of a direction's speeds together, so that a speed with much
// to gain isn't held back by a neighbor with little at stake.
import ./farm { Angle, Step }

// The score of a choice that mustn't be taken.
pub const ruled_out = -F64.infinity()

const group = 8

// Each speed's choices, one speed after another. It's reused for each turbine.
pub type Chain {
  // These have `group` items to spare, so that a speed's choices can be read in whole vectors.
  angles: List<F64>,
  scores: List<F64>,
  totals: List<F64>,  // the best total of a chain that ends in this choice

  count: Size = 0,
  starts: List<Size> = [],               // by speed
  pub readonly chosen: List<Size> = [],  // by speed: a position among all the choices
}

pub fn Chain.new(max_choices: Size) -> Chain {
  room = List.filled(max_choices + group, 0.0)
  Chain { angles: room, scores: room, totals: room }
}

pub fn Chain.clear(edit self) {
  @count = 0
  @starts.clear()
}

pub fn Chain.start_speed(edit self) { @starts.push(@count) }

pub fn Chain.add(edit self, angle: Angle, score: F64) {
  (@angles[@count], @scores[@count]) = (F64(angle), score)
  @count += 1
}

// Sets `chosen` to one choice for each speed, such that neighbors are within a step and the total
// score is highest. Of several that tie, it takes the first. Returns false if no choices are within
// a step all the way.
pub simd fn Chain.choose(edit self, step: Step) -> Bool {
  (angles, scores, starts) = (@angles[..], @scores[..], @starts[..])
  edit totals = @totals[..]
  for s, start in starts {
    for at in start..(starts.get(s + 1) else @count) by group {
      var best = [if s == 0 { 0.0 } else { ruled_out }; group]
      own = angles[at..][..group]
      for i in starts[max(s - 1, 0)]..start {
        (angle, total) = (angles[i], totals[i])
        for k in 0..group {
          offered = if (own[k] - angle).abs() <= F64(step) { total } else { ruled_out }
          best[k] = if offered > best[k] { offered } else { best[k] }
        }
      }

      own_scores = scores[at..][..group]
      edit own_totals = totals[at..][..group]
      for k in 0..group { own_totals[k] = best[k] + own_scores[k] }
    }
  }

  @chosen.clear()
  @chosen.grow_to(starts.size, 0)
  var end = @count, next_angle = 0.0, reach = F64.infinity()
  for s, start in reverse starts {
    var best = ruled_out, found = start
    for i in start..end {
      offered = if (angles[i] - next_angle).abs() <= reach { totals[i] } else { ruled_out }
      found = if offered > best { i } else { found }
      best = if offered > best { offered } else { best }
    }

    if best == ruled_out { return false }
    @chosen[s] = found
    (end, next_angle, reach) = (start, angles[found], F64(step))
  }

  true
}
