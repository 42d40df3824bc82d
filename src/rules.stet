// Turns any proposal into a table that keeps the rules. It only ever turns a rotor back toward the
// wind, so the search that proposes the angles doesn't have to be trusted.
import parallel
import ./farm { Angle, Limit, Step }
import ./model { Entry, Power }

// A table's entries, by direction and then by speed. The last direction is next to the first.
pub type Angles = List<List<Entry>>

pub type Table { pub readonly angles: Angles, pub readonly powers: List<List<Power>> }

// `judge` returns the powers of one direction's entries.
pub fn settle(
  proposal: Angles,
  limits: [Limit],
  step: Step,
  judge: pure fn(Int, [Entry]) -> List<Power>,
) -> Table {
  var angles = smooth(limited(proposal, limits), step)
  var powers = parallel.filled_by(angles.size, d => judge(d, angles[d]))

  // An entry that falls back pulls its neighbors in, and then they may lose power in their turn.
  // One that faces the wind stays so, which is why this ends.
  loop {
    kept = without_losers(angles, powers)
    if kept == angles { return Table { angles, powers } }
    next = smooth(kept, step)
    powers = parallel.filled_by(next.size, d => {
      if next[d] == angles[d] { powers[d] } else { judge(d, next[d]) }
    })

    angles = next
  }
}

fn limited(angles: Angles, limits: [Limit]) -> Angles {
  angles.map(entries => entries.map(entry => {
    List.filled_by(entry.size, t => Angle(Int(entry[t]).clamp(-limits[t], limits[t])))
  }))
}

fn without_losers(angles: Angles, powers: [List<Power>]) -> Angles {
  List.filled_by(angles.size, d => List.filled_by(angles[d].size, s => {
    if powers[d][s].gain_kw >= 0.0 { angles[d][s] } else { List.filled(angles[d][s].size, 0) }
  }))
}

// Turns rotors back toward the wind until each is within a step of all its neighbors.
pub fn smooth(take angles: Angles, step: Step) -> Angles {
  loop {
    next = parallel.filled_by(angles.size, d => {
      List.filled_by(angles[d].size, s => eased_entry(angles, d, s, step))
    })

    if next == angles { return angles }
    angles = next
  }
}

fn eased_entry(angles: Angles, d: Size, s: Size, step: Step) -> Entry {
  (before, after) =
    (angles[(d + angles.size - 1) % angles.size][s], angles[(d + 1) % angles.size][s])

  // At either end of the speeds, an entry stands in for its missing neighbor.
  (slower, faster) = (angles[d][max(s - 1, 0)], angles[d][min(s + 1, angles[d].size - 1)])
  List.filled_by(angles[d][s].size, t => {
    lowest = min(min(before[t], after[t]), min(slower[t], faster[t]))
    highest = max(max(before[t], after[t]), max(slower[t], faster[t]))
    eased(angles[d][s][t], lowest, highest, step)
  })
}

// An angle comes within a step of its neighbors, but where they're turned the other way it may keep
// half a step, and leave the rest to them.
fn eased(angle: Angle, lowest: Angle, highest: Angle, step: Step) -> Angle {
  if angle > 0 {
    if angle - lowest <= step {
      angle
    } else {
      Angle(min(Int(angle), max(lowest + step, step / 2)))
    }
  } else {
    if highest - angle <= step {
      angle
    } else {
      Angle(max(Int(angle), min(highest - step, -step / 2)))
    }
  }
}
