// Chooses one turbine's angles for all of a direction's speeds together, so that a speed with much
// to gain isn't held back by a neighbor with little at stake.
import ./farm { Angle, Step }

pub data Choice { angle: Angle, score: F64 }

// The best total that ends in one choice, and which choice it came from at the speed below.
data Best { total: F64, from: Size }

// Returns the position of one choice for each speed, such that neighbors are within a step and the
// total score is highest. Returns none if no choices are within a step all the way.
pub fn best_chain(choices: [List<Choice>], step: Step) -> List<Size>? {
  var bests = List<List<Best?>>()
  for s, own in choices {
    bests.push(own.map(choice => {
      if s == 0 { return Best { total: choice.score, from: 0 } }
      best =
        try best_among(bests[s - 1], i => (choices[s - 1][i].angle - choice.angle).abs() <= step)
      Best { ..best, total: best.total + choice.score }
    }))
  }

  last = bests.last() else return []
  var chain = List.filled(choices.size, Size(0)), at = (try best_among(last, _ => true)).from
  for s in reverse 0..choices.size {
    chain[s] = at
    at = (bests[s][at] else panic("a best choice comes from one that was reached")).from
  }

  chain
}

// Of several that tie, it returns the first.
fn best_among(bests: [Best?], is_allowed: fn(Int) -> Bool) -> Best? {
  var found: Best? = none
  for i, best in bests {
    total = best?.total else continue
    if is_allowed(i) and total > (found?.total else -F64.infinity()) {
      found = Best { total, from: i }
    }
  }

  found
}
