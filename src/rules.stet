// Turns any proposal into a table that keeps the rules. It only ever turns a rotor back toward the
// wind, so the search that proposes the angles doesn't have to be trusted.
import parallel
import ./farm { Angle, Limit, Step, can_hold }
import ./limits { Limits }
import ./model { Entry, Power }

// A table's entries, by direction and then by speed. The last direction is next to the first.
pub type Angles = List<List<Entry>>

pub type Table { pub readonly angles: Angles, pub readonly powers: List<List<Power>> }
  claim has_each_power(@angles, @powers)

// The directions are judged a sector at a time, so that only one sector's model is in memory.
pub const sector_size = 120

// `least` is the least angle that a rotor may be turned by. `judge` returns the powers of one
// direction's entries, given what `prepare` made for its sector.
pub fn settle<J: Owned>(
  take proposal: Angles,
  limits: Limits,
  step: Step,
  least: Limit,
  prepare: pure fn(Int) -> J,
  judge: pure fn(J, Int, [Entry]) -> List<Power>,
) -> Table {
  require is_rectangular(proposal)
  claim within_limits(result.angles, limits)
  claim within_step(result.angles, step)
  claim no_small_turns(result.angles, least)
  claim never_loses(result.angles, result.powers)
  claim every d in 0..result.angles.size {
    identical(result.powers[d], judge(prepare(d / sector_size), d, result.angles[d]))
  }

  // A table of zeros would keep those rules too, so a proposal that keeps them is left as it is.
  spec proposed = old proposal
  spec is_sound = within_limits(proposed, limits)
    and within_step(proposed, step)
    and no_small_turns(proposed, least)
    and every d in 0..proposed.size {
      all_gain(proposed[d], judge(prepare(d / sector_size), d, proposed[d]))
    }

  claim if is_sound { result.angles == proposed }

  // Most proposals aren't sound, since a few entries lose. Any gentle part that's clear of those is
  // still kept.
  claim every part: Angles {
    if is_spared(part, proposed, limits, step, least, prepare, judge) {
      turns_no_further(part, result.angles)
    }
  }

  // No rotor is turned further than was proposed, or to the other side.
  claim turns_no_further(result.angles, proposed)

  // The loop ends: each round calls `smooth`, and takes back at least one of the proposed degrees.
  claim smooth.calls.size <= 1 + total_turn(proposed)

  start = limited(proposal, limits, least)
  spec clamped = start
  var angles = smooth(start, step, least)
  proof turning_back_twice(angles, clamped, clamped, limits)
  proof turning_back_lessens(angles, proposed)
  var powers = judged(angles, [], [], prepare, judge)

  // An entry that falls back pulls its neighbors in, and then they may lose power in their turn.
  loop {
    // The prover can find most of these by itself, but they show why each claim above holds.
    invariant turns_no_further(angles, proposed)
    invariant within_limits(angles, limits) and within_step(angles, step)
    invariant no_small_turns(angles, least)
    invariant if is_sound { angles == proposed }
    invariant smooth.calls.size + total_turn(angles) <= 1 + total_turn(proposed)
    invariant has_each_power(angles, powers)
    invariant every d in 0..angles.size {
      identical(powers[d], judge(prepare(d / sector_size), d, angles[d]))
    }

    invariant every part: Angles {
      if is_spared(part, proposed, limits, step, least, prepare, judge) {
        turns_no_further(part, angles)
      }
    }

    prove if is_sound { never_loses(angles, powers) }
    kept = without_losers(angles, powers)
    if kept == angles { return Table { angles, powers } }
    spec unsmoothed = kept
    prove every part: Angles {
      if is_spared(part, proposed, limits, step, least, prepare, judge) {
        never_loses(part, powers)
      }
    }

    prove every part: Angles {
      if is_spared(part, proposed, limits, step, least, prepare, judge) {
        is_gentle_part(part, unsmoothed, step, least)
      }
    }

    proof turning_back_lessens(unsmoothed, angles)
    next = smooth(kept, step, least)
    proof turning_back_twice(next, unsmoothed, angles, limits)
    proof turning_back_lessens(next, unsmoothed)
    powers = judged(next, angles, powers, prepare, judge)
    angles = next
  }
}

// Returns each direction's powers. Those of a direction that's as it was in `earlier` are reused.
fn judged<J: Owned>(
  angles: Angles,
  earlier: Angles,
  earlier_powers: [List<Power>],
  prepare: pure fn(Int) -> J,
  judge: pure fn(J, Int, [Entry]) -> List<Power>,
) -> List<List<Power>> {
  proved require has_each_power(earlier, earlier_powers)
  proved require every d in 0..earlier.size {
    identical(earlier_powers[d], judge(prepare(d / sector_size), d, earlier[d]))
  }

  claim has_each_power(angles, result)
  claim every d in 0..angles.size {
    identical(result[d], judge(prepare(d / sector_size), d, angles[d]))
  }

  var powers = List<List<Power>>()
  for sector in 0..angles.size.ceil_div(sector_size) {
    invariant powers.size == min(sector * sector_size, angles.size)
    invariant every d in 0..powers.size { powers[d].size == angles[d].size }
    invariant every d in 0..powers.size {
      identical(powers[d], judge(prepare(d / sector_size), d, angles[d]))
    }

    (first, end) = (sector * sector_size, min((sector + 1) * sector_size, angles.size))
    if end <= earlier.size and every d in first..end { angles[d] == earlier[d] } {
      powers.extend(earlier_powers[first..end])
      continue
    }

    prepared = prepare(sector)
    powers.append(parallel.filled_by(end - first, i => {
      d = first + i
      if d < earlier.size and angles[d] == earlier[d] {
        earlier_powers[d]
      } else {
        judge(prepared, d, angles[d])
      }
    }))
  }

  powers
}

fn limited(take angles: Angles, limits: Limits, least: Limit) -> Angles {
  claim turns_no_further(result, old angles) and within_limits(result, limits)
  claim no_small_turns(result, least)
  claim if within_limits(old angles, limits) and no_small_turns(old angles, least) {
    result == old angles
  }

  claim every part: Angles {
    if turns_no_further(part, old angles)
        and within_limits(part, limits)
        and no_small_turns(part, least) {
      turns_no_further(part, result)
    }
  }

  List.filled_by(angles.size, d => List.filled_by(angles[d].size, s => {
    (entry, allowed) = (angles[d][s], limits[d][s])
    List.filled_by(
      entry.size,
      t => held(Int(entry[t]).clamp(allowed[t].low, allowed[t].high), least),
    )
  }))
}

fn held(angle: Int, least: Limit) -> Angle {
  if can_hold(angle, least) { Angle(angle) } else { 0 }
}

fn without_losers(angles: Angles, powers: [List<Power>]) -> Angles {
  claim turns_no_further(result, angles)
  claim if powers.size == angles.size { never_loses(result, powers) }
  claim if never_loses(angles, powers) { result == angles }
  claim every least: Int {
    if no_small_turns(angles, least) { no_small_turns(result, least) }
  }

  // One entry's loss doesn't cost any other its angles.
  claim every part: Angles {
    if turns_no_further(part, angles) and never_loses(part, powers) {
      turns_no_further(part, result)
    }
  }

  List.filled_by(angles.size, d => List.filled_by(angles[d].size, s => {
    if powers[d][s].gain_kw >= 0.0 { angles[d][s] } else { List.filled(angles[d][s].size, 0) }
  }))
}

// Turns rotors back toward the wind until each is within a step of all its neighbors. One that
// would be left short of the `least` angle goes on to 0.
pub fn smooth(take start: Angles, step: Step, least: Limit) -> Angles {
  require is_rectangular(start)
  claim terminates
  claim turns_no_further(result, old start) and within_step(result, step)
  claim if within_step(old start, step) { result == old start }
  claim if no_small_turns(old start, least) { no_small_turns(result, least) }

  // One jump doesn't cost the whole table: whatever part of it is gentle enough is still there.
  claim every part: Angles {
    if is_gentle_part(part, old start, step, least) { turns_no_further(part, result) }
  }

  var angles = start
  loop {
    decreases total_turn(angles)

    next = eased_table(angles, step, least)
    if next == angles { return angles }
    proof turning_back_lessens(next, angles)
    angles = next
  }
}

fn eased_table(angles: Angles, step: Step, least: Limit) -> Angles {
  proved require is_rectangular(angles)
  claim turns_no_further(result, angles)
  claim if result == angles { within_step(angles, step) }
  claim if within_step(angles, step) { result == angles }
  claim if no_small_turns(angles, least) { no_small_turns(result, least) }
  claim every part: Angles {
    if is_gentle_part(part, angles, step, least) { turns_no_further(part, result) }
  }

  parallel.filled_by(angles.size, d => {
    List.filled_by(angles[d].size, s => eased_entry(angles, d, s, step, least))
  })
}

fn eased_entry(angles: Angles, d: Size, s: Size, step: Step, least: Limit) -> Entry {
  claim every part: Angles {
    if is_gentle_part(part, angles, step, least) {
      every t, angle in result { min(angle, 0) <= part[d][s][t] <= max(angle, 0) }
    }
  }

  before = angles[if d == 0 { angles.size - 1 } else { d - 1 }][s]
  after = angles[if d + 1 == angles.size { 0 } else { d + 1 }][s]

  // At either end of the speeds, an entry stands in for its missing neighbor.
  (slower, faster) = (angles[d][max(s - 1, 0)], angles[d][min(s + 1, angles[d].size - 1)])
  List.filled_by(angles[d][s].size, t => {
    lowest = min(min(before[t], after[t]), min(slower[t], faster[t]))
    highest = max(max(before[t], after[t]), max(slower[t], faster[t]))
    eased(angles[d][s][t], lowest, highest, step, least)
  })
}

// An angle comes within a step of its neighbors, but where they're turned the other way it may keep
// half a step, and leave the rest to them.
fn eased(angle: Angle, lowest: Angle, highest: Angle, step: Step, least: Limit) -> Angle {
  if angle > 0 {
    if angle - lowest <= step {
      angle
    } else {
      held(min(Int(angle), max(lowest + step, step / 2)), least)
    }
  } else {
    if highest - angle <= step {
      angle
    } else {
      held(max(Int(angle), min(highest - step, -step / 2)), least)
    }
  }
}

fn is_rectangular(angles: Angles) -> Bool {
  every d in 0..angles.size {
    angles[d].size == angles[0].size
      and every s in 0..angles[d].size { angles[d][s].size == angles[0][0].size }
  }
}

// The rest defines the words of the claims above.

spec fn same_shape(a: Angles, b: Angles) -> Bool {
  a.size == b.size and every d in 0..a.size {
    a[d].size == b[d].size and every s in 0..a[d].size { a[d][s].size == b[d][s].size }
  }
}

spec fn has_each_power(angles: Angles, powers: [List<Power>]) -> Bool {
  powers.size == angles.size and every d in 0..angles.size { powers[d].size == angles[d].size }
}

// Each angle of `a` is between 0 and its counterpart in `b`.
spec fn turns_no_further(a: Angles, b: Angles) -> Bool {
  same_shape(a, b) and every d in 0..a.size {
    every s in 0..a[d].size {
      every t in 0..a[d][s].size { min(b[d][s][t], 0) <= a[d][s][t] <= max(b[d][s][t], 0) }
    }
  }
}

pub spec fn within_limits(angles: Angles, limits: Limits) -> Bool {
  every d in 0..angles.size {
    every s in 0..angles[d].size {
      every t in 0..angles[d][s].size {
        d < limits.size
          and s < limits[d].size
          and t < limits[d][s].size
          and limits[d][s][t].low <= angles[d][s][t] <= limits[d][s][t].high
      }
    }
  }
}

spec fn is_near(a: Entry, b: Entry, step: Int) -> Bool {
  a.size == b.size and every t in 0..a.size { -step <= a[t] - b[t] <= step }
}

pub spec fn within_step(angles: Angles, step: Int) -> Bool {
  every d in 0..angles.size {
    next = if d + 1 == angles.size { 0 } else { d + 1 }
    angles[d].size == angles[next].size and every s in 0..angles[d].size {
      is_near(angles[d][s], angles[next][s], step)
        and (s == 0 or is_near(angles[d][s], angles[d][s - 1], step))
    }
  }
}

// No rotor is turned by more than 0 and less than `least`.
pub spec fn no_small_turns(angles: Angles, least: Int) -> Bool {
  every d in 0..angles.size {
    every s in 0..angles[d].size {
      every t in 0..angles[d][s].size {
        not (0 < angles[d][s][t] < least) and not (-least < angles[d][s][t] < 0)
      }
    }
  }
}

// `part` fits under `whole`, has no small turns, and its own neighbors are at most half a step
// apart.
spec fn is_gentle_part(part: Angles, whole: Angles, step: Int, least: Int) -> Bool {
  turns_no_further(part, whole) and no_small_turns(part, least) and within_step(part, step / 2)
}

pub spec fn never_loses(angles: Angles, powers: [List<Power>]) -> Bool {
  powers.size == angles.size and every d in 0..angles.size {
    every s in 0..angles[d].size {
      s < powers[d].size
        and (powers[d][s].gain_kw >= 0.0 or every angle in angles[d][s] { angle == 0 })
    }
  }
}

spec fn all_gain(entries: [Entry], powers: [Power]) -> Bool {
  powers.size == entries.size and every s in 0..powers.size { powers[s].gain_kw >= 0.0 }
}

// `part` keeps the limits, and has only zeros for an entry that could lose power with any angles
// from its own up to those proposed.
spec fn is_spared<J: Owned>(
  part: Angles,
  proposed: Angles,
  limits: Limits,
  step: Int,
  least: Int,
  prepare: pure fn(Int) -> J,
  judge: pure fn(J, Int, [Entry]) -> List<Power>,
) -> Bool {
  is_gentle_part(part, proposed, step, least)
    and within_limits(part, limits)
    and every tried: Angles {
      if turns_no_further(part, tried) and turns_no_further(tried, proposed) {
        every d in 0..part.size {
          gains_where_turned(part[d], judge(prepare(d / sector_size), d, tried[d]))
        }
      }
    }
}

spec fn gains_where_turned(entries: [Entry], powers: [Power]) -> Bool {
  powers.size == entries.size and every s in 0..powers.size {
    powers[s].gain_kw >= 0.0 or every angle in entries[s] { angle == 0 }
  }
}

// All the degrees that a table's rotors are turned by. Each pass that changes a table lessens this,
// which is why the loops end.
spec fn total_turn(angles: Angles) -> Int { angles.sum(entries => direction_turn(entries)) }
spec fn direction_turn(entries: [Entry]) -> Int { entries.sum(entry => entry_turn(entry)) }
spec fn entry_turn(entry: [Angle]) -> Int { entry.sum(angle => Int(angle).abs()) }

proof fn turning_back_lessens(a: Angles, b: Angles) {
  require turns_no_further(a, b)
  claim 0 <= total_turn(a) <= total_turn(b)
  claim a == b or total_turn(a) < total_turn(b)

  prove every d in 0..a.size {
    every s in 0..a[d].size {
      a[d][s] == b[d][s] or entry_turn(a[d][s]) < entry_turn(b[d][s])
    }
  } by {
    sum_lessens(a[d][s], b[d][s], angle => Int(angle).abs())
  }

  prove every d in 0..a.size { a[d] == b[d] or direction_turn(a[d]) < direction_turn(b[d]) } by {
    sum_lessens(a[d], b[d], entry => entry_turn(entry))
  }

  sum_lessens(a, b, entries => direction_turn(entries))
}

proof fn sum_lessens<T: Exact + Equal>(a: [T], b: [T], f: fn(T) -> Int) {
  require a.size == b.size, every i in 0..a.size { a[i] == b[i] or f(a[i]) < f(b[i]) }
  claim a == b or a.sum(f) < b.sum(f)

  if a.size > 0 { sum_lessens(a[1..], b[1..], f) }
}

proof fn turning_back_twice(a: Angles, b: Angles, c: Angles, limits: Limits) {
  require turns_no_further(a, b), turns_no_further(b, c)
  claim turns_no_further(a, c)
  claim if within_limits(c, limits) { within_limits(a, limits) }
}
