import sim
import ./limits { Allowed, Highest, Lowest, either_way, stop }

// Makes a table for one turbine and one speed, with an angle for each direction.
fn ring(angles: [Angle]) -> Angles { angles.map(angle => [[angle]]) }

// Makes such a table's limits, of 25 degrees either way.
fn ring_limits(directions: Size) -> Limits { List.filled(directions, [[either_way(25)]]) }

fn judge_by(entries: [Entry], gain: fn(Entry) -> F64) -> List<Power> {
  entries.map(entry => Power { facing_kw: 100.0, gain_kw: gain(entry) })
}

test "a peak is lowered, and its neighbors aren't raised" {
  expect smooth(ring([0, 20, 20, 20, 20, 20, 0, 0]), 5, 0) == ring([0, 5, 10, 15, 10, 5, 0, 0])
}

test "a change of side is shared between the two sides, and goes on across north" {
  expect smooth(ring([20, 20, 20, -20, -20, -20]), 4, 0) == ring([2, 6, 2, -2, -6, -2])
}

test "neighboring speeds are a step apart at most, but the slowest isn't next to the fastest" {
  expect smooth([[[0], [20], [20], [20]]], 5, 0) == [[[0], [5], [10], [15]]]
}

test "a step that's wider than any swing changes nothing" {
  expect smooth(ring([45, -45]), each(90, Int.max_value()), 0) == ring([45, -45])
}

test "a change of side goes through 0 if half a step is less than the least angle" {
  sides = ring([20, 20, 20, -20, -20, -20])
  expect smooth(sides, 6, 3) == ring([3, 9, 3, -3, -9, -3])
  expect smooth(sides, 5, 3) == ring([0, 5, 0, 0, -5, 0])
}

test "no rotor leaves 0 if the least angle is more than the step" {
  peak = ring([0, 20, 20, 20, 20, 20])
  expect smooth(peak, 5, 5) == ring([0, 5, 10, 15, 10, 5])
  expect smooth(peak, 5, 6) == ring([0; 6])
}

test "an angle that's too small, or that a limit makes too small, faces the wind" {
  var narrowed = ring_limits(8)
  narrowed[7][0][0] = Allowed { low: -2, high: 25 }
  table = settle(
    ring([-3, -2, -1, 0, 1, 2, 3, -20]),
    narrowed,
    90,
    3,
    sector => sector,
    (_, _, entries) => judge_by(entries, entry => F64(entry[0].abs())),
  )

  expect table.angles == ring([-3, 0, 0, 0, 0, 0, 3, 0])
  expect table.powers.map(powers => powers[0].gain_kw) == [3.0, 0.0, 0.0, 0.0, 0.0, 0.0, 3.0, 0.0]
}

test "an entry that loses faces the wind, and so does a neighbor that it makes lose" {
  // Direction 0 always loses, and direction 1 only gains with more than 5 degrees.
  table = settle(
    ring([20; 8]),
    ring_limits(8),
    5,
    0,
    sector => sector,
    (_, d, entries) => judge_by(entries, entry => {
      if entry[0] == 0 { 0.0 } else if d == 0 or (d == 1 and entry[0] <= 5) { -1.0 } else { 1.0 }
    }),
  )

  expect table.angles == ring([0, 0, 5, 10, 15, 15, 10, 5])
  expect table.powers.map(powers => powers[0].gain_kw) == [0.0, 0.0, 1.0, 1.0, 1.0, 1.0, 1.0, 1.0]
}

test "a speed whose limit is 0 holds its neighbors to the step, and no further" {
  table = settle(
    [List.filled(7, [-20])],
    [[25, 25, 0, 25, 25, 25, 25].map(limit => [either_way(limit)])],
    7,
    0,
    sector => sector,
    (_, _, entries) => judge_by(entries, _ => 1.0),
  )

  expect table.angles == [[[-14], [-7], [0], [-7], [-14], [-20], [-20]]]
}

test "a limit on one side in one direction holds its neighbors to the step, across north" {
  var narrowed = ring_limits(5)
  narrowed[0][0][0] = Allowed { low: -3, high: 25 }
  (angle, expected) = each((Angle(-20), ring([-3, -10, -17, -17, -10])), (Angle(20), ring([20; 5])))
  table = settle(
    ring([angle; 5]),
    narrowed,
    7,
    0,
    sector => sector,
    (_, _, entries) => judge_by(entries, _ => 1.0),
  )

  expect table.angles == expected
}

test "a gain that isn't a number counts as a loss" {
  table = settle(
    ring([3, 3]),
    ring_limits(2),
    5,
    0,
    sector => sector,
    (_, _, entries) => judge_by(entries, _ => F64.nan()),
  )
  expect table.angles == ring([0, 0])
}

test "each direction is judged with its own sector's model, and again if it changes" {
  // The loser is the last of its sector, so that falling back reaches into the next.
  table = settle(
    ring([10; 300]),
    ring_limits(300),
    5,
    0,
    sector => sector,
    (sector, d, entries) => {
      judge_by(entries, entry => if d == sector_size - 1 {
        -1.0
      } else {
        F64(100 * sector + entry[0])
      })
    },
  )

  gains = [0, 118, 120, 121, 299].map(d => table.powers[d][0].gain_kw)
  expect gains == [10.0, 5.0, 105.0, 110.0, 210.0]
}

// About one entry in five loses, with no pattern to which.
fn erratic(d: Int, entries: [Entry]) -> List<Power> {
  judge_by(entries, entry => F64((d + 3 * Int(entry[0]) + 7 * Int(entry[1])).floor_mod(5) - 1))
}

test "any proposal becomes a table that keeps the rules" (
  step: Step,
  least: Limit,
  own_limits: [Limit; 2],
  low: Lowest,
  high: Highest,
) {
  (directions, speeds) = (1 + Sim.below(8), 1 + Sim.below(4))
  limits: Limits = List.filled_by(directions, _ => List.filled_by(speeds, _ => {
    own_limits.map(own => sim.one_of([
      either_way(own),
      either_way(own),
      stop,
      Allowed { low, high },
    ]))
  }))

  proposal = List.filled_by(directions, _ => List.filled_by(speeds, _ => {
    List.filled_by(2, _ => Angle(sim.one_of([20, 45, 7, 0, -1, -20, -45])))
  }))

  table =
    settle(proposal, limits, step, least, sector => sector, (_, d, entries) => erratic(d, entries))
  expect table.angles.size == directions
  for d, entries in table.angles {
    expect entries.size == speeds and table.powers[d] == erratic(d, entries)
    for s, entry in entries {
      expect table.powers[d][s].gain_kw >= 0.0 or entry == [0, 0]
      for t in 0..2 {
        expect limits[d][s][t].low <= entry[t] <= limits[d][s][t].high
        expect not (0 < entry[t].abs() < least)
        expect (entry[t] - table.angles[(d + 1) % directions][s][t]).abs() <= step
        expect s == 0 or (entry[t] - entries[s - 1][t]).abs() <= step
      }
    }
  }

  expect settle(
    table.angles,
    limits,
    step,
    least,
    sector => sector,
    (_, d, entries) => erratic(d, entries),
  ).angles == table.angles
}
