// What each turbine may do at each entry of the table.
import parallel
import ./axes { Direction, direction_count }
import ./falls { is_storm }
import ./farm { Farm, max_limit }
import ./ranges { WindRange }

// Facing the wind is always allowed, so a table can keep any limits.
pub type Lowest = i8 where -max_limit <= it <= 0
pub type Highest = i8 where 0 <= it <= max_limit

// A stopped turbine's angle counts as 0.
pub data Allowed { low: Lowest, high: Highest, is_stopped: Bool = false }
  where not is_stopped or (low == 0 and high == 0)

pub const stop = Allowed { low: 0, high: 0, is_stopped: true }

// By direction, then by speed, and then by turbine.
pub type Limits = List<List<List<Allowed>>>

// One row of the restrictions. With no turbine, it's for all of them.
pub data Restriction { turbine: Size?, range: WindRange, allowed: Allowed }

pub fn either_way(limit: Int) -> Allowed { Allowed { low: Lowest(-limit), high: Highest(limit) } }

fn Allowed.narrowed(self, other: Allowed) -> Allowed {
  Allowed {
    low: max(@low, other.low),
    high: min(@high, other.high),
    is_stopped: @is_stopped or other.is_stopped,
  }
}

// Returns the limits that every direction has if there are no restrictions.
pub fn unrestricted(farm: Farm) -> List<List<Allowed>> {
  // No rotor may turn in a storm, and a storm takes nothing from the limits at any other speed.
  claim result.size == farm.speed_count() and every s, entry in result {
    entry.size == farm.turbines.size and every t, allowed in entry {
      limit = if is_storm(farm, s) { 0 } else { farm.turbines[t].limit_deg }
      allowed.low == -limit and allowed.high == limit and not allowed.is_stopped
    }
  }

  List.filled_by(farm.speed_count(), speed => {
    can_turn = not is_storm(farm, speed)
    farm.turbines.map(turbine => either_way(if can_turn { turbine.limit_deg } else { 0 }))
  })
}

// Returns the farm's own limits, narrowed by each row that applies.
pub fn for_farm(farm: Farm, rows: [Restriction]) -> Limits {
  claim result.size == 360 and every d, entries in result {
    entries.size == farm.speed_count() and every s, entry in entries {
      entry.size == farm.turbines.size and every t, allowed in entry {
        is_narrowed(allowed, unrestricted(farm)[s][t], farm, rows, d, s, t)
      }
    }
  }

  claim obeys(result, farm, rows) by { obeys_each_reading(result, farm, rows) }

  own = unrestricted(farm)
  parallel.filled_by(direction_count, direction => {
    List.filled_by(own.size, speed => at_entry(farm, rows, direction, speed, own[speed]))
  })
}

fn at_entry(
  farm: Farm,
  rows: [Restriction],
  direction: Direction,
  speed: Size,
  take entry: List<Allowed>,
) -> List<Allowed> {
  claim result.size == old entry.size and every t, allowed in result {
    is_narrowed(allowed, (old entry)[t], farm, rows, direction, speed, t)
  }

  // The rows for all turbines are put together first, so that each costs no more than any other.
  var for_all = either_way(max_limit)
  for at, row in rows {
    invariant entry.size == old entry.size and every t, allowed in entry {
      is_narrowed(allowed.narrowed(for_all), (old entry)[t], farm, rows[..at], direction, speed, t)
    }

    if not row.range.calls_for(farm, direction, speed) { continue }
    if row.turbine is some(turbine) {
      entry[turbine] = entry[turbine].narrowed(row.allowed)
    } else {
      for_all = for_all.narrowed(row.allowed)
    }
  }

  entry.map(allowed => allowed.narrowed(for_all))
}

// The rest defines the words of the claims above.

// In any wind that a row names, the entry that it calls for allows no more than that row does.
pub spec fn obeys(limits: Limits, farm: Farm, rows: [Restriction]) -> Bool {
  every d, entries in limits {
    every s, entry in entries {
      every t, allowed in entry {
        every row in rows {
          every degrees: F64, speed_ms: F64 {
            if is_for(row, t) and row.range.has_at_entry(degrees, speed_ms, farm, d, s) {
              keeps_to(allowed, row.allowed)
            }
          }
        }
      }
    }
  }
}

// `allowed` keeps to `own` and to each row that applies, and gives up nothing that they all allow.
spec fn is_narrowed(
  allowed: Allowed,
  own: Allowed,
  farm: Farm,
  rows: [Restriction],
  d: Direction,
  s: Size,
  t: Int,
) -> Bool {
  keeps_to(allowed, own) and keeps_rows(allowed, farm, rows, d, s, t) and every other: Allowed {
    if keeps_to(other, own) and keeps_rows(other, farm, rows, d, s, t) { keeps_to(other, allowed) }
  }
}

spec fn keeps_rows(
  allowed: Allowed,
  farm: Farm,
  rows: [Restriction],
  d: Direction,
  s: Size,
  t: Int,
) -> Bool {
  every row in rows {
    if applies(row, farm, d, s, t) { keeps_to(allowed, row.allowed) }
  }
}

spec fn applies(row: Restriction, farm: Farm, d: Direction, s: Size, t: Int) -> Bool {
  is_for(row, t) and s < farm.speed_count() and row.range.calls_for(farm, d, s)
}

spec fn is_for(row: Restriction, t: Int) -> Bool { row.turbine is none or row.turbine == t }

spec fn keeps_to(allowed: Allowed, other: Allowed) -> Bool {
  other.low <= allowed.low
    and allowed.high <= other.high
    and (allowed.is_stopped or not other.is_stopped)
}

proof fn obeys_each_reading(limits: Limits, farm: Farm, rows: [Restriction]) {
  require limits.size == 360 and every d, entries in limits {
    entries.size == farm.speed_count() and every s, entry in entries {
      every t, allowed in entry { keeps_rows(allowed, farm, rows, d, s, t) }
    }
  }

  claim obeys(limits, farm, rows)
}
