// What each turbine may do at each entry of the table.
import parallel
import ./farm { Farm, max_limit }
import ./wind { Direction, Winds, direction_count }

// Facing the wind is always allowed, so a table can keep any limits.
pub type Lowest = i8 where -max_limit <= it <= 0
pub type Highest = i8 where 0 <= it <= max_limit

// A stopped turbine's angle counts as 0.
pub data Allowed { low: Lowest, high: Highest, is_stopped: Bool = false }
  where not is_stopped or (low == 0 and high == 0)

pub const stop = Allowed { low: 0, high: 0, is_stopped: true }

// By direction, then by speed, and then by turbine.
pub type Limits = List<List<List<Allowed>>>

// One row of the restrictions. With no turbine, it's for all of them.
pub data Restriction { turbine: Size?, winds: Winds, allowed: Allowed }

pub fn either_way(limit: Int) -> Allowed { Allowed { low: Lowest(-limit), high: Highest(limit) } }

fn Allowed.narrowed(self, other: Allowed) -> Allowed {
  Allowed {
    low: max(@low, other.low),
    high: min(@high, other.high),
    is_stopped: @is_stopped or other.is_stopped,
  }
}

// Returns the limits that every direction has if there are no restrictions.
pub fn unrestricted(farm: Farm) -> List<List<Allowed>> {
  farm.limits().map(row => row.map(limit => either_way(limit)))
}

// Returns the farm's own limits, narrowed by each row that applies.
pub fn for_farm(farm: Farm, rows: [Restriction]) -> Limits {
  own = unrestricted(farm)
  parallel.filled_by(direction_count, direction => {
    List.filled_by(own.size, speed => at_entry(farm, rows, direction, speed, own[speed]))
  })
}

fn at_entry(
  farm: Farm,
  rows: [Restriction],
  direction: Direction,
  speed: Size,
  take entry: List<Allowed>,
) -> List<Allowed> {
  // The rows for all turbines are put together first, so that each costs no more than any other.
  var for_all = either_way(max_limit)
  for row in rows {
    if not row.winds.calls_for(farm, direction, speed) { continue }
    if row.turbine is some(turbine) {
      entry[turbine] = entry[turbine].narrowed(row.allowed)
    } else {
      for_all = for_all.narrowed(row.allowed)
    }
  }

  for edit allowed in entry { allowed = allowed.narrowed(for_all) }
  entry
}
