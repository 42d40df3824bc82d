// What each turbine may do at each entry of the table.
import parallel
import ./farm { Farm, max_limit }
import ./wind { direction_count }

// Facing the wind is always allowed, so a table can keep any limits.
pub type Lowest = i8 where -max_limit <= it <= 0
pub type Highest = i8 where 0 <= it <= max_limit

pub data Allowed { low: Lowest, high: Highest }

// By direction, then by speed, and then by turbine.
pub type Limits = List<List<List<Allowed>>>

pub fn either_way(limit: Int) -> Allowed { Allowed { low: Lowest(-limit), high: Highest(limit) } }

pub fn for_farm(farm: Farm) -> Limits {
  own = farm.limits().map(row => row.map(limit => either_way(limit)))
  parallel.filled_by(direction_count, _ => own)
}
