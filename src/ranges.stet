// The winds that a row of the restrictions names, and the entries that they call for.
//
// Unlike the year, this takes no notice of where a curve ends in zeros. The table has entries all
// the way to the cut-out, and a reading among the zeros still calls for its nearest one, which may
// be one where the turbines run. So that entry has to obey the row.
import ./axes { Bearing, Direction, Speeds, WindSpeed, is_nearest_direction, nearest_whole }
import ./farm { Farm, max_wind_speed }

// The readings in two ranges, with their ends. The directions run clockwise, and may cross north.
pub data WindRange {
  from_deg: Bearing = 0.0,
  to_deg: Bearing = 360.0,
  from_ms: WindSpeed = 0.0,
  to_ms: WindSpeed = F64(max_wind_speed),
} where from_ms <= to_ms

// Whether this reading is in the ranges, and calls for this entry of the farm's table.
pub spec fn WindRange.has_at_entry(
  self,
  degrees: F64,
  speed_ms: F64,
  farm: Farm,
  direction: Int,
  speed: Int,
) -> Bool {
  @has_direction(degrees)
    and @from_ms <= speed_ms <= @to_ms
    and is_nearest_direction(degrees, direction)
    and Speeds(farm).is_nearest(speed_ms, farm.lowest_speed() + speed)
}

spec fn WindRange.has_direction(self, degrees: F64) -> Bool {
  if @from_deg <= @to_deg {
    @from_deg <= degrees <= @to_deg
  } else {
    @from_deg <= degrees <= 360.0 or 0.0 <= degrees <= @to_deg
  }
}

// Whether any of these readings would call for an entry. `speed` counts from the table's lowest.
pub fn WindRange.calls_for(self, farm: Farm, direction: Direction, speed: Size) -> Bool {
  require speed < farm.speed_count()
  claim never panics
  claim terminates
  claim every degrees: F64, speed_ms: F64 {
    if @has_at_entry(degrees, speed_ms, farm, direction, speed) { result }
  }

  @calls_for_direction(direction) and @calls_for_speed(Speeds(farm), speed)
}

fn WindRange.calls_for_direction(self, direction: Direction) -> Bool {
  claim every degrees: F64 {
    if @has_direction(degrees) and is_nearest_direction(degrees, direction) { result }
  }

  (first, last) = (nearest_whole(@from_deg), nearest_whole(@to_deg))
  if @from_deg > @to_deg { return first <= direction or direction <= last }
  first <= direction <= last or (direction == 0 and last == 360)
}

fn WindRange.calls_for_speed(self, speeds: Speeds, speed: Size) -> Bool {
  claim every speed_ms: F64 {
    if speeds.lowest + speed <= speeds.highest
        and @from_ms <= speed_ms <= @to_ms
        and speeds.is_nearest(speed_ms, speeds.lowest + speed) {
      result
    }
  }

  first = min(nearest_whole(@from_ms), speeds.highest)
  @from_ms <= speeds.cut_out_ms and first <= speeds.lowest + speed <= nearest_whole(@to_ms)
}
