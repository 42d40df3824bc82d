// The table's directions and speeds, and which of them a reading calls for.
import ./farm { Farm, max_wind_speed }

pub const direction_count = 360

// Where the wind comes from, in whole degrees clockwise from north.
pub type Direction = Int where 0 <= it < direction_count

// Returns the direction that's some degrees clockwise of another.
pub fn turned(direction: Direction, degrees: Int) -> Direction {
  (direction + degrees).floor_mod(direction_count)
}

pub type Bearing = F64 where 0.0 <= it <= 360.0, "must be 0 to 360"
pub type WindSpeed = F64 where 0.0 <= it <= F64(max_wind_speed), "must be 0 to 100"

type WholeSpeed = Int where 0 <= it <= max_wind_speed

// The whole m/s that the table has entries for. Above the cut-out, no entry is called for.
pub data Speeds { lowest: WholeSpeed, highest: WholeSpeed, cut_out_ms: WindSpeed }
  where lowest <= highest

pub fn Speeds.new(farm: Farm) -> Speeds {
  Speeds {
    lowest: farm.lowest_speed(),
    highest: farm.highest_speed(),
    cut_out_ms: farm.cut_out_ms(),
  }
}

// Returns which of the table's speeds is nearest, or none in a calm or above the cut-out.
pub fn Speeds.index(self, speed_ms: WindSpeed) -> Size? {
  claim every s in 0..=@highest - @lowest { (result == s) == @is_nearest(speed_ms, @lowest + s) }

  if speed_ms > @cut_out_ms { return none }
  Size.of(min(nearest_whole(speed_ms), @highest) - @lowest)
}

pub inline fn nearest_direction(degrees: Bearing) -> Direction {
  claim every d in 0..360 { (result == d) == is_nearest_direction(degrees, d) }

  nearest_whole(degrees) % direction_count
}

pub fn nearest_whole(x: F64) -> Int {
  proved require 0.0 <= x <= 360.0
  claim 0 <= result <= 360 and every whole in 0..=361 { reaches(x, whole) == (whole <= result) }

  halves = (2.0 * x).to_int() else panic("a reading's range was checked")
  (halves + 1) / 2
}

// The rest defines the words of the claims above.

pub spec fn is_nearest_direction(degrees: F64, direction: Int) -> Bool {
  rounds_to(degrees, direction) or (direction == 0 and rounds_to(degrees, 360))
}

// The last entry serves all the way up to the cut-out.
pub spec fn Speeds.is_nearest(self, speed_ms: F64, speed: Int) -> Bool {
  speed_ms <= @cut_out_ms
    and if speed == @highest { reaches(speed_ms, speed) } else { rounds_to(speed_ms, speed) }
}

// A number that's halfway goes up.
spec fn rounds_to(x: F64, whole: Int) -> Bool { reaches(x, whole) and not reaches(x, whole + 1) }
pub spec fn reaches(x: F64, whole: Int) -> Bool { F64(2 * whole - 1) <= 2.0 * x }
