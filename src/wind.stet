// The wind record, reduced to how often the wind called for each entry of the table.
import csv
import ./farm { Farm, max_wind_speed }

pub const direction_count = 360

// Where the wind comes from, in whole degrees clockwise from north.
pub type Direction = Int where 0 <= it < direction_count

// Returns the direction that's some degrees clockwise of another.
pub fn turned(direction: Direction, degrees: Int) -> Direction {
  (direction + degrees).floor_mod(direction_count)
}

pub type Bearing = F64 where 0.0 <= it <= 360.0, "must be 0 to 360"
pub type WindSpeed = F64 where 0.0 <= it <= F64(max_wind_speed), "must be 0 to 100"

type WholeSpeed = Int where 0 <= it <= max_wind_speed

data Reading { direction_deg: Bearing, speed_ms: WindSpeed }

Reading is csv.Csv

// The whole m/s that the table has entries for. The farm stands still above the cut-out, and from
// where its curve ends in zeros.
data Speeds { lowest: WholeSpeed, highest: WholeSpeed, cut_out_ms: WindSpeed, zeros_from_ms: F64 }
  where lowest <= highest

// `counts` is by direction, and then by speed from the farm's lowest. Calms and winds that stop the
// farm are in no count, but they're among the `readings`, since they take up part of the year.
pub type Wind {
  pub readonly counts: List<List<Int>>,
  pub readonly readings: Int = 0,
  speeds: Speeds,
  added: ProofOnly<List<Reading>> = proof_only([]),
}
  claim @counts.size == 360
  claim every row in @counts { row.size == @speeds.highest - @speeds.lowest + 1 }

  // Each reading that was added counts once toward the year, and once toward its nearest entry.
  claim @readings == @added.size
  claim every d in 0..360 {
    every s in 0..@counts[d].size {
      @counts[d][s] == @added.count(reading => is_nearest(reading, d, @speeds.lowest + s, @speeds))
    }
  }

spec fn is_nearest(reading: Reading, direction: Int, speed: Int, speeds: Speeds) -> Bool {
  is_nearest_direction(reading.direction_deg, direction)
    and speeds.is_nearest(reading.speed_ms, speed)
    and reading.speed_ms < speeds.zeros_from_ms
}

spec fn is_nearest_direction(degrees: F64, direction: Int) -> Bool {
  rounds_to(degrees, direction) or (direction == 0 and rounds_to(degrees, 360))
}

// The last entry serves all the way up to the cut-out.
spec fn Speeds.is_nearest(self, speed_ms: F64, speed: Int) -> Bool {
  speed_ms <= @cut_out_ms
    and if speed == @highest { reaches(speed_ms, speed) } else { rounds_to(speed_ms, speed) }
}

// A number that's halfway goes up.
spec fn rounds_to(x: F64, whole: Int) -> Bool { reaches(x, whole) and not reaches(x, whole + 1) }
spec fn reaches(x: F64, whole: Int) -> Bool { F64(2 * whole - 1) <= 2.0 * x }

pub type NoReadings {}

pub NoReadings is Shown {
  fn text(self) -> Text { "the record has no readings" }
}

pub spec fn Wind.is_for(self, farm: Farm) -> Bool {
  @speeds.lowest == farm.lowest_speed()
    and @speeds.highest == farm.highest_speed()
    and identical(@speeds.cut_out_ms, farm.cut_out_ms())
    and identical(@speeds.zeros_from_ms, farm.zeros_from_ms())
}

pub fn Wind.empty(farm: Farm) -> Wind {
  claim result.is_for(farm) and result.readings == 0

  Wind {
    counts: List.filled(direction_count, List.filled(farm.speed_count(), 0)),
    speeds: Speeds(farm),
  }
}

pub fn Wind.parse(record: Str, farm: Farm) -> Wind {
  claim if succeeds { result.is_for(farm) and result.readings > 0 }

  // Each row that's decoded is added once, as it is, and the reader is run to its end.
  claim before Wind.add(_, direction_deg, speed_ms) {
    last csv.Reader.decode<Reading> returned row
      and identical(row, Reading { direction_deg, speed_ms })
  }

  claim if succeeds {
    last csv.Reader.next returned false and result.readings == csv.Reader.decode.calls.size
  }

  var wind = Wind.empty(farm), reader = csv.named_reader(record, ',')
  while reader.next() {
    reading = reader.decode<Reading>(csv.RecordOptions { trim_cells: true })
    wind.add(reading.direction_deg, reading.speed_ms)
  }

  if wind.readings == 0 { fail NoReadings {} }
  wind
}

pub inline fn Wind.add(edit self, direction_deg: Bearing, speed_ms: WindSpeed) {
  claim identical(@added, old @added + [Reading { direction_deg, speed_ms }])
  claim identical(@speeds, old @speeds)

  // No hour in which the turbines run is lost or counted twice, and a calm or a wind in which
  // they've stopped earns nothing.
  spec runs = reaches(speed_ms, old @speeds.lowest)
    and speed_ms <= old @speeds.cut_out_ms
    and speed_ms < old @speeds.zeros_from_ms
  claim @counts.sum(row => row.sum()) == (old @counts).sum(row => row.sum()) + Int(runs)

  @readings += 1
  @added = proof_only(@added + [Reading { direction_deg, speed_ms }])
  if @speeds.index(speed_ms) is some(speed) {
    @counts[nearest_direction(direction_deg)][speed] += 1
  }
}

// Puts the parts of one record together.
pub fn Wind.joined(parts: [Wind], farm: Farm) -> Wind {
  proved require every part in parts { part.is_for(farm) }
  claim result.is_for(farm) and result.readings == parts.sum(part => part.readings)

  var wind = Wind.empty(farm)
  for part in parts { wind.add_all(part) }

  wind
}

fn Wind.add_all(edit self, other: Wind) {
  proved require identical(@speeds, other.speeds)
  claim identical(@added, old @added + other.added) and identical(@speeds, old @speeds)

  @readings += other.readings
  @added = proof_only(@added + other.added)
  @counts = List.filled_by(direction_count, d => {
    List.filled_by(@counts[d].size, s => @counts[d][s] + other.counts[d][s])
  })
}

// Returns the part of the year that the wind spends at one entry.
pub fn Wind.share(self, direction: Direction, speed: Size) -> F64 {
  F64(@counts[direction][speed]) / F64(@readings)
}

// Returns the part of the year that the wind spends at one speed, from any direction.
pub fn Wind.speed_share(self, speed: Size) -> F64 {
  F64(@counts.sum(row => row[speed])) / F64(@readings)
}

// The readings in two ranges, with their ends. The directions run clockwise, and may cross north.
pub data Winds {
  from_deg: Bearing = 0.0,
  to_deg: Bearing = 360.0,
  from_ms: WindSpeed = 0.0,
  to_ms: WindSpeed = F64(max_wind_speed),
} where from_ms <= to_ms

// Whether this reading is in the ranges, and calls for this entry of the farm's table.
pub spec fn Winds.has_at_entry(
  self,
  degrees: F64,
  speed_ms: F64,
  farm: Farm,
  direction: Int,
  speed: Int,
) -> Bool {
  @has_direction(degrees)
    and @from_ms <= speed_ms <= @to_ms
    and is_nearest_direction(degrees, direction)
    and Speeds(farm).is_nearest(speed_ms, farm.lowest_speed() + speed)
}

spec fn Winds.has_direction(self, degrees: F64) -> Bool {
  if @from_deg <= @to_deg {
    @from_deg <= degrees <= @to_deg
  } else {
    @from_deg <= degrees <= 360.0 or 0.0 <= degrees <= @to_deg
  }
}

// Whether any of these readings would call for an entry. `speed` counts from the table's lowest.
pub fn Winds.calls_for(self, farm: Farm, direction: Direction, speed: Size) -> Bool {
  require speed < farm.speed_count()
  claim never panics
  claim terminates
  claim every degrees: F64, speed_ms: F64 {
    if @has_at_entry(degrees, speed_ms, farm, direction, speed) { result }
  }

  @calls_for_direction(direction) and @calls_for_speed(Speeds(farm), speed)
}

fn Winds.calls_for_direction(self, direction: Direction) -> Bool {
  claim every degrees: F64 {
    if @has_direction(degrees) and is_nearest_direction(degrees, direction) { result }
  }

  (first, last) = (nearest_whole(@from_deg), nearest_whole(@to_deg))
  if @from_deg > @to_deg { return first <= direction or direction <= last }
  first <= direction <= last or (direction == 0 and last == 360)
}

fn Winds.calls_for_speed(self, speeds: Speeds, speed: Size) -> Bool {
  claim every speed_ms: F64 {
    if speeds.lowest + speed <= speeds.highest
        and @from_ms <= speed_ms <= @to_ms
        and speeds.is_nearest(speed_ms, speeds.lowest + speed) {
      result
    }
  }

  first = min(nearest_whole(@from_ms), speeds.highest)
  @from_ms <= speeds.cut_out_ms and first <= speeds.lowest + speed <= nearest_whole(@to_ms)
}

fn Speeds.new(farm: Farm) -> Speeds {
  Speeds {
    lowest: farm.lowest_speed(),
    highest: farm.highest_speed(),
    cut_out_ms: farm.cut_out_ms(),
    zeros_from_ms: farm.zeros_from_ms(),
  }
}

// Returns which of the table's speeds is nearest, or none if the turbines stand still.
fn Speeds.index(self, speed_ms: WindSpeed) -> Size? {
  claim every s in 0..=@highest - @lowest {
    (result == s) == (@is_nearest(speed_ms, @lowest + s) and speed_ms < @zeros_from_ms)
  }

  runs = speed_ms <= @cut_out_ms and speed_ms < @zeros_from_ms
  if not runs { return none }
  Size.of(min(nearest_whole(speed_ms), @highest) - @lowest)
}

inline fn nearest_direction(degrees: Bearing) -> Direction {
  claim every d in 0..360 { (result == d) == is_nearest_direction(degrees, d) }

  nearest_whole(degrees) % direction_count
}

fn nearest_whole(x: F64) -> Int {
  proved require 0.0 <= x <= 360.0
  claim 0 <= result <= 360 and every whole in 0..=361 { reaches(x, whole) == (whole <= result) }

  halves = (2.0 * x).to_int() else panic("a reading's range was checked")
  (halves + 1) / 2
}
