// The wind record, reduced to how often the wind called for each entry of the table.
import csv
import ./farm { Farm, max_wind_speed }

pub const direction_count = 360

// Where the wind comes from, in whole degrees clockwise from north.
pub type Direction = Int where 0 <= it < direction_count

type Bearing = F64 where 0.0 <= it <= 360.0, "must be 0 to 360"
type WindSpeed = F64 where 0.0 <= it <= F64(max_wind_speed), "must be 0 to 100"

data Reading { direction_deg: Bearing, speed_ms: WindSpeed }

Reading is csv.Csv

// `counts` is by direction, and then by speed from the farm's lowest. Calms and storms are in no
// count, but they're among the `readings`, since they take up part of the year.
pub type Wind {
  counts: List<List<Int>>,
  pub readonly readings: Int = 0,
  lowest_speed: Int,
  highest_speed: Int,
  cut_out_ms: F64,
}

pub type NoReadings {}

pub NoReadings is Shown {
  fn text(self) -> Text { "the record has no readings" }
}

pub fn Wind.empty(farm: Farm) -> Wind {
  Wind {
    counts: List.filled(direction_count, List.filled(farm.speed_count(), 0)),
    lowest_speed: farm.lowest_speed(),
    highest_speed: farm.highest_speed(),
    cut_out_ms: farm.cut_out_ms(),
  }
}

pub fn Wind.parse(record: Str, farm: Farm) -> Wind {
  var wind = Wind.empty(farm), reader = csv.named_reader(record, ',')
  while reader.next() {
    reading = reader.decode<Reading>(csv.RecordOptions { trim_cells: true })
    wind.add(reading.direction_deg, reading.speed_ms)
  }

  if wind.readings == 0 { fail NoReadings {} }
  wind
}

pub inline fn Wind.add(edit self, direction_deg: Bearing, speed_ms: WindSpeed) {
  @readings += 1
  if @speed_index(speed_ms) is some(speed) {
    @counts[nearest_whole(direction_deg) % direction_count][speed] += 1
  }
}

// Adds another part of the same farm's record.
pub fn Wind.add_all(edit self, other: Wind) {
  @readings += other.readings
  for direction, edit row in @counts {
    for speed, edit count in row { count += other.counts[direction][speed] }
  }
}

// Returns the part of the year that the wind spends at one entry.
pub fn Wind.share(self, direction: Direction, speed: Size) -> F64 {
  F64(@counts[direction][speed]) / F64(@readings)
}

// Returns the part of the year that the wind spends at one speed, from any direction.
pub fn Wind.speed_share(self, speed: Size) -> F64 {
  F64(@counts.sum(row => row[speed])) / F64(@readings)
}

// Returns which of the table's speeds is nearest, or none if the turbines stand still.
fn Wind.speed_index(self, speed_ms: WindSpeed) -> Size? {
  if speed_ms > @cut_out_ms { return none }
  Size.of(min(nearest_whole(speed_ms), @highest_speed) - @lowest_speed)
}

fn nearest_whole(x: F64) -> Int {
  x.round().to_int() else panic("a reading's range was checked")
}
