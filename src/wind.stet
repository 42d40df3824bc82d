// The wind record, reduced to how often the wind called for each entry of the table.
import csv
import ./farm { Farm, max_wind_speed }

pub const direction_count = 360

// Where the wind comes from, in whole degrees clockwise from north.
pub type Direction = Int where 0 <= it < direction_count

type Bearing = F64 where 0.0 <= it <= 360.0, "must be 0 to 360"
type WindSpeed = F64 where 0.0 <= it <= F64(max_wind_speed), "must be 0 to 100"

data Reading { direction_deg: Bearing, speed_ms: WindSpeed }

Reading is csv.Csv

// `counts` is by direction, and then by speed from the farm's lowest. Calms and storms are in no
// count, but they're among the `readings`, since they take up part of the year.
pub type Wind { counts: List<List<Int>>, pub readonly readings: Int }

pub type NoReadings {}

pub NoReadings is Shown {
  fn text(self) -> Text { "the record has no readings" }
}

pub fn Wind.parse(record: Str, farm: Farm) -> Wind {
  var counts = List.filled_by(direction_count, _ => List.filled(farm.speed_count(), 0))
  var readings = 0, reader = csv.named_reader(record, ',')
  while reader.next() {
    reading = reader.decode<Reading>(csv.RecordOptions { trim_cells: true })
    readings += 1
    if speed_index(farm, reading.speed_ms) is some(speed) {
      counts[nearest_whole(reading.direction_deg) % direction_count][speed] += 1
    }
  }

  if readings == 0 { fail NoReadings {} }
  Wind { counts, readings }
}

// Returns the part of the year that the wind spends at one entry.
pub fn Wind.share(self, direction: Direction, speed: Size) -> F64 {
  F64(@counts[direction][speed]) / F64(@readings)
}

// Returns the part of the year that the wind spends at one speed, from any direction.
pub fn Wind.speed_share(self, speed: Size) -> F64 {
  F64(@counts.sum(row => row[speed])) / F64(@readings)
}

// Returns which of the table's speeds is nearest, or none if the turbines stand still.
fn speed_index(farm: Farm, speed_ms: WindSpeed) -> Size? {
  if speed_ms > farm.cut_out_ms() { return none }
  Size.of(min(nearest_whole(speed_ms), farm.highest_speed()) - farm.lowest_speed())
}

fn nearest_whole(x: F64) -> Int {
  x.round().to_int() else panic("a reading's range was checked")
}
