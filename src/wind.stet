// The wind record, reduced to how often the wind called for each entry of the table.
import csv
import ./axes {
  Bearing, Direction, Speeds, WindSpeed, direction_count, is_nearest_direction, nearest_direction,
  reaches,
}
import ./farm { Farm }

data Reading { direction_deg: Bearing, speed_ms: WindSpeed }

Reading is csv.Csv

// `counts` is by direction, and then by speed from the farm's lowest. A reading is in no count if
// it calls for no entry, or if it's at or above `zeros_from_ms`, where the turbines have stopped
// for good and its nearest entry may still have power. It's still among the `readings`, since it
// takes up part of the year.
pub type Wind {
  pub readonly counts: List<List<Int>>,
  pub readonly readings: Int = 0,
  speeds: Speeds,
  zeros_from_ms: F64,
  added: ProofOnly<List<Reading>> = proof_only([]),
}
  claim @counts.size == 360
  claim every row in @counts { row.size == @speeds.highest - @speeds.lowest + 1 }

  // Each reading that was added counts once toward the year, and once toward its nearest entry.
  claim @readings == @added.size
  claim every d in 0..360 {
    every s in 0..@counts[d].size {
      @counts[d][s] == @added.count(reading => {
        counts_toward(reading, d, @speeds.lowest + s, @speeds, @zeros_from_ms)
      })
    }
  }

spec fn counts_toward(
  reading: Reading,
  direction: Int,
  speed: Int,
  speeds: Speeds,
  zeros_from_ms: F64,
) -> Bool {
  is_nearest_direction(reading.direction_deg, direction)
    and speeds.is_nearest(reading.speed_ms, speed)
    and reading.speed_ms < zeros_from_ms
}

pub type NoReadings {}

pub NoReadings is Shown {
  fn text(self) -> Text { "the record has no readings" }
}

pub spec fn Wind.is_for(self, farm: Farm) -> Bool {
  @speeds.lowest == farm.lowest_speed()
    and @speeds.highest == farm.highest_speed()
    and identical(@speeds.cut_out_ms, farm.cut_out_ms())
    and identical(@zeros_from_ms, farm.zeros_from_ms())
}

pub fn Wind.empty(farm: Farm) -> Wind {
  claim result.is_for(farm) and result.readings == 0

  Wind {
    counts: List.filled(direction_count, List.filled(farm.speed_count(), 0)),
    speeds: Speeds(farm),
    zeros_from_ms: farm.zeros_from_ms(),
  }
}

pub fn Wind.parse(record: Str, farm: Farm) -> Wind {
  claim if succeeds { result.is_for(farm) and result.readings > 0 }

  // Each row that's decoded is added once, as it is, and the reader is run to its end.
  claim before Wind.add(_, direction_deg, speed_ms) {
    last csv.Reader.decode<Reading> returned row
      and identical(row, Reading { direction_deg, speed_ms })
  }

  claim if succeeds {
    last csv.Reader.next returned false and result.readings == csv.Reader.decode.calls.size
  }

  var wind = Wind.empty(farm), reader = csv.named_reader(record, ',')
  while reader.next() {
    reading = reader.decode<Reading>(csv.RecordOptions { trim_cells: true })
    wind.add(reading.direction_deg, reading.speed_ms)
  }

  if wind.readings == 0 { fail NoReadings {} }
  wind
}

pub inline fn Wind.add(edit self, direction_deg: Bearing, speed_ms: WindSpeed) {
  claim identical(@added, old @added + [Reading { direction_deg, speed_ms }])
  claim identical(@speeds, old @speeds) and identical(@zeros_from_ms, old @zeros_from_ms)

  // No hour in which the turbines run is lost or counted twice, and a calm or a wind in which
  // they've stopped earns nothing.
  spec runs = reaches(speed_ms, old @speeds.lowest)
    and speed_ms <= old @speeds.cut_out_ms
    and speed_ms < old @zeros_from_ms
  claim @counts.sum(row => row.sum()) == (old @counts).sum(row => row.sum()) + Int(runs)

  @readings += 1
  @added = proof_only(@added + [Reading { direction_deg, speed_ms }])
  if speed_ms < @zeros_from_ms and @speeds.index(speed_ms) is some(speed) {
    @counts[nearest_direction(direction_deg)][speed] += 1
  }
}

// Puts the parts of one record together.
pub fn Wind.joined(parts: [Wind], farm: Farm) -> Wind {
  proved require every part in parts { part.is_for(farm) }
  claim result.is_for(farm) and result.readings == parts.sum(part => part.readings)

  var wind = Wind.empty(farm)
  for part in parts { wind.add_all(part) }

  wind
}

fn Wind.add_all(edit self, other: Wind) {
  proved require identical(@speeds, other.speeds) and identical(@zeros_from_ms, other.zeros_from_ms)
  claim identical(@added, old @added + other.added)
  claim identical(@speeds, old @speeds) and identical(@zeros_from_ms, old @zeros_from_ms)

  @readings += other.readings
  @added = proof_only(@added + other.added)
  @counts = List.filled_by(direction_count, d => {
    List.filled_by(@counts[d].size, s => @counts[d][s] + other.counts[d][s])
  })
}

// Returns the part of the year that the wind spends at one entry.
pub fn Wind.share(self, direction: Direction, speed: Size) -> F64 {
  F64(@counts[direction][speed]) / F64(@readings)
}

// Returns the part of the year that the wind spends at one speed, from any direction.
pub fn Wind.speed_share(self, speed: Size) -> F64 {
  F64(@counts.sum(row => row[speed])) / F64(@readings)
}
