// Judges the angles that the built program, $PROGRAM, finds for 80 turbines. Nothing here depends
// on how the search works, so a change to the search has to pass it as it is.
import csv
import error
import exec
import io
import json
import parallel
import /src/farm { Farm, Turbine }
import /src/limits { Limits }
import /src/precise
import /src/restrictions

const example: Str = embed "../examples/farm.json"
const step = 4

// Directions along the rows, the columns and the diagonals, and a few degrees off them.
const samples = [
  (262, 8),
  (267, 6),
  (270, 9),
  (273, 8),
  (276, 11),
  (88, 10),
  (94, 5),
  (3, 8),
  (10, 9),
  (185, 7),
  (49, 8),
  (313, 10),
]

// The maker's limit, a side that's forbidden for each turbine of two rows, and some stops.
fn site_rows() -> Text {
  var rows = "turbine,from_deg,to_deg,from_ms,to_ms,allow\n,,,10,,-4..13\n"
  for i in 0..10 {
    rows.add("T{10 + i},,,,,0..25\nT{40 + i},180,274,,,-18..0\n")
  }

  for i in 0..80 by 7 { rows.add("T{i},270,90,8,,stop\n") }
  rows
}

data Line { gain_kw: F64, angles: List<Int> }

// A table's lines, by direction and then by speed from 4 m/s.
type Table = List<List<Line>>

fn large_farm(max_step_deg: Int, min_angle_deg: Int) -> Farm {
  turbines = List.filled_by(80, i => Turbine {
    name: "T{i}",
    east_m: F64(1100 * (i % 10) + 15 * i),
    north_m: F64(1100 * (i / 10)),
    limit_deg: if i % 3 == 0 { 10 } else { 25 },
  })

  Farm { ..Farm.parse(example), direction_error_deg: 2.0, max_step_deg, min_angle_deg, turbines }
}

// `rows` is the file of restrictions, if there is one.
fn saved_table(farm: Farm, rows: Str?) -> Table {
  io.save("farm.json", json.encode(farm))
  var record = "direction_deg,speed_ms\n"
  for speed in 4..=25 { record.add("0,{speed}\n") }
  io.save("wind.csv", record)
  program = Env.get("PROGRAM") else fail error.other("PROGRAM isn't set")
  if rows is some(text) {
    io.save("rows.csv", text)
    _ = exec.output(
      "{program} farm.json wind.csv --restrictions rows.csv --out table.csv",
      timeout: 60s,
    )
  } else {
    _ = exec.output("{program} farm.json wind.csv --out table.csv", timeout: 60s)
  }

  lines = csv.rows(io.read_text("table.csv"), ',')[1..].map(row => Line {
    gain_kw: row[3].to_float() else panic("not a gain"),
    angles: row[4..].map(cell => if cell == "stop" {
      0
    } else {
      cell.to_int() else panic("not a whole degree")
    }),
  })

  List.filled_by(360, d => copy lines[22 * d..][..22])
}

fn average_kw(farm: Farm, allowed: Limits, direction: Int, speed: Int, angles: [Int]) -> F64 {
  stops = allowed[direction][speed - 4].map(own => own.is_stopped)
  var total = 0.0, weights = 0.0
  for miss in -6..=6 {
    weight = (-0.5 * (F64(miss) / farm.direction_error_deg).powi(2)).exp()
    yaws = angles.map(angle => angle - miss)
    powers = precise.powers(farm, direction + miss, F64(speed), yaws, stops)
    (total, weights) = (total + weight * powers.sum(kw => kw), weights + weight)
  }

  total / weights
}

// Moves one turbine at a time by each stride in turn, until no move that's allowed earns a watt.
// A move that ends short of the least angle goes on to it, or to 0. Returns the power that it ends
// at.
fn climb(
  farm: Farm,
  allowed: Limits,
  direction: Int,
  speed: Int,
  take angles: List<Int>,
  strides: [Int],
  is_allowed: fn(Int, Int) -> Bool,
) -> F64 {
  var best_kw = average_kw(farm, allowed, direction, speed, angles)
  for stride in strides {
    loop {
      before_kw = best_kw
      for turbine in 0..angles.size {
        for move in [-stride, stride] {
          from = angles[turbine]
          var angle = from + move
          while 0 < angle.abs() < farm.min_angle_deg { angle += move.sign() }
          if angle.abs() > farm.turbines[turbine].limit_deg { continue }
          own = allowed[direction][speed - 4][turbine]
          if angle < own.low or angle > own.high { continue }
          if not is_allowed(turbine, angle) { continue }
          angles[turbine] = angle
          kw = average_kw(farm, allowed, direction, speed, angles)
          if kw > best_kw + 0.001 { best_kw = kw } else { angles[turbine] = from }
        }
      }

      if best_kw == before_kw { break }
    }
  }

  best_kw
}

// What the table's angles gain at a sample, and what a climb does.
data Gains { found_kw: F64, climbed_kw: F64 }

// With a free step, the climb starts afresh, so it doesn't share the search's mistakes.
fn free_gains(farm: Farm, allowed: Limits, table: Table, direction: Int, speed: Int) -> Gains {
  facing = farm.turbines.map(_ => 0)
  facing_kw = average_kw(farm, allowed, direction, speed, facing)
  Gains {
    found_kw: average_kw(farm, allowed, direction, speed, table[direction][speed - 4].angles)
      - facing_kw,
    climbed_kw: climb(farm, allowed, direction, speed, facing, [10, 3, 1], (_, _) => true)
      - facing_kw,
  }
}

// With a real step, it starts from the entry, and takes what room the four neighbors leave.
fn stepped_gains(farm: Farm, allowed: Limits, table: Table, direction: Int, speed: Int) -> Gains {
  (own, s) = (table[direction][speed - 4].angles, speed - 4)
  neighbors = [(direction - 1, s), (direction + 1, s), (direction, s - 1), (direction, s + 1)]
  facing_kw = average_kw(farm, allowed, direction, speed, own.map(_ => 0))
  climbed_kw = climb(farm, allowed, direction, speed, own, [1], (turbine, angle) => {
    neighbors.all(((d, at)) => (table[d][at].angles[turbine] - angle).abs() <= step)
  })

  Gains {
    found_kw: average_kw(farm, allowed, direction, speed, own) - facing_kw,
    climbed_kw: climbed_kw - facing_kw,
  }
}

fn total_gain_kw(table: Table) -> F64 { table.sum(lines => lines.sum(line => line.gain_kw)) }

// Prints how much of the reference was reached, and returns whether that's enough.
fn reaches(what: Str, found: F64, reference: F64, least_percent: F64) -> Bool {
  percent = 100.0 * found / reference
  Console.print("{what}: {percent.to_fixed(2)}% of {reference.to_fixed(0)} kW")
  reference > 10.0 and percent >= least_percent
}

// With `may_face`, a sample passes if it faces the wind and the climb finds no way to leave that.
fn all_reach(
  what: Str,
  gains: [Gains],
  least_each: F64,
  least_in_all: F64,
  may_face: Bool = false,
) -> Bool {
  each_reaches = List.filled_by(samples.size, i => {
    if may_face and gains[i].found_kw == 0.0 and gains[i].climbed_kw == 0.0 { return true }
    reaches("{what} at {samples[i]}", gains[i].found_kw, gains[i].climbed_kw, least_each)
  })

  (found_kw, climbed_kw) = (gains.sum(g => g.found_kw), gains.sum(g => g.climbed_kw))
  reaches("{what} in all", found_kw, climbed_kw, least_in_all) and each_reaches.all(ok => ok)
}

fn is_good(rows: Str?, min_angle_deg: Int = 0) -> Bool {
  (free_farm, stepped_farm) = (large_farm(90, min_angle_deg), large_farm(step, min_angle_deg))
  (free, stepped) = (saved_table(free_farm, rows), saved_table(stepped_farm, rows))
  allowed = limits.for_farm(
    free_farm,
    if rows is some(text) { restrictions.parse(text, free_farm) } else { [] },
  )
  free_found = parallel.map(samples, ((d, speed)) => free_gains(free_farm, allowed, free, d, speed))
  stepped_found =
    parallel.map(samples, ((d, speed)) => stepped_gains(stepped_farm, allowed, stepped, d, speed))

  // A change of side has to go through 0 if it can't be made in one step, and 49 degrees is at one.
  may_face = 2 * min_angle_deg > step
  verdicts = [
    all_reach("A free step", free_found, least_each: 99.5, least_in_all: 99.9),
    all_reach("A real step", stepped_found, least_each: 99.5, least_in_all: 99.9, may_face),
    reaches("The real step's whole table", total_gain_kw(stepped), total_gain_kw(free), 86.0),
  ]

  verdicts.all(ok => ok)
}

fn main() -> u8 {
  is_good_unrestricted = is_good(none)
  Console.print("With restrictions:")
  is_good_restricted = is_good(site_rows())
  Console.print("With a least angle:")
  is_good_with_least = is_good(none, min_angle_deg: 3)
  if is_good_unrestricted and is_good_restricted and is_good_with_least { 0 } else { 1 }
}
