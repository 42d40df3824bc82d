// What the operator gets: the table as CSV, and what it earns in a year.
import csv
import parallel
import ./farm { Angle, Farm, entry_columns }
import ./limits { Allowed, Limits }
import ./model { Entry, Power, unwaked_kw }
import ./rules { Table }
import ./wind { Wind }

const hours_per_year = 8760.0
const directions_per_batch = 24

pub data Yearly { unwaked_mwh: F64, facing_mwh: F64, gain_mwh: F64 }

// `lone_kw` is what one turbine would make at each speed with no wakes.
pub fn Yearly.new(table: Table, limits: Limits, lone_kw: [F64], wind: Wind) -> Yearly {
  // Each entry counts once, for as much of the year as its readings are of the record.
  claim identical(result, year_up_to(table.powers, limits, lone_kw, wind, table.powers.size, 0))

  var year = Yearly { unwaked_mwh: 0.0, facing_mwh: 0.0, gain_mwh: 0.0 }
  for direction, powers in table.powers {
    invariant identical(year, year_up_to(table.powers, limits, lone_kw, wind, direction, 0))

    for speed, power in powers {
      invariant identical(year, year_up_to(table.powers, limits, lone_kw, wind, direction, speed))

      mwh_per_kw = wind.share(direction, speed) * hours_per_year / 1000.0
      year.unwaked_mwh += unwaked_kw(lone_kw[speed], limits[direction][speed]) * mwh_per_kw
      year.facing_mwh += power.facing_kw * mwh_per_kw
      year.gain_mwh += power.gain_kw * mwh_per_kw
    }
  }

  year
}

pub fn Yearly.summary(self) -> Text {
  share = if @facing_mwh > 0.0 { " ({(100.0 * @gain_mwh / @facing_mwh).to_fixed(2)}%)" } else { "" }
  lines = [
    line("Without wakes", @unwaked_mwh),
    line("Facing the wind", @facing_mwh),
    line("With the table", @facing_mwh + @gain_mwh),
    line("Gain", @gain_mwh) + share,
  ]

  lines.join("\n") + "\n"
}

fn line(label: Str, mwh: F64) -> Text {
  "{label.pad_end(16)}{mwh.to_fixed(1).with_commas().pad_start(13)} MWh a year"
}

// Passes the CSV to `add` a piece at a time.
pub fn table_csv<E>(table: Table, limits: Limits, farm: Farm, add: fn([u8]) fails E) {
  var writer = csv.Writer.for_programs(',', line_ending: :lf)
  for name in entry_columns { writer.write_cell(name) }
  for turbine in farm.turbines { writer.write_cell(turbine.name) }
  add(writer.take_text())

  for first in 0..table.angles.size by directions_per_batch {
    count = min(table.angles.size - first, directions_per_batch)
    for piece in parallel.filled_by(
      count,
      i => direction_csv(table, limits, first + i, farm.lowest_speed()),
    ) {
      add(piece)
    }
  }
}

// These cells are all numbers or `stop`, so none needs quotes.
fn direction_csv(table: Table, limits: Limits, direction: Size, lowest_speed: Int) -> List<u8> {
  // Each speed has one line, with its own powers and then its own angles and stops.
  claim result == range_list(0, table.angles[direction].size).flat_map(speed => {
    entry_line(
      direction,
      lowest_speed + speed,
      table.powers[direction][speed],
      table.angles[direction][speed],
      limits[direction][speed],
    )
  })

  var lines = List<u8>()
  for speed, entry in table.angles[direction] {
    power = table.powers[direction][speed]
    lines.extend(
      "{direction},{lowest_speed + speed},{power.facing_kw.to_fixed(2)},{power.gain_kw.to_fixed(2)}"
    )
    add_settings(edit lines, entry, limits[direction][speed])
    lines.push('\n')
  }

  lines
}

fn add_settings(edit lines: List<u8>, entry: Entry, allowed: [Allowed]) {
  claim lines == old lines + settings(entry, allowed)

  for turbine, angle in entry {
    lines.push(',')
    if allowed[turbine].is_stopped { lines.extend("stop") } else { lines.extend_number(angle, 10) }
  }
}

// The rest defines the words of the claims above.

// What the entries before this direction and speed earn in a year.
spec fn year_up_to(
  powers: [List<Power>],
  limits: Limits,
  lone_kw: [F64],
  wind: Wind,
  d: Int,
  s: Int,
) -> Yearly {
  require 0 <= d <= powers.size, s == 0 or (d < powers.size and 0 < s <= powers[d].size)
  decreases (d, s)

  if d == 0 and s == 0 {
    return Yearly { unwaked_mwh: 0.0, facing_mwh: 0.0, gain_mwh: 0.0 }
  }

  if s == 0 {
    return year_up_to(powers, limits, lone_kw, wind, d - 1, powers[d - 1].size)
  }

  (year, power) = (year_up_to(powers, limits, lone_kw, wind, d, s - 1), powers[d][s - 1])
  count = wind.counts.get(d)?.get(s - 1) else 0
  mwh_per_kw = F64(count) / F64(wind.readings) * 8760.0 / 1000.0
  running = if limits.get(d)?.get(s - 1) is some(entry) {
    Size.of(entry.count(own => not own.is_stopped)) else 0
  } else {
    0
  }

  Yearly {
    unwaked_mwh: year.unwaked_mwh + (lone_kw.get(s - 1) else 0.0) * F64(running) * mwh_per_kw,
    facing_mwh: year.facing_mwh + power.facing_kw * mwh_per_kw,
    gain_mwh: year.gain_mwh + power.gain_kw * mwh_per_kw,
  }
}

spec fn entry_line(
  direction: Int,
  speed_ms: Int,
  power: Power,
  entry: Entry,
  allowed: [Allowed],
) -> [u8] {
  signed_decimal(direction)
    + cell(signed_decimal(speed_ms))
    + cell(power.facing_kw.to_fixed(2).bytes)
    + cell(power.gain_kw.to_fixed(2).bytes)
    + settings(entry, allowed)
    + ['\n']
}

spec fn settings(entry: [Angle], allowed: [Allowed]) -> [u8] {
  angle = entry.last() else return []
  turbine = entry.size - 1
  settings(entry[..turbine], allowed)
    + cell(setting(angle, allowed.get(turbine)?.is_stopped == true))
}

spec fn setting(angle: Int, is_stopped: Bool) -> [u8] {
  if is_stopped { "stop".bytes } else { signed_decimal(angle) }
}

spec fn cell(text: [u8]) -> [u8] { [','] + text }
