// What the operator gets: the table as CSV, and what it earns in a year.
import csv
import ./farm { Farm }
import ./rules { Table }
import ./wind { Wind }

const hours_per_year = 8760.0

pub data Yearly { unwaked_mwh: F64, facing_mwh: F64, gain_mwh: F64 }

// `unwaked_kw` is what the farm would make at each speed with no wakes.
pub fn Yearly.new(table: Table, unwaked_kw: [F64], wind: Wind) -> Yearly {
  var year = Yearly { unwaked_mwh: 0.0, facing_mwh: 0.0, gain_mwh: 0.0 }
  for direction, powers in table.powers {
    for speed, power in powers {
      mwh_per_kw = wind.share(direction, speed) * hours_per_year / 1000.0
      year.unwaked_mwh += unwaked_kw[speed] * mwh_per_kw
      year.facing_mwh += power.facing_kw * mwh_per_kw
      year.gain_mwh += power.gain_kw * mwh_per_kw
    }
  }

  year
}

pub fn Yearly.summary(self) -> Text {
  share = if @facing_mwh > 0.0 { " ({(100.0 * @gain_mwh / @facing_mwh).to_fixed(2)}%)" } else { "" }
  lines = [
    line("Without wakes", @unwaked_mwh),
    line("Facing the wind", @facing_mwh),
    line("With the table", @facing_mwh + @gain_mwh),
    line("Gain", @gain_mwh) + share,
  ]

  lines.join("\n") + "\n"
}

fn line(label: Str, mwh: F64) -> Text {
  "{label.pad_end(16)}{mwh.to_fixed(1).with_commas().pad_start(13)} MWh a year"
}

pub fn table_csv(table: Table, farm: Farm) -> Text {
  var writer = csv.Writer.for_programs(',', line_ending: :lf)
  for name in ["direction_deg", "speed_ms", "facing_kw", "gain_kw"] { writer.write_cell(name) }
  for turbine in farm.turbines { writer.write_cell(turbine.name) }
  writer.end_row()

  for direction, entries in table.angles {
    for speed, entry in entries {
      power = table.powers[direction][speed]
      writer.write_cell("{direction}")
      writer.write_cell("{farm.lowest_speed() + speed}")
      writer.write_cell(power.facing_kw.to_fixed(2))
      writer.write_cell(power.gain_kw.to_fixed(2))
      for angle in entry { writer.write_cell("{angle}") }
      writer.end_row()
    }
  }

  writer.take_text()
}
