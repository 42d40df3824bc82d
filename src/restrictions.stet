// Reads the maker's and the site's restrictions.
import csv
import ./axes { Bearing, WindSpeed }
import ./farm { Farm, max_wind_speed }
import ./limits { Allowed, Highest, Lowest, Restriction, stop }
import ./ranges { WindRange }

const blanks = ascii_set(" \t")

data Row {
  turbine: Text,
  from_deg: Bearing?,
  to_deg: Bearing?,
  from_ms: WindSpeed?,
  to_ms: WindSpeed?,
  allow: Text,
}

Row is csv.Csv

pub type Mistake { message: Text, line: Size }

pub Mistake is Shown {
  fn text(self) -> Text { "{@message}, on line {@line}" }
}

pub fn parse(source: Str, farm: Farm) -> List<Restriction> {
  var reader = csv.named_reader(source, ',')

  // Decoding a row would find a missing column too, but there may be no rows.
  names = reader.names.map(name => name.trim_chars(blanks))
  for column in csv.column_names<Row>() {
    if not names.has(column) {
      fail Mistake { message: "{column}: the column is missing", line: reader.line }
    }
  }

  name_column = names.find("turbine") else panic("every column was found")
  var rows = List<Restriction>()
  while reader.next() {
    (row, line) = (reader.decode<Row>(csv.RecordOptions { trim_cells: true }), reader.line)
    rows.push(Restriction {
      turbine: find_turbine(reader.row[name_column], farm, line),
      range: row.range(line),
      allowed: parse_allowed(row.allow) else fail Mistake {
        message: "allow: must be stop, or whole degrees from -45 to 45 that include 0, such as -5..15",
        line,
      },
    })
  }

  rows
}

// A name in the farm may begin or end with a space, so the cell is first tried as it's written.
fn find_turbine(cell: Str, farm: Farm, line: Size) -> Size? {
  name = cell.trim_chars(blanks)
  if name.is_empty() { return none }
  found = farm.turbines.find_where(turbine => turbine.name == cell)
    else farm.turbines.find_where(turbine => turbine.name == name)
    else fail Mistake { message: "turbine: the farm has none named {name}", line }
  found
}

fn Row.range(self, line: Size) -> WindRange {
  (from_ms, to_ms) = (@from_ms else 0.0, @to_ms else F64(max_wind_speed))
  if from_ms > to_ms {
    fail Mistake { message: "from_ms: can't be above to_ms", line }
  }

  WindRange { from_deg: @from_deg else 0.0, to_deg: @to_deg else 360.0, from_ms, to_ms }
}

fn parse_allowed(cell: Str) -> Allowed? {
  if cell == "stop" { return stop }
  (low, some(high)) = cell.cut_text("..") else return none
  Allowed { low: try Lowest.of(try low.to_int()), high: try Highest.of(try high.to_int()) }
}
