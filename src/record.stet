// Reads a wind record of the usual shape a piece at a time, on all cores. That shape has no quotes
// after its header, and readings that are just digits and a point. Anything else, including every
// mistake, is left to `Wind.parse`, which knows the whole format and can say what's wrong.
import cores
import csv
import io
import ./farm { Farm, max_wind_speed }
import ./wind { Wind }

const piece_size = 1 << 16
const max_parts = 16

// Digits and a power of ten are exact in an F64 up to here, so their quotient is rounded correctly.
const max_exact_digits = 15
const powers_of_ten = List.filled_by(max_exact_digits + 1, n => F64(10.pow(n)))

const cell_ends = ascii_set(",\n\r\"")
const blanks = ascii_set(" \t")

data Columns { count: Size, direction: Size, speed: Size }

type Unusual {}

// Returns none if the record isn't of the usual shape, or can't be read.
pub fn read_usual(path: Path, farm: Farm) -> Wind? {
  claim if result is some(wind) { wind.is_for(farm) and wind.readings > 0 }

  {
    // A pipe couldn't be read a second time.
    if (try io.stat(path)).kind != :file { return none }
    file = io.open(path)
    file.fail_if_changed(() => {
      count_record(farm, file.size(), piece_size, (at, edit into) => file.read_at(at, edit into))
    })
  } catch _ {
    none
  }
}

// `read_at` fills a buffer from an offset, and returns how many bytes it read. A line has to fit in
// `buffer_size` to be usual.
fn count_record(
  farm: Farm,
  size: Size,
  buffer_size: Size,
  read_at: concurrent fn(Int, edit [u8]) -> Int fails io.Error,
) -> Wind {
  claim if succeeds { result.is_for(farm) and result.readings > 0 }

  var buffer = List.filled(buffer_size, u8(0))
  header_size = line_size(buffer[..read_at(0, edit buffer)])
  columns = find_columns(buffer[..header_size]) else fail Unusual {}

  // Each part is some whole lines, and about as large as the others.
  part_size = max(size / max_parts, 4 * buffer_size)
  var parts = List<(Int, Int)>(), start: Int = header_size
  while start < size {
    var end = min(start + part_size, size)
    if end + buffer_size < size {
      end += line_size(buffer[..read_at(end, edit buffer)])
    } else {
      end = size
    }

    parts.push((start, end))
    start = end
  }

  counted =
    cores.map(parts, ((from, to)) => { count_part(farm, columns, from, to, buffer_size, read_at) })

  prove every part in counted { part.is_for(farm) }
  var wind = Wind.empty(farm)
  for part in counted {
    invariant wind.is_for(farm)

    wind.add_all(part)
  }

  if wind.readings == 0 { fail Unusual {} }
  wind
}

fn count_part(
  farm: Farm,
  columns: Columns,
  from: Int,
  to: Int,
  buffer_size: Size,
  read_at: concurrent fn(Int, edit [u8]) -> Int fails io.Error,
) -> Wind {
  claim if succeeds { result.is_for(farm) }

  var wind = Wind.empty(farm), piece = List.filled(buffer_size, u8(0)), at = from
  while at < to {
    wanted = min(to - at, buffer_size)
    if read_at(at, edit piece[..wanted]) < wanted { fail Unusual {} }
    used = if at + wanted == to { wanted } else { 1 + (piece.find_last('\n') else fail Unusual {}) }
    count_lines(piece[..used], columns, edit wind)
    at += used
  }

  wind
}

fn line_size(bytes: [u8]) -> Size { 1 + (bytes.find('\n') else fail Unusual {}) }

fn find_columns(header: [u8]) -> Columns? {
  reader = csv.named_reader(try header.utf8(), ',') catch _ { return none }
  names = reader.names.map(name => name.trim_chars(blanks))
  if ["direction_deg", "speed_ms"].any(wanted => names.count(name => name == wanted) != 1) {
    return none
  }

  Columns {
    count: names.size,
    direction: try names.find("direction_deg"),
    speed: try names.find("speed_ms"),
  }
}

fn count_lines(lines: [u8], columns: Columns, edit wind: Wind) {
  if lines.utf8() is none { fail Unusual {} }
  var at: Size = 0
  while at < lines.size {
    if line_ending_size(lines[at..]) is some(size) {
      at += size
      continue
    }

    var direction_deg = 0.0, speed_ms = 0.0
    for column in 0..columns.count {
      if column > 0 {
        if lines.get(at) != ',' { fail Unusual {} }
        at += 1
      }

      if column == columns.direction {
        direction_deg = read_number(lines, edit at)
      } else if column == columns.speed {
        speed_ms = read_number(lines, edit at)
      } else {
        at += lines[at..].find_in(cell_ends) else (lines.size - at)
      }
    }

    at += line_ending_size(lines[at..]) else fail Unusual {}
    if direction_deg > 360.0 or speed_ms > F64(max_wind_speed) { fail Unusual {} }
    wind.add(direction_deg, speed_ms)
  }
}

inline fn line_ending_size(rest: [u8]) -> Size? {
  match rest {
    [] => 0
    ['\n', ..] => 1
    ['\r', '\n', ..] => 2
    else => none
  }
}

// Reads digits, and then a point and more digits if there are any, with blanks on either side.
inline fn read_number(lines: [u8], edit at: Size) -> F64 {
  skip_blanks(lines, edit at)
  start = at
  var value = u64(0), places: Size = 0
  whole_digits = read_digits(lines, edit at, edit value)
  if lines.get(at) == '.' {
    at += 1
    places = read_digits(lines, edit at, edit value)
    if places == 0 { fail Unusual {} }
  }

  if whole_digits == 0 { fail Unusual {} }
  number = if whole_digits + places <= max_exact_digits {
    F64(value) / powers_of_ten[places]
  } else {
    lines[start..at].to_float() else fail Unusual {}
  }

  skip_blanks(lines, edit at)
  number
}

// Returns how many digits it read. `value` wraps if they're too many, and then isn't used.
inline fn read_digits(lines: [u8], edit at: Size, edit value: u64) -> Size {
  start = at
  while at < lines.size and lines[at].is_digit() {
    value = value *% 10 +% u64(lines[at] - '0')
    at += 1
  }

  at - start
}

inline fn skip_blanks(lines: [u8], edit at: Size) {
  while at < lines.size and lines[at] is ' ' | '\t' { at += 1 }
}
