// Reads a wind record of the usual shape a piece at a time, on all cores. That shape has no quotes
// after its header, and readings that are just digits and a point. Anything else, including every
// mistake, is left to `Wind.parse`, which knows the whole format and can say what's wrong.
import csv
import io
import ./farm { Farm, max_wind_speed }
import ./wind { Wind }

const piece_size = 1 << 20
const part_count = 8

// Digits and a power of ten are exact in an F64 up to here, so their quotient is rounded correctly.
const max_exact_digits = 15
const powers_of_ten = List.filled_by(max_exact_digits + 1, n => F64(10.pow(n)))

const cell_ends = ascii_set(",\n\r\"")
const blanks = ascii_set(" \t")

data Columns { count: Size, direction: Size, speed: Size }

type Unusual {}

// Returns none if the record isn't of the usual shape, or can't be read.
pub fn read_usual(path: Path, farm: Farm) -> Wind? {
  {
    // A pipe couldn't be read a second time.
    if (try io.stat(path)).kind != :file { return none }
    file = io.open(path)
    file.fail_if_changed(() => {
      count_pieces(
        farm,
        min(file.size() + 1, piece_size),
        (at, edit into) => file.read_at(at, edit into),
      )
    })
  } catch _ {
    none
  }
}

// `read_at` fills a buffer from an offset, and only returns a smaller size at the record's end.
fn count_pieces<E>(farm: Farm, size: Size, read_at: fn(Int, edit [u8]) -> Int fails E) -> Wind {
  var buffer = List.filled(size, u8(0)), filled = read_at(0, edit buffer)
  header_size = 1 + (buffer[..filled].find('\n') else fail Unusual {})
  columns = find_columns(buffer[..header_size]) else fail Unusual {}
  var parts = List.filled(part_count, Wind.empty(farm)), at = header_size
  loop {
    filled = read_at(at, edit buffer)
    is_last = filled < size
    lines =
      buffer[..if is_last { filled } else { 1 + (buffer.find_last('\n') else fail Unusual {}) }]
    parts.parallel_each((i, edit part) => {
      count_lines(lines[part_start(lines, i)..part_start(lines, i + 1)], columns, edit part)
    })

    if is_last { break }
    at += lines.size
  }

  var wind = Wind.empty(farm)
  for part in parts { wind.add_all(part) }
  if wind.readings == 0 { fail Unusual {} }
  wind
}

fn find_columns(header: [u8]) -> Columns? {
  reader = csv.named_reader(try header.utf8(), ',') catch _ { return none }
  names = reader.names.map(name => name.trim_chars(blanks))
  if ["direction_deg", "speed_ms"].any(wanted => names.count(name => name == wanted) != 1) {
    return none
  }

  Columns {
    count: names.size,
    direction: try names.find("direction_deg"),
    speed: try names.find("speed_ms"),
  }
}

// Returns where one of `part_count` runs of whole lines begins.
fn part_start(lines: [u8], part: Int) -> Size {
  if part == 0 { return 0 }
  from = lines.size * part / part_count
  min(from + lines[from..].find_or_end('\n') + 1, lines.size)
}

fn count_lines(lines: [u8], columns: Columns, edit wind: Wind) {
  if lines.utf8() is none { fail Unusual {} }
  var at: Size = 0
  while at < lines.size {
    if line_ending_size(lines[at..]) is some(size) {
      at += size
      continue
    }

    var direction_deg = 0.0, speed_ms = 0.0
    for column in 0..columns.count {
      if column > 0 {
        if lines.get(at) != ',' { fail Unusual {} }
        at += 1
      }

      if column == columns.direction {
        direction_deg = read_number(lines, edit at)
      } else if column == columns.speed {
        speed_ms = read_number(lines, edit at)
      } else {
        at += lines[at..].find_in(cell_ends) else (lines.size - at)
      }
    }

    at += line_ending_size(lines[at..]) else fail Unusual {}
    if direction_deg > 360.0 or speed_ms > F64(max_wind_speed) { fail Unusual {} }
    wind.add(direction_deg, speed_ms)
  }
}

inline fn line_ending_size(rest: [u8]) -> Size? {
  match rest {
    [] => 0
    ['\n', ..] => 1
    ['\r', '\n', ..] => 2
    else => none
  }
}

// Reads digits, and then a point and more digits if there are any, with blanks on either side.
inline fn read_number(lines: [u8], edit at: Size) -> F64 {
  skip_blanks(lines, edit at)
  start = at
  var value = u64(0), places: Size = 0
  whole_digits = read_digits(lines, edit at, edit value)
  if lines.get(at) == '.' {
    at += 1
    places = read_digits(lines, edit at, edit value)
    if places == 0 { fail Unusual {} }
  }

  if whole_digits == 0 { fail Unusual {} }
  number = if whole_digits + places <= max_exact_digits {
    F64(value) / powers_of_ten[places]
  } else {
    lines[start..at].to_float() else fail Unusual {}
  }

  skip_blanks(lines, edit at)
  number
}

// Returns how many digits it read. `value` wraps if they're too many, and then isn't used.
inline fn read_digits(lines: [u8], edit at: Size, edit value: u64) -> Size {
  start = at
  while at < lines.size and lines[at].is_digit() {
    value = value *% 10 +% u64(lines[at] - '0')
    at += 1
  }

  at - start
}

inline fn skip_blanks(lines: [u8], edit at: Size) {
  while at < lines.size and lines[at] is ' ' | '\t' { at += 1 }
}
