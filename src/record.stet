// Reads a wind record of the usual shape a piece at a time, on all cores. That shape has no quotes
// after its header, and readings that are just digits and a point. Anything else, including every
// mistake, is left to `Wind.parse`, which knows the whole format and can say what's wrong.
import cores
import csv
import io
import ./farm { Farm, max_wind_speed }
import ./wind { Wind }

const piece_size = 1 << 16
const max_parts = 16

// Digits and a power of ten are exact in an F64 up to here, so their quotient is rounded correctly.
const max_exact_digits = 15
const powers_of_ten = List.filled_by(max_exact_digits + 1, n => F64(10.pow(n)))

const cell_ends = ascii_set(",\n\r\"")
const blanks = ascii_set(" \t")

data Columns { count: Size, direction: Size, speed: Size }

type Unusual {}

// Returns none if the record isn't of the usual shape, or can't be read.
pub fn read_usual(path: Path, farm: Farm) -> Wind? {
  claim if result is some(wind) { wind.is_for(farm) and wind.readings > 0 }
  claim never uses files except [files.read]

  {
    // A pipe couldn't be read a second time.
    if (try io.stat(path)).kind != :file { return none }
    file = io.open(path)
    file.fail_if_changed(() => count_record(file, farm, piece_size))
  } catch _ {
    none
  }
}

// A line has to fit in `buffer_size` to be usual.
fn count_record(file: io.File, farm: Farm, buffer_size: Size) -> Wind {
  claim if succeeds { result.is_for(farm) and result.readings > 0 }

  header = read_line(file, 0, buffer_size)
  columns = find_columns(header) else fail Unusual {}
  cuts = find_cuts(file, header.size, buffer_size)
  parts = List.filled_by(cuts.size - 1, i => (cuts[i], cuts[i + 1]))
  counted = cores.map(parts, ((from, to)) => count_part(file, from, to, farm, columns, buffer_size))
  wind = Wind.joined(counted, farm)
  if wind.readings == 0 { fail Unusual {} }
  wind
}

// Returns where each part begins, and then the file's end. Each part is some whole lines, and about
// as large as the others.
fn find_cuts(file: io.File, first: Size, buffer_size: Size) -> List<Int> {
  claim if succeeds {
    result.first() == first and every i in 1..result.size { first <= result[i - 1] <= result[i] }
  }

  claim every contents: List<u8> {
    if succeeds
        and io.holds(file.name, contents)
        and first <= contents.size
        and starts_line(contents, first) {
      result.last() == contents.size
        and every i in 0..result.size - 1 { starts_line(contents, result[i]) }
    }
  }

  size = file.size()
  part_size = max(size / max_parts, 4 * buffer_size)
  var cuts: List<Int> = [first], end: Int = first
  while end + part_size + buffer_size < size {
    // The cuts so far run from the first row up to `end`.
    invariant cuts.first() == first and cuts.last() == end

    end += part_size + read_line(file, end + part_size, buffer_size).size
    cuts.push(end)
  }

  if end < size { cuts.push(size) }
  cuts
}

// Returns the rest of the line that `at` is in, with its ending.
fn read_line(file: io.File, at: Int, buffer_size: Size) -> List<u8> {
  claim if succeeds {
    0 < result.size <= buffer_size and result.find('\n') == result.size - 1
  }

  claim every contents: List<u8> {
    if succeeds and io.holds(file.name, contents) { appears_at(contents, result, at) }
  }

  var line = List.filled(buffer_size, u8(0))
  size = file.read_at(at, edit line)
  line.truncate(1 + (line[..size].find('\n') else fail Unusual {}))
  line
}

// However a part falls into pieces, it has one reading for each of its rows.
fn count_part(
  file: io.File,
  from: Int,
  to: Int,
  farm: Farm,
  columns: Columns,
  buffer_size: Size,
) -> Wind {
  claim if succeeds { result.is_for(farm) }
  claim every contents: List<u8> {
    if succeeds
        and io.holds(file.name, contents)
        and 0 <= from <= to
        and starts_line(contents, from) {
      result.readings == rows_in(contents, from, to)
    }
  }

  var wind = Wind.empty(farm), piece = List.filled(buffer_size, u8(0)), at = from
  while at < to {
    invariant wind.is_for(farm) and from <= at and (at == from or at <= to)
    invariant every contents: List<u8> {
      if io.holds(file.name, contents) and 0 <= from and starts_line(contents, from) {
        wind.readings == rows_in(contents, from, at) and (at == to or starts_line(contents, at))
      }
    }

    wanted = min(to - at, buffer_size)
    if file.read_at(at, edit piece[..wanted]) < wanted { fail Unusual {} }
    used = if at + wanted == to { wanted } else { 1 + (piece.find_last('\n') else fail Unusual {}) }
    count_lines(piece[..used], columns, edit wind)
    at += used
  }

  wind
}

fn find_columns(header: [u8]) -> Columns? {
  reader = csv.named_reader(try header.utf8(), ',') catch _ { return none }
  names = reader.names.map(name => name.trim_chars(blanks))
  if ["direction_deg", "speed_ms"].any(wanted => names.count(name => name == wanted) != 1) {
    return none
  }

  Columns {
    count: names.size,
    direction: try names.find("direction_deg"),
    speed: try names.find("speed_ms"),
  }
}

fn count_lines(lines: [u8], columns: Columns, edit wind: Wind) {
  claim if succeeds {
    wind.readings == old wind.readings + rows_in(lines, 0, lines.size)
  }

  if lines.utf8() is none { fail Unusual {} }
  var at: Size = 0
  while at < lines.size {
    invariant at == lines.size or (at < lines.size and starts_line(lines, at))
    invariant wind.readings == old wind.readings + rows_in(lines, 0, at)

    if line_ending_size(lines[at..]) is some(size) {
      at += size
      continue
    }

    spec start = at
    var direction_deg = 0.0, speed_ms = 0.0
    for column in 0..columns.count {
      invariant is_one_line(lines, start, at)

      if column > 0 {
        if lines.get(at) != ',' { fail Unusual {} }
        at += 1
      }

      if column == columns.direction {
        direction_deg = read_number(lines, edit at)
      } else if column == columns.speed {
        speed_ms = read_number(lines, edit at)
      } else {
        at += lines[at..].find_in(cell_ends) else (lines.size - at)
      }
    }

    at += line_ending_size(lines[at..]) else fail Unusual {}

    // No other row begins inside this line, so it adds just one.
    prove rows_in(lines, start + 1, at) == 0
    prove rows_in(lines, start, at) == 1
    if direction_deg > 360.0 or speed_ms > F64(max_wind_speed) { fail Unusual {} }
    wind.add(direction_deg, speed_ms)
  }
}

inline fn line_ending_size(rest: [u8]) -> Size? {
  match rest {
    [] => 0
    ['\n', ..] => 1
    ['\r', '\n', ..] => 2
    else => none
  }
}

// Reads digits, and then a point and more digits if there are any, with blanks on either side.
inline fn read_number(lines: [u8], edit at: Size) -> F64 {
  claim if succeeds and old at <= lines.size { is_one_line(lines, old at, at) }

  skip_blanks(lines, edit at)
  start = at
  var value = u64(0), places: Size = 0
  whole_digits = read_digits(lines, edit at, edit value)
  if lines.get(at) == '.' {
    at += 1
    places = read_digits(lines, edit at, edit value)
    if places == 0 { fail Unusual {} }
  }

  if whole_digits == 0 { fail Unusual {} }
  number = if whole_digits + places <= max_exact_digits {
    F64(value) / powers_of_ten[places]
  } else {
    lines[start..at].to_float() else fail Unusual {}
  }

  skip_blanks(lines, edit at)
  number
}

// Returns how many digits it read. `value` wraps if they're too many, and then isn't used.
inline fn read_digits(lines: [u8], edit at: Size, edit value: u64) -> Size {
  start = at
  while at < lines.size and lines[at].is_digit() {
    value = value *% 10 +% u64(lines[at] - '0')
    at += 1
  }

  at - start
}

inline fn skip_blanks(lines: [u8], edit at: Size) {
  while at < lines.size and lines[at] is ' ' | '\t' { at += 1 }
}

// The rest defines the words of the claims above.

// How many rows begin from `from` up to `to`. A row is a line that isn't blank.
spec fn rows_in(text: [u8], from: Int, to: Int) -> Int {
  range_list(from, to)
    .count(at => starts_line(text, at) and text.get(at) is some(byte) and not is_break(byte))
}

spec fn starts_line(text: [u8], at: Int) -> Bool { at == 0 or text.get(at - 1) == '\n' }

spec fn is_one_line(text: [u8], from: Int, to: Int) -> Bool {
  0 <= from <= to <= text.size and every at in from..to { not is_break(text[at]) }
}

spec fn is_break(byte: u8) -> Bool { byte == '\n' or byte == '\r' }
