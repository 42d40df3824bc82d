import sim
import system { FakeDisk }
import ./plain

with Fs, Disk, FileInfo, FileControl = FakeDisk.new()

data Tally { readings: Int, counts: List<List<Int>> }

fn tally(wind: Wind) -> Tally { Tally { readings: wind.readings, counts: wind.counts } }

fn counted(record: [u8], buffer_size: Size) -> Tally? {
  io.save("wind.csv", record, durable: false) catch _ { panic("the disk has room") }
  tally(count_record(io.open("wind.csv"), plain.example_farm(), buffer_size)) catch _ { none }
}

fn parsed(record: [u8]) -> Tally? {
  tally(Wind.parse(try record.utf8(), plain.example_farm())) catch _ { none }
}

const example: [u8] = embed "../examples/wind.csv"

test "the example is counted as the full parser counts it, in pieces of any size" {
  found = counted(example, each(23, 64, 1000, example.size, piece_size))
  expect found is not none and found == parsed(example)
}

test "the usual ways to write a record are all taken" {
  record = each(
    "direction_deg,speed_ms\n359.5,8.49\n\n360,25",
    "\u{feff}\"time\",speed_ms,direction_deg,note\r\n00:10,9,200,sør\r\n\r\n,25.01,0,\r\n",
    "direction_deg, speed_ms\n 12.499999999999999999 ,\t0007.5000000000000001\n",
  )

  expect counted(record, 60) is some(wind) and parsed(record) == wind
}

const usual_cells = [
  "8", "0", "7.5", "12.49", "25.0", "25.000000000000001", "3.4999999999999999", " 9 ", "100",
]

const odd_cells = [
  "",
  " ",
  "360",
  "360.1",
  "100.01",
  "-1",
  "+5",
  "1e1",
  ".5",
  "5.",
  "1.2.3",
  "1 2",
  "NaN",
  "\"8\"",
  "\"a\n1,1\"",
  "a\"b",
  "8\r",
  "\r8",
  "8,8",
  "ø",
  "\u{feff}8",
  "\0",
  "18446744073709551621",
]

const headers = [
  "direction_deg,speed_ms",
  "time,direction_deg,speed_ms",
  "speed_ms,x,direction_deg,",
  "speed_ms, speed_ms,direction_deg",
  "x,x,direction_deg,speed_ms",
  "direction_deg,Speed_ms,speed_ms",
  "direction_deg",
  "\ndirection_deg,speed_ms",
]

test "whatever is counted here is counted the same by the full parser" (size: u8) {
  header = sim.one_of(headers)
  var record = concat([header])
  for _ in 0..Sim.below(6) {
    record.extend(sim.one_of(["\n", "\r\n", "\n\n"]))
    cells = header.split(',')
      .map(_ => if Sim.below(12) == 0 { sim.one_of(odd_cells) } else { sim.one_of(usual_cells) })
    record.extend(cells.join(","))
  }

  record.extend(sim.one_of(["", "\n", "\r\n", "\r", "\n "]))
  trace(record.utf8_lossy())
  if counted(record, 30 + Int(size)) is some(wind) { expect parsed(record) == wind }
}

test "no odd cell is counted differently, wherever it is" {
  ending = each("", "\n1,1,1\n")
  for odd in odd_cells {
    for row in ["{odd},8,8", "8,{odd},8", "8,8,{odd}"] {
      record = "time,direction_deg,speed_ms\n{row}{ending}"
      if counted(record, 99) is some(wind) { expect parsed(record) == wind }
    }
  }

  expect counted(concat(["time,direction_deg,speed_ms\n", [0xff], ",8,8\n"]), 99) is none
}

test "a number is read as the same float that the full parser gets" (size: u8) {
  digits = List.filled_by(2 + size % 20, _ => sim.one_of([0, 9, 4, Sim.below(10)]))
  point = 1 + Sim.below(digits.size)
  var text = ""
  for i, digit in digits {
    text.add(if i == point { ".{digit}" } else { "{digit}" })
  }

  trace(text)
  var at: Size = 0
  expect read_number(text, edit at) == text.to_float() and at == text.size
}

// Returns every text of this size that's made of these bytes.
fn all_texts(bytes: [u8], size: Int) -> List<List<u8>> {
  if size == 0 { return [[]] }
  all_texts(bytes, size - 1).flat_map(start => bytes.map(byte => concat([start, [byte]])))
}

test "no short run of awkward bytes is counted differently" {
  set_time_limit(120s)
  start =
    each("direction_deg,speed_ms\n9,9\n", "direction_deg,speed_ms,x\n9,", "direction_deg,speed_ms")
  var taken = 0
  for size in 0..=4 {
    for text in all_texts("8.,\n\r\" ".bytes, size) {
      for ending in ["", "\n7,7"] {
        record = concat([start, text, ending])
        found = counted(record, 40) else continue
        expect parsed(record) == found
        taken += 1
      }
    }
  }

  expect taken > 10
}

test "a long record is taken, and each reading is counted wherever the pieces fall" (size: u8) {
  var record = "note,direction_deg,speed_ms\n"
  var expected = Tally { readings: 1 + Int(size), counts: List.filled(360, List.filled(22, 0)) }
  for _ in 0..expected.readings {
    (direction, speed) = (Sim.below(3601), Sim.below(280))
    record.add(
      "{"ø".repeat(Sim.below(6))},{direction / 10}.{direction % 10},{speed / 10}.{speed % 10}"
    )
    record.add(sim.one_of(["\n", "\r\n", "\n\n", "\r\n\r\n"]))
    if 35 <= speed <= 250 {
      expected.counts[(direction + 5) / 10 % 360][(speed + 5) / 10 - 4] += 1
    }
  }

  trace(record)
  written = if Sim.below(2) == 0 { record[..] } else { record.trim_end() }
  expect counted(written, 28 + Sim.below(40)) == expected and parsed(written) == expected
}

test "a file that ends early, or has a line that doesn't fit, is left to the full parser" {
  record = "direction_deg,speed_ms,x\n1,8,{"x".repeat(40)}\n2,8,\n"
  expect counted(record, 60) is not none and counted(record, 40) is none
  columns = Columns { count: 3, direction: 0, speed: 1 }
  expect count_part(
    io.open("wind.csv"),
    25,
    record.size + 1,
    plain.example_farm(),
    columns,
    60,
  ) fails Unusual {}
}
