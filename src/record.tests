import sim
import system { FakeDisk }
import ./plain

with Fs, Disk, FileInfo, FileControl = FakeDisk.new()

data Tally { readings: Int, counts: List<List<Int>> }

fn tally(wind: Wind) -> Tally { Tally { readings: wind.readings, counts: wind.counts } }

fn counted(record: [u8], buffer_size: Size) -> Tally? {
  io.save("wind.csv", record, durable: false) catch _ { panic("the disk has room") }
  tally(count_record(io.open("wind.csv"), plain.example_farm(), buffer_size)) catch _ { none }
}

fn parsed(record: [u8]) -> Tally? {
  tally(Wind.parse(try record.utf8(), plain.example_farm())) catch _ { none }
}

const example: [u8] = embed "../examples/wind.csv"

test "the example is counted as the full parser counts it, in pieces of any size" {
  found = counted(example, each(23, 64, 1000, example.size, piece_size))
  expect found is not none and found == parsed(example)
}

test "the usual ways to write a record are all taken" {
  record = each(
    "direction_deg,speed_ms\n359.5,8.49\n\n360,25",
    "\u{feff}\"time\",speed_ms,direction_deg,note\r\n00:10,9,200,sør\r\n\r\n,25.01,0,\r\n",
    "direction_deg, speed_ms\n 12.499999999999999999 ,\t0007.5000000000000001\n",
  )

  expect counted(record, 60) is some(wind) and parsed(record) == wind
}

const usual_cells = [
  "8", "0", "7.5", "12.49", "25.0", "25.000000000000001", "3.4999999999999999", " 9 ", "100",
]

const odd_cells = [
  "",
  " ",
  "360",
  "360.1",
  "100.01",
  "-1",
  "+5",
  "1e1",
  ".5",
  "5.",
  "1.2.3",
  "1 2",
  "NaN",
  "\"8\"",
  "\"a\n1,1\"",
  "a\"b",
  "8\r",
  "\r8",
  "8,8",
  "ø",
  "\u{feff}8",
  "\0",
  "18446744073709551621",
]

const headers = [
  "direction_deg,speed_ms",
  "time,direction_deg,speed_ms",
  "speed_ms,x,direction_deg,",
  "speed_ms, speed_ms,direction_deg",
  "x,x,direction_deg,speed_ms",
  "direction_deg,Speed_ms,speed_ms",
  "direction_deg",
  "\ndirection_deg,speed_ms",
]

test "whatever is counted here is counted the same by the full parser" (size: u8) {
  header = sim.one_of(headers)
  var record = concat([header])
  for _ in 0..Sim.below(6) {
    record.extend(sim.one_of(["\n", "\r\n", "\n\n"]))
    cells = header.split(',')
      .map(_ => if Sim.below(12) == 0 { sim.one_of(odd_cells) } else { sim.one_of(usual_cells) })
    record.extend(cells.join(","))
  }

  record.extend(sim.one_of(["", "\n", "\r\n", "\r", "\n "]))
  trace(record.utf8_lossy())
  if counted(record, 30 + Int(size)) is some(wind) { expect parsed(record) == wind }
}

test "no odd cell is counted differently, wherever it is" {
  ending = each("", "\n1,1,1\n")
  for odd in odd_cells {
    for row in ["{odd},8,8", "8,{odd},8", "8,8,{odd}"] {
      record = "time,direction_deg,speed_ms\n{row}{ending}"
      if counted(record, 99) is some(wind) { expect parsed(record) == wind }
    }
  }

  expect counted(concat(["time,direction_deg,speed_ms\n", [0xff], ",8,8\n"]), 99) is none
}
