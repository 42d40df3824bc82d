import json
import sim
import ./farm { Angle }
import ./limits { Restriction, stop }
import ./plain
import ./ranges { WindRange }

test "the summary has the gain as a part of what facing the wind makes" {
  summary =
    Yearly { unwaked_mwh: 1_250_000.04, facing_mwh: 800_000.0, gain_mwh: 200_000.26 }.summary()
  expect summary.lines() == [
    "Without wakes     1,250,000.0 MWh a year",
    "Facing the wind     800,000.0 MWh a year",
    "With the table    1,000,000.3 MWh a year",
    "Gain                200,000.3 MWh a year (25.00%)",
  ]
}

// Each direction's angles are its own, and so are each turbine's.
fn angle_at(direction: Int, turbine: Int) -> Angle { Angle((direction + 7 * turbine) % 26) }

fn csv_for(farm: Farm, direction_count: Int, rows: [Restriction] = []) -> Text {
  allowed = limits.for_farm(farm, rows)
  table = rules.settle(
    List.filled_by(direction_count, d => [List.filled_by(farm.turbines.size, t => angle_at(d, t))]),
    allowed,
    90,
    0,
    sector => sector,
    (_, d, _) => [Power { facing_kw: F64(d), gain_kw: 0.5 }],
  )

  var written = List<u8>()
  table_csv(table, allowed, farm, piece => written.extend(piece))
  written.into_text() else panic("the table is UTF-8")
}

test "a stopped turbine's cell reads stop, in just the entries where it's stopped" {
  rows = [
    Restriction { turbine: 1, range: WindRange { from_deg: 1.0, to_deg: 1.0 }, allowed: stop },
  ]
  expect csv_for(plain.farm_at([(0.0, 0.0), (900.0, 0.0)]), 3, rows).lines()[1..]
    == ["0,4,0.00,0.50,0,7", "1,4,1.00,0.50,1,stop", "2,4,2.00,0.50,2,9"]
}

test "any farm that's accepted gets a table that can be read by its names" (odd: Text, size: u8) {
  pair = plain.farm_at([(0.0, 0.0), (900.0, 0.0)])
  header = csv.rows(csv_for(pair, 1), ',')[0]
  name = sim.one_of(header + [odd, "a,\"b\"", "a\r\nb", " T1", "=1"])
  trace(name)
  farm = Farm.parse(json.encode(pair).replace(`"T2"`, json.encode(name))) catch _ {
    expect header.has(name) or name.is_blank()
    return
  }

  var reader = csv.named_reader(csv_for(farm, 1 + Int(size)), ',')
  for d in 0..=Int(size) {
    expect reader.next()
    expect reader.get("direction_deg") == "{d}" and reader.get("speed_ms") == "4"
    expect reader.get("facing_kw") == "{d}.00" and reader.get("gain_kw") == "0.50"
    expect reader.get("T1") == "{angle_at(d, 0)}" and reader.get(name) == "{angle_at(d, 1)}"
  }

  expect not reader.next()
}
