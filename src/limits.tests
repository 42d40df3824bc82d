import sim
import ./plain
import ./samples

test "every row that applies holds, along with the turbine's own limit" {
  farm = plain.example_farm()
  found = for_farm(farm, [
    Restriction {
      turbine: none,
      range: WindRange { from_ms: 10.0 },
      allowed: Allowed { low: -5, high: 20 },
    },
    Restriction {
      turbine: 5,
      range: WindRange { from_deg: 350.0, to_deg: 20.0 },
      allowed: Allowed { low: 0, high: 25 },
    },
  ])

  expect found[21][5][4..6] == [either_way(25), either_way(15)]
  expect found[20][5][4..6] == [either_way(25), Allowed { low: 0, high: 15 }]
  expect found[20][6][4..6] == [Allowed { low: -5, high: 20 }, Allowed { low: 0, high: 15 }]
  expect found[21][6][4..6] == [Allowed { low: -5, high: 20 }, Allowed { low: -5, high: 15 }]
}

test "a stop beats any range, and holds at a storm speed" {
  var farm = plain.farm_at([(0.0, 0.0), (900.0, 0.0)])
  farm.curve.push(plain.point(260, 0.0, 0.0))
  rows =
    [stop, either_way(45)].map(allowed => Restriction { turbine: 1, range: WindRange {}, allowed })
  expect for_farm(farm, rows)[0][21..] == [[either_way(25), stop], [either_way(0), stop]]
}

test "any rows give the plain version's limits, in any order" (size: u8) {
  farm = samples.any_farm(1 + size % 4)
  rows = samples.any_restrictions(farm)
  trace((farm, rows))
  found = for_farm(farm, rows)
  expect found == plain.limits(farm, rows) and found == for_farm(farm, rows.reversed())
}
