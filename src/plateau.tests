import sim
import ./farm { Angle, Farm }
import ./flow { Inflow }
import ./lanes { idle, lane_count }
import ./layout { Layout }
import ./plain
import ./samples

fn safe_yaw_at(farm: Farm, direction: Int, speed: Int) -> Int? {
  machine = Machine(farm)
  (try Plateau.at(machine, 10 * speed)).safe_yaw(
    machine,
    Layout(farm, direction, 1e-7).worst_deficit,
  )
}

test "the stronger the wind and the fewer the wakes, the further a rotor may turn for nothing" {
  farm = plain.farm_at([(0.0, 0.0), (700.0, 0.0), (1400.0, 0.0)])
  expect [12, 13, 14, 15, 25].map(speed => safe_yaw_at(farm, 270, speed))
    == [none, none, -1, 19, 68]
  expect [14, 15, 25].map(speed => safe_yaw_at(farm, 0, speed)) == [27, 37, 69]
}

test "whatever the others do, a rotor within the safe yaw makes what it would in the free wind" (
  size: u8,
) {
  farm = samples.any_farm(1 + size % 12)
  trace(farm)
  direction = samples.any_direction()
  for speed in farm.lowest_speed()..=farm.highest_speed() {
    safe = safe_yaw_at(farm, direction, speed) else continue
    yaws = farm.turbines.map(_ => sim.one_of([safe, -safe, 0, Sim.below(181) - 90]))
    lone = plain.rotors(Farm { ..farm, turbines: [farm.turbines[0]] }, 0.0, F64(speed), [0])[0]
    for t, rotor in plain.rotors(farm, F64(direction), F64(speed), yaws) {
      expect yaws[t].abs() > safe or rotor.power_kw == lone.power_kw
    }
  }
}

// Every rotor is turned as far as is called safe, in a pattern of sides for each lane, so that the
// wakes are steered onto the others as well as away.
test "so does each rotor of a large farm, in the lanes" (size: u8) {
  count = 1 + size % 100
  farm = if Sim.below(2) == 0 { samples.any_farm(count) } else { samples.any_row(count) }
  trace(farm)
  (machine, layout) =
    (Machine(farm), Layout(farm, samples.any_direction(), sim.one_of([1e-3, 1e-7])))
  var rotors = List.filled(farm.turbines.size, idle)
  for speed in farm.lowest_speed()..=farm.highest_speed() {
    plateau = Plateau.at(machine, 10 * speed) else continue
    safe = min(plateau.safe_yaw(machine, layout.worst_deficit), 45)
    if safe < 0 { continue }
    rows = List.filled_by(rotors.size, t => {
      var row = [Angle(0); lane_count]
      for k in 0..lane_count {
        row[k] = Angle([0, safe, -safe, safe / 2][(k >> (2 * (t % 2))) % 4])
      }

      row
    })

    stops = rows.map(_ => [false; lane_count])
    inflow = Inflow { layout, free: [F32(10 * speed); lane_count], stops, error: 0 }
    flow.follow(machine, inflow, rows, edit rotors)
    expect rotors.all(rotor => rotor.power == [machine.segments[10 * speed].power; lane_count])
  }
}
