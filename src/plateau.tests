import sim
import ./farm { Angle, Farm }
import ./layout { Layout }
import ./plain
import ./samples

fn safe_yaw_at(farm: Farm, direction: Int, speed: Int) -> Int? {
  machine = Machine(farm)
  (try Plateau.at(machine, 10 * speed)).safe_yaw(
    machine,
    Layout(farm, direction, 1e-7).worst_deficit,
  )
}

test "the stronger the wind and the fewer the wakes, the further a rotor may turn for nothing" {
  farm = plain.farm_at([(0.0, 0.0), (700.0, 0.0), (1400.0, 0.0)])
  expect [12, 13, 14, 15, 25].map(speed => safe_yaw_at(farm, 270, speed))
    == [none, none, -1, 19, 68]
  expect [14, 15, 25].map(speed => safe_yaw_at(farm, 0, speed)) == [27, 37, 69]
}

test "whatever the others do, a rotor within the safe yaw makes what it would in the free wind" (
  size: u8,
) {
  farm = samples.any_farm(1 + size % 12)
  trace(farm)
  direction = samples.any_direction()
  for speed in farm.lowest_speed()..=farm.highest_speed() {
    safe = safe_yaw_at(farm, direction, speed) else continue
    yaws = farm.turbines.map(_ => sim.one_of([safe, -safe, 0, Sim.below(181) - 90]))
    lone = plain.rotors(Farm { ..farm, turbines: [farm.turbines[0]] }, 0.0, F64(speed), [0])[0]
    for t, rotor in plain.rotors(farm, F64(direction), F64(speed), yaws) {
      expect yaws[t].abs() > safe or rotor.power_kw == lone.power_kw
    }
  }
}
