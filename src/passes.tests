import ./limits { Restriction, stop }
import ./plain
import ./ranges { WindRange }

// The example's widest limit is 25 degrees, so a full swing is 50.
test "the refit is for the entries that are less than a full swing from a restricted one" {
  (max_step_deg, swing_steps) = each((1, 45), (7, 8), (25, 2), (90, 1))
  farm = Farm { ..plain.example_farm(), max_step_deg }
  range = WindRange { from_deg: 358.0, to_deg: 358.0, from_ms: 6.0, to_ms: 6.0 }
  allowed = limits.for_farm(farm, [Restriction { turbine: 3, range, allowed: stop }])
  for direction, marks in Pass.refit.scope(farm, allowed) {
    degrees = min((358 - direction).abs(), direction + 2)
    expect marks == List.filled_by(22, s => degrees + (s - 2).abs() < swing_steps)
  }
}

test "with no restrictions, the refit is for every entry if there's a least angle, or else for none" {
  farm = Farm { ..plain.example_farm(), min_angle_deg: each(0, 1, 2) }
  expect Pass.refit.scope(farm, limits.for_farm(farm, []))
    == List.filled(360, List.filled(22, farm.min_angle_deg == 2))
}
