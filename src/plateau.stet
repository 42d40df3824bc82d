// In a strong wind the power curve is level, and a turbine that's sure to stay on that plateau
// makes the same power whatever the others do. Such a try gains exactly 0, and doesn't have to be
// followed.
import ./lanes { Machine, max_yaw }

// A bound on the wakes is widened by these, which is far more than the lanes' rounding comes to.
const relative_margin = 0.01
const absolute_margin = 0.001

// What can be known about one free wind speed. Speeds are in tenths of a m/s.
pub type Plateau {
  free: Int,
  start: Int,              // the power is the same from here up to `free`
  max_thrusts: List<F64>,  // by the slowest wind that a rotor may meet, at any yaw
}

// Returns none if the power is still changing at `free`.
pub fn Plateau.at(machine: Machine, free: Int) -> Plateau? {
  segments = machine.segments[..free + 1]
  level = segments[free].power
  start =
    1 + (segments[..free].find_last_where(s => s.power != level or s.power_slope != 0.0) else -1)
  if start == free { return none }

  var peaks = segments.map(segment => F64(segment.thrust))
  for i in reverse 0..free { peaks[i] = max(peaks[i], peaks[i + 1]) }
  max_thrusts = List.filled_by(free + 1, wind => {
    var highest = 0.0
    for yaw in machine.yaws[max_yaw..] {
      felt = (F64(wind) * F64(yaw.speed_factor)).to_int_clamped(0, free)
      highest = max(highest, peaks[felt] * F64(yaw.thrust_factor))
    }

    highest
  })

  Plateau { free, start, max_thrusts }
}

// Returns how far any rotor may be from the true wind and still be on the plateau, or -1 if even
// one that faces it may not be. `worst_deficit` is the layout's.
pub fn Plateau.safe_yaw(self, machine: Machine, worst_deficit: F64) -> Int {
  // A bound on the winds bounds the thrusts, and that gives a closer bound on the winds.
  var slowest = 0.0
  for _ in 0..8 {
    deficit = @max_thrusts[slowest.to_int_clamped(0, @free)] * worst_deficit
    slowest = F64(@free) * (1.0 - deficit * (1.0 + relative_margin) - absolute_margin)
  }

  too_wide =
    machine.yaws[max_yaw..].find_where(yaw => slowest * F64(yaw.speed_factor) < F64(@start))
  (too_wide else max_yaw + 1) - 1
}
