// Generated farms, which lean toward crowded rows and the ends of each setting's range.
import sim
import ./farm { Angle, CurvePoint, Farm, Turbine, Wake }
import ./farms { even_row }
import ./limits { Allowed, Highest, Lowest, Restriction, either_way, stop }
import ./plain { example_farm, point }
import ./ranges { WindRange }

fn any_curve() -> List<CurvePoint> {
  if Sim.below(2) == 0 { return example_farm().curve }
  var tenths = Sim.below(50), curve: List<CurvePoint> = [point(tenths, 0.0, 0.0)]
  while curve.size < 4 or tenths < 60 {
    tenths += sim.one_of([1, 5, 10, 37, 80])
    curve.push(point(tenths, 1000.0 * F64(Sim.below(9)), F64(Sim.below(11)) / 10.0))
  }

  // A long plateau, on which the thrust may do anything.
  if Sim.below(3) == 0 {
    for _ in 0..3 {
      tenths += sim.one_of([40, 1, 60])
      curve.push(point(tenths, curve[curve.size - 1].power_kw, F64(Sim.below(11)) / 10.0))
    }
  }

  curve
}

pub fn any_farm(max_turbines: Int) -> Farm {
  var turbines = List<Turbine>()
  spacing = sim.one_of([167.0, 500.0, 1100.0])
  for i in 0..1 + Sim.below(max_turbines) {
    turbines.push(Turbine {
      name: "T{i + 1}",
      east_m: 480_000.0 + spacing * F64(i / 2),
      north_m: 6_790_000.0 + (spacing + 100.0) * F64(i % 2) + 50.0 * F64(Sim.below(3)),
      limit_deg: sim.one_of([25, 0, 1, 12, 45]),
    })
  }

  Farm {
    rotor_diameter_m: 167.0,
    direction_error_deg: sim.one_of([1.0, 0.0, 0.3, 2.5, 15.0]),
    max_step_deg: sim.one_of([5, 1, 3, 90]),
    wake: Wake {
      expansion: sim.one_of([0.03, 0.0, 0.01, 0.08, 1.0]),
      deflection_decay: sim.one_of([0.05, 0.0, 1.0]),
      yaw_loss_exponent: sim.one_of([1.88, 0.0, 3.0, 5.0]),
      rotor_average: Sim.below(2) == 0,
    },
    curve: any_curve(),
    turbines,
  }
}

// The least angle leans toward the step and half of it, which decide how a rotor can leave 0 and
// change sides.
pub fn with_any_least(farm: Farm) -> Farm {
  step = sim.one_of([farm.max_step_deg, 5, 8, 12])
  least = sim.one_of([3, 2, step, step / 2, step / 2 + 1, step - 1, Sim.below(step + 1)])
  Farm { ..farm, max_step_deg: step, min_angle_deg: min(least, min(step, 45)) }
}

// Returns a farm whose turbines are in one line from west to east, where each feels the one before.
pub fn any_row(count: Int) -> Farm {
  spacing = sim.one_of([500.0, 167.0, 334.0, 1100.0, 1e6])
  turbines = List.filled_by(count, i => Turbine {
    name: "T{i + 1}",
    east_m: spacing * F64(i),
    north_m: 0.0,
    limit_deg: 45,
  })

  var farm = Farm { ..any_farm(1), turbines }
  if Sim.below(8) == 0 { farm.wake.expansion = sim.one_of([1e-9, 1e-7, 1e-4]) }
  farm
}

// Returns a tight row whose turbines go from rest to full thrust in a tenth of a m/s.
pub fn touchy_row() -> Farm {
  Farm {
    ..even_row(30, 334.0),
    direction_error_deg: 0.0,
    curve: [point(30, 0.0, 0.0), point(31, 8000.0, 1.0), point(250, 8000.0, 1.0)],
  }
}

// Half of these run along the rows, where wakes pile up.
pub fn any_direction() -> Int {
  if Sim.below(2) == 0 { 262 + Sim.below(17) } else { Sim.below(360) }
}

pub fn any_angles(farm: Farm) -> List<Int> {
  farm.turbines.map(turbine => Sim.below(2 * turbine.limit_deg + 1) - turbine.limit_deg)
}

// Returns one direction's entries, which keep to the limits and to the step between speeds. Most
// are turned only a little, as the search's are.
pub fn any_entries(farm: Farm) -> List<List<Angle>> {
  (widest, step) = (sim.one_of([2, 0, 8, 45]), min(farm.max_step_deg, 45))
  var entry = farm.turbines.map(_ => Angle(0))
  List.filled_by(farm.speed_count(), _ => {
    for t, edit angle in entry {
      limit = min(farm.turbines[t].limit_deg, widest)
      angle = Angle((Int(angle) + Sim.below(2 * step + 1) - step).clamp(-limit, limit))
    }

    entry
  })
}

// The rows' ends lean toward ties, north, the table's ends, and the directions that have a gain.
pub fn any_restrictions(farm: Farm) -> List<Restriction> {
  (lowest, cut_out) =
    (100 * farm.lowest_speed(), 10 * farm.curve[farm.curve.size - 1].speed_ms.units)
  List.filled_by(Sim.below(6), _ => {
    degrees = List.filled_by(2, _ => {
      sim.one_of([100 * any_direction(), 0, 35_900]) + sim.one_of([0, 49, 50, 100])
    })

    speeds = List
      .filled_by(2, _ => {
        sim.one_of([Sim.below(1200) / 50 * 50, 0, lowest - 51, cut_out, 9999]) + Sim.below(2)
      })
      .sorted()

    Restriction {
      turbine: if Sim.below(3) == 0 { none } else { Size(Sim.below(farm.turbines.size)) },
      range: WindRange {
        from_deg: F64(degrees[0]) / 100.0,
        to_deg: F64(degrees[1]) / 100.0,
        from_ms: F64(speeds[0]) / 100.0,
        to_ms: F64(speeds[1]) / 100.0,
      },
      allowed: any_allowed(),
    }
  })
}

fn any_allowed() -> Allowed {
  if Sim.below(3) == 0 { return stop }
  ends = List.filled_by(2, _ => sim.one_of([0, 45, Sim.below(20)]))
  Allowed { low: Lowest(-ends[0]), high: Highest(ends[1]) }
}

// Returns one direction's limits, which allow any angle and stop nothing.
pub fn no_stops(farm: Farm) -> List<List<Allowed>> {
  List.filled(farm.speed_count(), farm.turbines.map(_ => either_way(45)))
}

// Half of these stop nothing either.
pub fn any_stops(farm: Farm) -> List<List<Allowed>> {
  one_in = sim.one_of([0, 0, 2, 6])
  no_stops(farm).map(entry => entry.map(allowed => {
    if one_in > 0 and Sim.below(one_in) == 0 { stop } else { allowed }
  }))
}
