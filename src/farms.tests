// The fixed farms that tests share. Each is a line of the example's turbines, from west to east.
import ./farm { CurvePoint, Farm }
import ./plain { point }

pub fn even_row(count: Int, spacing_m: F64) -> Farm {
  plain.farm_at(List.filled_by(count, i => (spacing_m * F64(i), 0.0)))
}

pub fn pair() -> Farm { Farm { ..even_row(2, 900.0), direction_error_deg: 1.0 } }

// Points that rise to full power at 13 m/s, and the same with a plateau up to a cut-out of 25.
pub fn rising() -> List<CurvePoint> {
  [point(80, 3120.0, 0.8), point(110, 7320.0, 0.62), point(130, 8000.0, 0.34)]
}

pub fn level() -> List<CurvePoint> { rising() + [point(250, 8000.0, 0.05)] }

// Returns a row whose curves go on from 4 m/s through `points`.
pub fn row_with(places_m: [F64], points: [CurvePoint]) -> Farm {
  var farm = plain.farm_at(places_m.map(east_m => (east_m, 0.0)))
  farm.curve = [point(30, 0.0, 0.0), point(40, 320.0, 0.85)] + points
  farm
}

// The same with no direction error and a free step, and only the first turbine may turn. Its best
// angles can be found by trying them all.
pub fn free_row(places_m: [F64], points: [CurvePoint]) -> Farm {
  var farm = Farm { ..row_with(places_m, points), direction_error_deg: 0.0, max_step_deg: 90 }
  for edit turbine in farm.turbines[1..] { turbine.limit_deg = 0 }
  farm
}
