// What the operator tells us about the farm. Every number's range is checked as it's read.
import json { Json }

// The wake model is for rotors that are turned slightly. With these two limits, a rotor is never
// more than a quarter turn from the true wind.
pub const max_limit = 45
pub const max_direction_error = 15.0

pub const max_wind_speed = 100

// Whole degrees clockwise from the measured direction, for a rotor or for the true wind.
pub type Angle = i8 where -max_limit <= it <= max_limit

pub type Limit = Int where 0 <= it <= max_limit
pub type Step = Int where it >= 1

// A yaw drive can face the wind, or hold any angle from the `least` up, to either side.
pub fn can_hold(angle: Int, least: Limit) -> Bool { angle == 0 or angle.abs() >= least }

// Whole tenths keep the curve's slopes finite, and let it be read from an even grid exactly.
pub type Tenths = Decimal(1)
type CurveSpeed = Tenths where 0 <= it <= max_wind_speed

// The table has these columns, and then one that's named for each turbine.
pub const entry_columns: List<Text> = ["direction_deg", "speed_ms", "facing_kw", "gain_kw"]

type Name = Text
  where not it.is_blank(), "can't be blank",
    not entry_columns.has(it), "is already a column of the table"

type Coordinate = F64 where -1e8 <= it <= 1e8, "must be within 100,000 km of the origin"
type Diameter = F64 where 0.1 <= it <= 1000.0, "must be 0.1 to 1000"
type Kilowatts = F64 where 0.0 <= it <= 1e6, "must be 0 to 1000000"
type Fraction = F64 where 0.0 <= it <= 1.0, "must be 0 to 1"
type Exponent = F64 where 0.0 <= it <= 5.0, "must be 0 to 5"
type DirectionError = F64 where 0.0 <= it <= max_direction_error, "must be 0 to 15"

pub data Turbine { name: Name, east_m: Coordinate, north_m: Coordinate, limit_deg: Limit }

pub data CurvePoint { speed_ms: CurveSpeed, power_kw: Kilowatts, thrust: Fraction }

pub fn CurvePoint.ms(self) -> F64 { F64(@speed_ms.units) / 10.0 }

// A curve that began with a jump would make a waked turbine's power hang on the last bit of its
// wind speed, so the operator has to say where it rises from.
pub type Curve = List<CurvePoint>
  where it.size >= 2, "needs at least two points",
    rises(it), "must be in order of rising speed",
    starts_at_rest(it), "must begin with a point whose power and thrust are 0",
    spans_a_whole_speed(it), "must reach a whole m/s after its first point"

pub data Wake {
  expansion: Fraction,          // how fast a wake widens, per unit of distance
  deflection_decay: Fraction,   // how fast a steered wake straightens out
  yaw_loss_exponent: Exponent,  // a turned rotor's power falls as this power of the cosine
  rotor_average: Bool = true,   // whether a wake is felt over the whole rotor, or at the hub
}

type Turbines = List<Turbine> where not it.is_empty(), "needs at least one turbine"

// With a least angle above the step, a rotor would have no way to leave 0.
pub data Farm {
  rotor_diameter_m: Diameter,
  direction_error_deg: DirectionError,  // the standard deviation of the measured direction
  max_step_deg: Step,
  min_angle_deg: Limit = 0,  // no rotor is turned by less than this, unless it faces the wind
  wake: Wake,
  curve: Curve,
  turbines: Turbines,
} where min_angle_deg <= max_step_deg, "min_angle_deg can't be more than max_step_deg"

pub Farm is Json

pub type Clash = same_name(Text) | too_close(Text, Text)

pub Clash is Shown {
  fn text(self) -> Text {
    match self {
      :same_name(name) => "two turbines are named {name}"
      :too_close(first, second) => "{first} and {second} are less than a rotor diameter apart"
    }
  }
}

pub fn Farm.parse(source: [u8]) -> Farm {
  farm = json.decode_strict<Farm>(source, accepts_non_finite: false)
  for i, turbine in farm.turbines {
    for earlier in farm.turbines[..i] {
      if earlier.name == turbine.name { fail Clash.same_name(turbine.name) }
      distance = (turbine.east_m - earlier.east_m).hypot(turbine.north_m - earlier.north_m)
      if distance < farm.rotor_diameter_m { fail Clash.too_close(earlier.name, turbine.name) }
    }
  }

  farm
}

pub fn Farm.peak_kw(self) -> F64 { peak(@curve, point => point.power_kw) }
pub fn Farm.peak_thrust(self) -> F64 { peak(@curve, point => point.thrust) }

pub fn Farm.widest_limit(self) -> Limit {
  @turbines.map(turbine => turbine.limit_deg).max() else panic("a farm has turbines")
}

// A least angle of 0 or 1 rules out no whole angle, so it's the same as none.
pub fn Farm.has_least_angle(self) -> Bool { @min_angle_deg > 1 }

// In a stronger wind than this, the whole farm stops.
pub fn Farm.cut_out_ms(self) -> F64 { @curve[@curve.size - 1].ms() }

// If the curve ends in points with no power, the turbines have stopped for good from the first of
// them on. Returns that speed, or infinity if the last point has power.
pub fn Farm.zeros_from_ms(self) -> F64 {
  claim if @curve[@curve.size - 1].power_kw != 0.0 { result == F64.infinity() }
  claim every i, point in @curve {
    if (i == 0 or @curve[i - 1].power_kw != 0.0) and @curve[i..].all(rest => rest.power_kw == 0.0) {
      identical(result, point.ms())
    }
  }

  first = 1 + (@curve.find_last_where(point => point.power_kw != 0.0) else -1)
  if first < @curve.size { @curve[first].ms() } else { F64.infinity() }
}

// The table has an entry for each whole m/s that the curve spans.
pub fn Farm.lowest_speed(self) -> Int { @curve[0].speed_ms.units / 10 + 1 }
pub fn Farm.highest_speed(self) -> Int { @curve[@curve.size - 1].speed_ms.units / 10 }
pub fn Farm.speed_count(self) -> Size { @highest_speed() - @lowest_speed() + 1 }

pub fn peak(curve: [CurvePoint], column: fn(CurvePoint) -> F64) -> F64 {
  var highest = 0.0
  for point in curve { highest = max(highest, column(point)) }
  highest
}

fn rises(curve: [CurvePoint]) -> Bool {
  every i in 1..curve.size { curve[i - 1].speed_ms < curve[i].speed_ms }
}

fn starts_at_rest(curve: [CurvePoint]) -> Bool {
  curve.first() is some(first) and first.power_kw == 0.0 and first.thrust == 0.0
}

fn spans_a_whole_speed(curve: [CurvePoint]) -> Bool {
  curve.first() is some(first)
    and curve.last() is some(last)
    and first.speed_ms.units / 10 < last.speed_ms.units / 10
}
