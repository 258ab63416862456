// What the engineer has typed, and how it's read into numbers.
import ./figures
import ./motion { is_near }
import ./positions { Target }
import ./profile { Limits }
import ./setup { Setup }
import ./torque { Axis }
import ./torque_curve { TorqueCurve, is_below }

// The ranges reach from a microscope's stage to a gantry, and keep every sum far from overflow.
pub table Field     | label: Str                | unit: Str | low: F64 | high: F64 {
  distance          | "Distance"                | "mm"      | 0.001    | 1e5
  speed             | "Speed limit"             | "mm/s"    | 0.001    | 1e5
  acceleration      | "Acceleration limit"      | "mm/s²"   | 0.01     | 1e7
  jerk              | "Jerk limit"              | "mm/s³"   | 0.01     | 1e9
  mass              | "Moving mass"             | "kg"      | 0.001    | 1e5
  friction          | "Friction"                | "N"       | 0.0      | 1e6
  drag              | "Viscous drag"            | "N·s/m"   | 0.0      | 1e6
  travel_per_turn   | "Travel per turn"         | "mm"      | 0.01     | 1e4
  counts_per_turn   | "Counts per turn"         | ""        | 1.0      | 1e8
  rotor_inertia     | "Rotor inertia"           | "kg·cm²"  | 0.0      | 1e5
  peak_torque       | "Peak rating"             | "N·m"     | 0.0001   | 1e5
  continuous_torque | "Continuous rating"       | "N·m"     | 0.0001   | 1e5
  time_constant     | "Thermal time constant"   | "s"       | 0.1      | 1e5
  full_rpm          | "Full torque up to"       | "rpm"     | 0.0      | 1e6
  highest_rpm       | "Highest speed"           | "rpm"     | 1.0      | 1e6
  last_torque       | "Torque at highest speed" | "N·m"     | 0.0001   | 1e5
  rest              | "Planned rest"            | "ms"      | 0.0      | 1e10
  period            | "Table tick"              | "ms"      | 0.001    | 1e7
}

// These three are left blank together, for a motor with no torque curve.
pub fn Field.is_of_curve(self) -> Bool { self is :full_rpm | :highest_rpm | :last_torque }

pub type Form { texts: Map<Field, Text> }

pub fn Form.new(text_for: fn(Field) -> Text) -> Form {
  Form { texts: Map.of(Field.all, field => (field, text_for(field))) }
}

pub fn Form.text(self, field: Field) -> Text { @texts.get(field) else "" }

pub fn Form.set(edit self, field: Field, text: Str) {
  claim @text(field) == text
  claim every other: Field { other == field or @text(other) == (old self).text(other) }

  @texts[field] = text
}

// Some phones' keypads have a comma in place of the point. But 1,500 could be meant either way.
fn read_number(text: Str) -> F64? {
  (whole, some(rest)) = text.cut(',') else return text.to_float()
  if rest.size >= 3 and rest.bytes[..3].all(c => c.is_digit()) and whole != "0" { return none }
  "{whole}.{rest}".to_float()
}

// A count is whole, so the point in 4.000 may well mark thousands. In any other field it's decimal.
fn Form.has_thousands_point(self, field: Field) -> Bool {
  if field != :counts_per_turn { return false }
  text = @text(field).trim()
  (whole, some(rest)) = (text.strip_prefix("+") else text).cut('.') else return false
  1 <= whole.size <= 3 and rest.size == 3 and (whole + rest).bytes.all(c => c.is_digit())
}

pub fn Form.number(self, field: Field) -> F64? {
  claim if result is some(number) { field.low <= number <= field.high }

  if @has_thousands_point(field) { return none }
  number = try read_number(@text(field).trim())
  if field == :counts_per_turn and number != number.floor() { return none }
  if field.low <= number <= field.high { number } else { none }
}

fn Form.counts_per_mm(self) -> F64? {
  claim if result is some(counts) { 1e-5 <= counts <= 2e10 }

  (try @number(:counts_per_turn)) / (try @number(:travel_per_turn))
}

fn Form.nearest_count(self) -> Int? {
  claim (result is none) == (@number(:distance) is none or @counts_per_mm() is none)

  distance = try @number(:distance)
  (counts_per_turn, travel) = (try @number(:counts_per_turn), try @number(:travel_per_turn))
  count_nearest_to(distance, try @counts_per_mm(), counts_per_turn, travel)
}

// In floats, 1.005 × 100 is less than 100.5. The product can be out by 4.5 parts in 10¹⁶, so where
// that could put it on the wrong side of a half, the digits decide.
fn count_nearest_to(distance: F64, counts_per_mm: F64, counts_per_turn: F64, travel: F64) -> Int {
  require 0.001 <= distance <= 1e5 and 1e-5 <= counts_per_mm <= 2e10
  require 1.0 <= counts_per_turn <= 1e8 and 0.01 <= travel <= 1e4
  claim 0 <= result <= 4_000_000_000_000_000 and is_nearest(result, distance, counts_per_mm)
  claim never panics

  counts = distance * counts_per_mm
  below = counts.floor().to_int_clamped()
  prove 0 <= below <= 3_000_000_000_000_000
  if (counts - F64(below) - 0.5).abs() <= counts * 6e-16
      and reaches_half(below, distance, counts_per_turn, travel) is some(reaches) {
    prove F64(below + 1) == F64(below) + 1.0
    return if reaches { below + 1 } else { below }
  }

  counts.round().to_int_clamped()
}

// Whether the distance is at least half a count past this one, exactly. A float's digits are the
// ones that were typed, if those were no more than 15. Only an infinity or a NaN has none.
fn reaches_half(count: Int, distance: F64, counts_per_turn: F64, travel: F64) -> Bool? {
  require 0 <= count <= 4_000_000_000_000_000 and 1.0 <= counts_per_turn <= 1e8
  claim never panics

  (distance_digits, distance_power) = try distance.decimal_digits()
  (travel_digits, travel_power) = try travel.decimal_digits()
  var reached = i128(distance_digits) * 2 * counts_per_turn.to_int_clamped()
  var needed = i128(travel_digits) * (2 * count + 1)

  // The side with more places drops them, and is rounded the way that can't change the answer.
  for _ in distance_power..travel_power { reached = reached.div_round(10, :floor) else never }
  for _ in travel_power..distance_power { needed = needed.div_round(10, :ceiling) else never }
  reached >= needed
}

spec fn is_nearest(count: Int, distance: F64, counts_per_mm: F64) -> Bool {
  is_near(F64(count), distance * counts_per_mm, 0.5 + F64(count) * 1e-15 + 1e-15)
}

pub fn Form.has_curve(self) -> Bool {
  not (@text(:full_rpm).is_blank()
    and @text(:highest_rpm).is_blank()
    and @text(:last_torque).is_blank())
}

fn Form.torque_curve(self) -> TorqueCurve? {
  (full_rpm, highest_rpm) = (try @number(:full_rpm), try @number(:highest_rpm))
  (last_torque, peak_torque) = (try @number(:last_torque), try @number(:peak_torque))
  if not is_below(full_rpm, highest_rpm) or last_torque > peak_torque { return none }
  TorqueCurve { peak_torque, full_rpm, highest_rpm, last_torque }
}

// Says what to change in a field that can't be used.
pub fn Form.problem(self, field: Field) -> Text? {
  if field.is_of_curve() and not @has_curve() { return none }
  if @number(field) is none {
    if @has_thousands_point(field) { return "Leave out separators, as in 4000." }
    if @text(field).has(',') and read_number(@text(field).trim()) is none {
      return "Leave out commas, and use a point for decimals."
    }

    kind = if field == :counts_per_turn { "whole number" } else { "number" }
    most = if field == :last_torque { "the peak rating" } else { figures.plain(field.high) }
    return "Enter a {kind} from {figures.plain(field.low)} to {most}."
  }

  if field == :distance and @nearest_count() == 0 {
    return "That's under half an encoder count. One count is {figures.plain(1.0 / (try @counts_per_mm()))} mm."
  }

  if field == :full_rpm and not is_below(try @number(field), try @number(:highest_rpm)) {
    return "Enter a speed below the highest speed."
  }

  if field == :last_torque and (try @number(field)) > (try @number(:peak_torque)) {
    return "Enter a torque that isn't above the peak rating."
  }

  none
}

// Each number in the setup is the one in its own field.
spec fn Form.spells(self, setup: Setup) -> Bool {
  (limits, axis) = (setup.limits, setup.axis)
  @number(:distance) == setup.distance
    and @number(:speed) == limits.speed
    and @number(:acceleration) == limits.acceleration
    and @number(:jerk) == limits.jerk
    and @number(:mass) == axis.mass
    and @number(:friction) == axis.friction
    and @number(:drag) == axis.drag
    and @number(:travel_per_turn) == axis.travel_per_turn
    and @number(:rotor_inertia) == axis.rotor_inertia
    and @number(:peak_torque) == setup.peak_torque
    and @number(:continuous_torque) == setup.continuous_torque
    and @number(:time_constant) == setup.time_constant
    and @number(:counts_per_turn) is some(counts)
    and counts / axis.travel_per_turn == setup.counts_per_mm
    and @number(:rest) is some(rest)
    and rest / 1000.0 == setup.rest
    and @number(:period) is some(period)
    and period / 1000.0 == setup.period
    and if setup.torque_curve is some(curve) {
      @number(:full_rpm) == curve.full_rpm
        and @number(:highest_rpm) == curve.highest_rpm
        and @number(:last_torque) == curve.last_torque
    } else {
      every field in Field.all { not field.is_of_curve() or @text(field).is_blank() }
    }
}

// There's a setup just when no field has a problem.
pub fn Form.setup(self) -> Setup? {
  claim (result is none) == any field in Field.all { @problem(field) is not none }
  claim if result is some(setup) { @spells(setup) }
  claim if result is some(setup) {
    is_nearest(setup.target, setup.distance, setup.counts_per_mm)
  }

  Setup {
    distance: try @number(:distance),
    target: try Target.of(try @nearest_count()),
    counts_per_mm: try @counts_per_mm(),
    limits: Limits {
      speed: try @number(:speed),
      acceleration: try @number(:acceleration),
      jerk: try @number(:jerk),
    },
    axis: Axis {
      mass: try @number(:mass),
      friction: try @number(:friction),
      drag: try @number(:drag),
      travel_per_turn: try @number(:travel_per_turn),
      rotor_inertia: try @number(:rotor_inertia),
    },
    peak_torque: try @number(:peak_torque),
    torque_curve: if @has_curve() { some(try @torque_curve()) } else { none },
    continuous_torque: try @number(:continuous_torque),
    time_constant: try @number(:time_constant),
    rest: (try @number(:rest)) / 1000.0,
    period: (try @number(:period)) / 1000.0,
  }
}
