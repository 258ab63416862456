// What the engineer has typed, and how it's read into numbers.
import ./encoder { Encoder, is_nearest }
import ./field { Field }
import ./figures
import ./positions { Target }
import ./profile { Limits }
import ./setup { Setup }
import ./torque { Axis }
import ./torque_curve { TorqueCurve, is_below }

pub type Form { texts: Map<Field, Text> }

pub fn Form.new(text_for: fn(Field) -> Text) -> Form {
  Form { texts: Map.of(Field.all, field => (field, text_for(field))) }
}

pub fn Form.text(self, field: Field) -> Text { @texts.get(field) else "" }

pub fn Form.set(edit self, field: Field, text: Str) {
  claim @text(field) == text
  claim every other: Field { other == field or @text(other) == (old self).text(other) }

  @texts[field] = text
}

// Some phones' keypads have a comma in place of the point. But 1,500 could be meant either way.
fn read_number(text: Str) -> F64? {
  (whole, some(rest)) = text.cut(',') else return text.to_float()
  if rest.size >= 3 and rest.bytes[..3].all(c => c.is_digit()) and whole != "0" { return none }
  "{whole}.{rest}".to_float()
}

// A count is whole, so the point in 4.000 may well mark thousands. In any other field it's decimal.
fn Form.has_thousands_point(self, field: Field) -> Bool {
  if field != :counts_per_turn { return false }
  text = @text(field).trim()
  (whole, some(rest)) = (text.strip_prefix("+") else text).cut('.') else return false
  1 <= whole.size <= 3 and rest.size == 3 and (whole + rest).bytes.all(c => c.is_digit())
}

pub fn Form.number(self, field: Field) -> F64? {
  claim if result is some(number) { field.low <= number <= field.high }

  if @has_thousands_point(field) { return none }
  number = try read_number(@text(field).trim())
  if field == :counts_per_turn and number != number.floor() { return none }
  if field.low <= number <= field.high { number } else { none }
}

fn Form.encoder(self) -> Encoder? {
  Encoder {
    counts_per_turn: try @number(:counts_per_turn),
    travel_per_turn: try @number(:travel_per_turn),
  }
}

pub fn Form.has_curve(self) -> Bool {
  not (@text(:full_rpm).is_blank()
    and @text(:highest_rpm).is_blank()
    and @text(:last_torque).is_blank())
}

fn Form.torque_curve(self) -> TorqueCurve? {
  (full_rpm, highest_rpm) = (try @number(:full_rpm), try @number(:highest_rpm))
  (last_torque, peak_torque) = (try @number(:last_torque), try @number(:peak_torque))
  if not is_below(full_rpm, highest_rpm) or last_torque > peak_torque { return none }
  TorqueCurve { peak_torque, full_rpm, highest_rpm, last_torque }
}

// Says what to change in a field that can't be used.
pub fn Form.problem(self, field: Field) -> Text? {
  if field.is_of_curve() and not @has_curve() { return none }
  if @number(field) is none {
    if @has_thousands_point(field) { return "Leave out separators, as in 4000." }
    if @text(field).has(',') and read_number(@text(field).trim()) is none {
      return "Leave out commas, and use a point for decimals."
    }

    kind = if field == :counts_per_turn { "whole number" } else { "number" }
    most = if field == :last_torque { "the peak rating" } else { figures.plain(field.high) }
    return "Enter a {kind} from {figures.plain(field.low)} to {most}."
  }

  if field == :distance and (try @encoder()).count_nearest_to(try @number(field)) == 0 {
    return "That's under half an encoder count. One count is {figures.plain(1.0 / (try @encoder()).counts_per_mm())} mm."
  }

  if field == :full_rpm and not is_below(try @number(field), try @number(:highest_rpm)) {
    return "Enter a speed below the highest speed."
  }

  if field == :last_torque and (try @number(field)) > (try @number(:peak_torque)) {
    return "Enter a torque that isn't above the peak rating."
  }

  none
}

// Each number in the setup is the one in its own field.
spec fn Form.spells(self, setup: Setup) -> Bool {
  (limits, axis) = (setup.limits, setup.axis)
  @number(:distance) == setup.distance
    and @number(:speed) == limits.speed
    and @number(:acceleration) == limits.acceleration
    and @number(:jerk) == limits.jerk
    and @number(:mass) == axis.mass
    and @number(:friction) == axis.friction
    and @number(:drag) == axis.drag
    and @number(:travel_per_turn) == axis.travel_per_turn
    and @number(:rotor_inertia) == axis.rotor_inertia
    and @number(:peak_torque) == setup.peak_torque
    and @number(:continuous_torque) == setup.continuous_torque
    and @number(:time_constant) == setup.time_constant
    and @number(:counts_per_turn) is some(counts)
    and counts / axis.travel_per_turn == setup.counts_per_mm
    and @number(:rest) is some(rest)
    and rest / 1000.0 == setup.rest
    and @number(:period) is some(period)
    and period / 1000.0 == setup.period
    and if setup.torque_curve is some(curve) {
      @number(:full_rpm) == curve.full_rpm
        and @number(:highest_rpm) == curve.highest_rpm
        and @number(:last_torque) == curve.last_torque
    } else {
      every field in Field.all { not field.is_of_curve() or @text(field).is_blank() }
    }
}

// There's a setup just when no field has a problem.
pub fn Form.setup(self) -> Setup? {
  claim (result is none) == any field in Field.all { @problem(field) is not none }
  claim if result is some(setup) { @spells(setup) }
  claim if result is some(setup) {
    is_nearest(setup.target, setup.distance, setup.counts_per_mm)
  }

  (distance, drive) = (try @number(:distance), try @encoder())
  Setup {
    distance,
    target: try Target.of(drive.count_nearest_to(distance)),
    counts_per_mm: drive.counts_per_mm(),
    limits: Limits {
      speed: try @number(:speed),
      acceleration: try @number(:acceleration),
      jerk: try @number(:jerk),
    },
    axis: Axis {
      mass: try @number(:mass),
      friction: try @number(:friction),
      drag: try @number(:drag),
      travel_per_turn: try @number(:travel_per_turn),
      rotor_inertia: try @number(:rotor_inertia),
    },
    peak_torque: try @number(:peak_torque),
    torque_curve: if @has_curve() { some(try @torque_curve()) } else { none },
    continuous_torque: try @number(:continuous_torque),
    time_constant: try @number(:time_constant),
    rest: (try @number(:rest)) / 1000.0,
    period: (try @number(:period)) / 1000.0,
  }
}
