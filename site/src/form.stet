// What the engineer has typed, and the setup that it comes to once every field can be used.
import ./encoder { Encoder, is_nearest }
import ./field { Field }
import ./profile { Limits }
import ./reading { Reading }
import ./setup { Setup }
import ./torque { Axis }
import ./torque_curve { TorqueCurve, is_below }

pub type Form { texts: Map<Field, Text> }

pub fn Form.new(text_for: fn(Field) -> Text) -> Form {
  Form { texts: Map.of(Field.all, field => (field, text_for(field))) }
}

pub fn Form.text(self, field: Field) -> Text { @texts.get(field) else "" }

pub fn Form.set(edit self, field: Field, text: Str) {
  claim @text(field) == text
  claim every other: Field { other == field or @text(other) == (old self).text(other) }

  @texts[field] = text
}

// The field's own number, even if it doesn't go with another field's.
pub fn Form.number(self, field: Field) -> F64? {
  claim if result is some(number) { field.low <= number <= field.high }

  reading.read(field, @text(field)).number()
}

fn Form.encoder(self) -> Encoder? {
  Encoder {
    counts_per_turn: try @number(:counts_per_turn),
    travel_per_turn: try @number(:travel_per_turn),
  }
}

pub fn Form.has_curve(self) -> Bool {
  not (@text(:full_rpm).is_blank()
    and @text(:highest_rpm).is_blank()
    and @text(:last_torque).is_blank())
}

// Reads a field, and holds it against the others. The setup and the problems both come from this.
// It isn't refused for another field's mistake, since that field is named for it.
fn Form.judge(self, field: Field) -> Reading {
  alone = reading.read(field, @text(field))
  number = alone.number() else return alone
  match field {
    :distance if @encoder() is some(drive) and drive.count_nearest_to(number) == 0 =>
      :refused(:under_half_a_count(1.0 / drive.counts_per_mm()))
    :full_rpm if @number(:highest_rpm) is some(highest) and not is_below(number, highest) =>
      :refused(:not_below_highest_speed)
    :last_torque if @number(:peak_torque) is some(peak) and number > peak =>
      :refused(:above_peak_rating)
    else => alone
  }
}

fn Form.usable(self, field: Field) -> F64? { @judge(field).number() }

// Says what to change in a field that can't be used.
pub fn Form.problem(self, field: Field) -> Text? {
  if field.is_of_curve() and not @has_curve() { return none }
  if @judge(field) is :refused(refusal) { refusal.message(field) } else { none }
}

// Each number in the setup is the one in its own field.
spec fn Form.spells(self, setup: Setup) -> Bool {
  (limits, axis) = (setup.limits, setup.axis)
  @number(:distance) == setup.distance
    and @number(:speed) == limits.speed
    and @number(:acceleration) == limits.acceleration
    and @number(:jerk) == limits.jerk
    and @number(:mass) == axis.mass
    and @number(:friction) == axis.friction
    and @number(:drag) == axis.drag
    and @number(:travel_per_turn) == axis.travel_per_turn
    and @number(:rotor_inertia) == axis.rotor_inertia
    and @number(:peak_torque) == setup.peak_torque
    and @number(:continuous_torque) == setup.continuous_torque
    and @number(:time_constant) == setup.time_constant
    and @number(:counts_per_turn) is some(counts)
    and counts / axis.travel_per_turn == setup.counts_per_mm
    and @number(:rest) is some(rest)
    and rest / 1000.0 == setup.rest
    and @number(:period) is some(period)
    and period / 1000.0 == setup.period
    and if setup.torque_curve is some(curve) {
      @number(:full_rpm) == curve.full_rpm
        and @number(:highest_rpm) == curve.highest_rpm
        and @number(:last_torque) == curve.last_torque
    } else {
      every field in Field.all { not field.is_of_curve() or @text(field).is_blank() }
    }
}

// There's a setup just when no field has a problem.
pub fn Form.setup(self) -> Setup? {
  claim (result is none) == any field in Field.all { @problem(field) is not none }
  claim if result is some(setup) { @spells(setup) }
  claim if result is some(setup) {
    is_nearest(setup.target, setup.distance, setup.counts_per_mm)
  }

  claim never panics

  (distance, drive) = (try @usable(:distance), try @encoder())
  Setup {
    distance,
    target: drive.count_nearest_to(distance),
    counts_per_mm: drive.counts_per_mm(),
    limits: Limits {
      speed: try @usable(:speed),
      acceleration: try @usable(:acceleration),
      jerk: try @usable(:jerk),
    },
    axis: Axis {
      mass: try @usable(:mass),
      friction: try @usable(:friction),
      drag: try @usable(:drag),
      travel_per_turn: try @usable(:travel_per_turn),
      rotor_inertia: try @usable(:rotor_inertia),
    },
    peak_torque: try @usable(:peak_torque),
    torque_curve: if @has_curve() { some(try @torque_curve()) } else { none },
    continuous_torque: try @usable(:continuous_torque),
    time_constant: try @usable(:time_constant),
    rest: (try @usable(:rest)) / 1000.0,
    period: (try @usable(:period)) / 1000.0,
  }
}

fn Form.torque_curve(self) -> TorqueCurve? {
  TorqueCurve {
    peak_torque: try @usable(:peak_torque),
    full_rpm: try @usable(:full_rpm),
    highest_rpm: try @usable(:highest_rpm),
    last_torque: try @usable(:last_torque),
  }
}
