import random
import ./examples { belt_with }
import ./field { Field }
import ./form { Form }
import ./profile { Limits, Profile }
import ./setup { Setup }
import ./torque { Axis }
import ./torque_curve { TorqueCurve }

pub fn is_close(found: F64, expected: F64, within: F64 = 1e-9) -> Bool {
  (found - expected).abs() <= within * expected.abs()
}

// These give round numbers: ramps of 50 ms, a hold from 25 mm on, and a cruise from 75 mm on.
pub const round_limits = Limits { speed: 500.0, acceleration: 5000.0, jerk: 100_000.0 }

// Spreads a byte evenly over some powers of ten, so that generated moves come in every shape.
pub fn spread(step: u8, low: F64, high: F64) -> F64 { low * (high / low).pow(F64(step) / 255.0) }

pub data AnyMove { distance: u8, speed: u8, acceleration: u8, jerk: u8 }

pub fn AnyMove.length(self) -> F64 { spread(@distance, 0.1, 3000.0) }

pub fn AnyMove.limits(self) -> Limits {
  Limits {
    speed: spread(@speed, 10.0, 5000.0),
    acceleration: spread(@acceleration, 100.0, 1e5),
    jerk: spread(@jerk, 1e3, 1e7),
  }
}

pub fn AnyMove.profile(self) -> Profile { profile.quickest(@length(), @limits()) }

// Its lever arm is 10 mm, and its rotor adds 2 kg to the carriage's 8.
pub const round_axis = Axis {
  mass: 8.0,
  friction: 10.0,
  drag: 0.0,
  travel_per_turn: 62.83185307179586,
  rotor_inertia: 2.0,
}

pub data AnyAxis { mass: u8, friction: u8, drag: u8 }

pub fn AnyAxis.axis(self) -> Axis {
  Axis {
    ..round_axis,
    mass: spread(@mass, 0.1, 100.0),
    friction: F64(@friction),
    drag: F64(@drag) * 10.0,
  }
}

// A usable form, from anywhere in the fields' ranges. A fifth of its numbers are at an end of
// theirs, and half of the forms have a torque curve.
pub fn any_form(seed: u32) -> Form {
  var rng = random.new(seed), typed = belt_with([])
  loop {
    for field in Field.all.filter(field => not field.is_of_curve()) {
      number = any_number(edit rng, field.low, field.high)
      typed.set(field, "{if field == :counts_per_turn { number.round() } else { number }}")
    }

    setup = typed.setup() else continue
    if rng.below(2) == 0 {
      highest = any_number(edit rng, 1.0, 1e6)
      typed.set(:highest_rpm, "{highest}")
      typed.set(:full_rpm, "{any_number(edit rng, 0.0, highest * (1.0 - 1e-15))}")
      typed.set(:last_torque, "{any_number(edit rng, 0.0001, setup.peak_torque)}")
    }

    return typed
  }
}

fn any_number(edit rng: random.Rng, low: F64, high: F64) -> F64 {
  least = min(max(low, 0.001), high)
  match rng.below(10) {
    0 => low
    1 => high
    else => least * (high / least).pow(rng.float())
  }
}

// The belt example's changes for a torque curve, in the order of its three fields.
pub fn curve_of(full: Str, highest: Str, last: Str) -> List<(Field, Str)> {
  [(:full_rpm, full), (:highest_rpm, highest), (:last_torque, last)]
}

pub fn any_setup(seed: u32) -> Setup { any_form(seed).setup() else panic("the form has a problem") }

// A slow model of the curve, from the textbook's four cases. It shares no code with the planner,
// and mirrors the first half of the move where that integrates all the way.
pub data PlainMove { distance: F64, jerk: F64, ramp: F64, push: F64, braking: F64, duration: F64 }

pub fn PlainMove.new(setup: Setup) -> PlainMove {
  (speed, acceleration, jerk) = (setup.limits.speed, setup.limits.acceleration, setup.limits.jerk)
  distance = F64(setup.target) / setup.counts_per_mm
  var ramp = min(acceleration / jerk, (speed / jerk).sqrt())
  var push = speed / (jerk * ramp) + ramp
  if speed * push <= distance {
    braking = distance / speed
    return PlainMove { distance, jerk, ramp, push, braking, duration: push + braking }
  }

  ramp = min(acceleration / jerk, (distance / jerk / 2.0).cbrt())
  push = ramp / 2.0 + (ramp * ramp / 4.0 + distance / (jerk * ramp)).sqrt()
  PlainMove { distance, jerk, ramp, push, braking: push, duration: 2.0 * push }
}

pub fn PlainMove.position(self, time: F64) -> F64 {
  if time >= @duration { return @distance }
  if time > @duration / 2.0 { return @distance - @position(@duration - time) }
  cruising = @jerk * @ramp * (@push - @ramp) * (time - @push / 2.0)
  if time <= @ramp { return @jerk * time.powi(3) / 6.0 }
  if time >= @push { return cruising }
  if time >= @push - @ramp { return cruising + @jerk * (@push - time).powi(3) / 6.0 }
  @jerk * @ramp * (time * (time - @ramp) / 2.0 + @ramp * @ramp / 6.0)
}

// These count from the start of braking, since the end of a long move is rounded too coarsely.
pub fn PlainMove.speed(self, time: F64) -> F64 {
  if time >= @duration { return 0.0 }
  top = @jerk * @ramp * (@push - @ramp)
  if time > @braking { return top - @speed(time - @braking) }
  if time <= @ramp { return @jerk * time * time / 2.0 }
  if time >= @push { return top }
  if time >= @push - @ramp { return top - @jerk * (@push - time).powi(2) / 2.0 }
  @jerk * @ramp * (time - @ramp / 2.0)
}

pub fn PlainMove.acceleration(self, time: F64) -> F64 {
  if time >= @duration { return 0.0 }
  if time > @braking { return -@acceleration(time - @braking) }
  if time >= @push { return 0.0 }
  @jerk * min(@ramp, min(time, @push - time))
}

pub data AnyCurve { peak: u8, full: u8, highest: u8, last: u8 }

// Most forms' motors are far too weak or too strong to tell much, so this one is close to the move.
pub fn AnyCurve.fitted_to(self, setup: Setup) -> Setup {
  move = setup.plan_move()
  peak_torque = (setup.axis.peak(move).torque * spread(@peak, 0.7, 5.0)).clamp(0.0001, 1e5)
  top_rpm = setup.axis.rpm(move.profile.top_speed())
  highest_rpm = (top_rpm * spread(@highest, 0.9, 2.0)).clamp(1.0, 1e6)
  full_rpm = highest_rpm * F64(@full) / 256.0
  last_torque = max(peak_torque / spread(@last, 1.0, 500.0), 0.0001)
  Setup {
    ..setup,
    peak_torque,
    torque_curve: TorqueCurve { peak_torque, full_rpm, highest_rpm, last_torque },
  }
}

// A slow model of what the motor has at a speed that it reaches: its peak rating up to the first
// speed, and then a straight line down to the last torque.
pub fn plain_torque(curve: TorqueCurve, rpm: F64) -> F64 {
  if rpm <= curve.full_rpm { return curve.peak_torque }
  along = min((rpm - curve.full_rpm) / (curve.highest_rpm - curve.full_rpm), 1.0)
  curve.peak_torque * (1.0 - along) + curve.last_torque * along
}

// The entries of a C header's array.
pub fn array_in(header: Str) -> List<Int> {
  body = header.cut('{').1?.cut('}').0 else ""
  body.words().map(word => word.strip_suffix(",")?.to_int() else panic("that isn't a count"))
}

pub fn number_in(text: Text?) -> F64 { text?.to_float() else panic("that isn't a number") }
