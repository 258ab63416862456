import ./profile { Limits, Profile }
import ./torque { Axis }

pub fn is_close(found: F64, expected: F64, within: F64 = 1e-9) -> Bool {
  (found - expected).abs() <= within * expected.abs()
}

// These give round numbers: ramps of 50 ms, a hold from 25 mm on, and a cruise from 75 mm on.
pub const round_limits = Limits { speed: 500.0, acceleration: 5000.0, jerk: 100_000.0 }

// Spreads a byte evenly over some powers of ten, so that generated moves come in every shape.
pub fn spread(step: u8, low: F64, high: F64) -> F64 { low * (high / low).pow(F64(step) / 255.0) }

pub data AnyMove { distance: u8, speed: u8, acceleration: u8, jerk: u8 }

pub fn AnyMove.length(self) -> F64 { spread(@distance, 0.1, 3000.0) }

pub fn AnyMove.limits(self) -> Limits {
  Limits {
    speed: spread(@speed, 10.0, 5000.0),
    acceleration: spread(@acceleration, 100.0, 1e5),
    jerk: spread(@jerk, 1e3, 1e7),
  }
}

pub fn AnyMove.profile(self) -> Profile { profile.quickest(@length(), @limits()) }

// Its lever arm is 10 mm, and its rotor adds 2 kg to the carriage's 8.
pub const round_axis = Axis {
  mass: 8.0,
  friction: 10.0,
  drag: 0.0,
  travel_per_turn: 62.83185307179586,
  rotor_inertia: 2.0,
}

pub data AnyAxis { mass: u8, friction: u8, drag: u8 }

pub fn AnyAxis.axis(self) -> Axis {
  Axis {
    ..round_axis,
    mass: spread(@mass, 0.1, 100.0),
    friction: F64(@friction),
    drag: F64(@drag) * 10.0,
  }
}
