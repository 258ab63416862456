// The limits that the page offers to lower, and the values that it may offer for them.
import ./field { Field }
import ./profile { Limits }
import ./setup { Setup }

pub table Limit | field: Field  | lowest_power: Int {
  speed         | :speed        | -3
  acceleration  | :acceleration | -2
}

pub fn Limit.value_in(self, limits: Limits) -> F64 {
  match self {
    :speed => limits.speed
    :acceleration => limits.acceleration
  }
}

pub fn Limit.set_in(self, limits: Limits, value: F64) -> Limits {
  match self {
    :speed => Limits { ..limits, speed: value }
    :acceleration => Limits { ..limits, acceleration: value }
  }
}

pub fn Limit.changed(self, setup: Setup, value: F64) -> Setup {
  Setup { ..setup, limits: @set_in(setup.limits, value) }
}

// The choices are the numbers with three significant digits, from the lowest that the field takes.
// The last of them is at least its highest.
pub const last_choice = 9 * 900

pub fn Limit.choice(self, index: Int) -> F64 {
  F64.from_decimal(100 + index % 900, index / 900 + @lowest_power - 2)
}
