import ./examples { belt_with }
import ./helpers { curve_of }

test "each field goes to its own place in the setup" {
  expect belt_with([]).setup() == Setup {
    distance: 400.0,
    target: 40_000,
    counts_per_mm: 100.0,
    limits: Limits { speed: 1200.0, acceleration: 10_000.0, jerk: 200_000.0 },
    axis: Axis { mass: 9.0, friction: 12.0, drag: 5.0, travel_per_turn: 40.0, rotor_inertia: 0.3 },
    peak_torque: 0.95,
    torque_curve: none,
    continuous_torque: 0.32,
    time_constant: 60.0,
    rest: 0.4,
    period: 0.001,
  }
}

test "there's a setup just when no field has a problem" {
  form = belt_with([(each(Field.all), each("", "0", "0.004", "0.5", "7", "1e4", "1e12", "fast"))])
  expect (form.setup() is none) == Field.all.any(field => form.problem(field) is not none)
}

test "a curve's fields go to their own places, and it starts at the peak rating" {
  expect (try belt_with(curve_of("3000", "5000", "0.5")).setup()).torque_curve
    == TorqueCurve { peak_torque: 0.95, full_rpm: 3000.0, highest_rpm: 5000.0, last_torque: 0.5 }
}

fn unusable_in_curve(full: Str, highest: Str, last: Str) -> List<Field> {
  typed = belt_with(curve_of(full, highest, last))
  Field.all.filter(field => typed.problem(field) is not none)
}

test unusable_in_curve {
  "", " ", ""                   => []
  "0", "1", "0.0001"            => []
  "999999.9", "1000000", "0.95" => []
  "", "5000", ""                => [:full_rpm, :last_torque]
  "3000", "", "0.5"             => [:highest_rpm]
  "", "", "none"                => [:full_rpm, :highest_rpm, :last_torque]
  "5000", "5000", "0.5"         => [:full_rpm]
  "3000", "5000", "1"           => [:last_torque]
  "-1", "0.9", "0.00009"        => [:full_rpm, :highest_rpm, :last_torque]
  "0", "1000001", "0.5"         => [:highest_rpm]
}
