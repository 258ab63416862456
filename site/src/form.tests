import ./examples { belt_with }
import ./helpers { curve_of }

fn problem_with(field: Field, text: Str) -> Text? { belt_with([(field, text)]).problem(field) }

test "each field goes to its own place in the setup" {
  expect belt_with([]).setup() == Setup {
    distance: 400.0,
    target: 40_000,
    counts_per_mm: 100.0,
    limits: Limits { speed: 1200.0, acceleration: 10_000.0, jerk: 200_000.0 },
    axis: Axis { mass: 9.0, friction: 12.0, drag: 5.0, travel_per_turn: 40.0, rotor_inertia: 0.3 },
    peak_torque: 0.95,
    torque_curve: none,
    continuous_torque: 0.32,
    time_constant: 60.0,
    rest: 0.4,
    period: 0.001,
  }
}

test "a comma is read as a point, unless it could be marking thousands" {
  expect read_number("1,5") == 1.5 and read_number("0,125") == 0.125
  expect read_number(each("1,500", "1,000,000", "1,2.5")) is none
}

test "however its thousands are marked, counts per turn is never taken for another number" (
  thousands: u16,
  is_round: Bool,
) {
  leading = Int(thousands) % 10.pow(each(1..=5)) + 1
  counts = leading * 1000 + if is_round { 0 } else { Int(thousands) % 1000 }
  digits = counts.with_commas().replace(",", each("", ",", ".", " ", "'", "_"))
  typed = belt_with([(:counts_per_turn, each("{digits}", " {digits} ", "+{digits}"))])
  expect typed.number(:counts_per_turn) == F64(counts) or typed.setup() is none
  expect digits != "{counts}" or typed.problem(:counts_per_turn) is none
}

test problem_with {
  :jerk, " 2e5 "               => none
  :friction, "0"               => none
  :rest, ".5"                  => none
  :speed, "0"                  => "Enter a number from 0.001 to 100000."
  :speed, ""                   => "Enter a number from 0.001 to 100000."
  :speed, "NaN"                => "Enter a number from 0.001 to 100000."
  :speed, "1e999"              => "Enter a number from 0.001 to 100000."
  :friction, "-1"              => "Enter a number from 0 to 1000000."
  :mass, "1,500"               => "Leave out commas, and use a point for decimals."
  :counts_per_turn, "100.5"    => "Enter a whole number from 1 to 100000000."
  :counts_per_turn, "1.024"    => "Leave out separators, as in 4000."
  :counts_per_turn, "500.000"  => "Leave out separators, as in 4000."
  :counts_per_turn, "4000.000" => none
  :counts_per_turn, "40.00"    => none
  :counts_per_turn, "40.0000"  => none
  :counts_per_turn, "4.0e3"    => none
  :counts_per_turn, "4.096e3"  => none
  :distance, "1.005"           => none
  :distance, "0.004"           => "That's under half an encoder count. One count is 0.01 mm."
}

test "there's a setup just when no field has a problem" {
  form = belt_with([(each(Field.all), each("", "0", "0.004", "0.5", "7", "1e4", "1e12", "fast"))])
  expect (form.setup() is none) == Field.all.any(field => form.problem(field) is not none)
}

test "a curve's fields go to their own places, and it starts at the peak rating" {
  expect (try belt_with(curve_of("3000", "5000", "0.5")).setup()).torque_curve
    == TorqueCurve { peak_torque: 0.95, full_rpm: 3000.0, highest_rpm: 5000.0, last_torque: 0.5 }
}

fn unusable_in_curve(full: Str, highest: Str, last: Str) -> List<Field> {
  typed = belt_with(curve_of(full, highest, last))
  Field.all.filter(field => typed.problem(field) is not none)
}

test unusable_in_curve {
  "", " ", ""                   => []
  "0", "1", "0.0001"            => []
  "999999.9", "1000000", "0.95" => []
  "", "5000", ""                => [:full_rpm, :last_torque]
  "3000", "", "0.5"             => [:highest_rpm]
  "", "", "none"                => [:full_rpm, :highest_rpm, :last_torque]
  "5000", "5000", "0.5"         => [:full_rpm]
  "3000", "5000", "1"           => [:last_torque]
  "-1", "0.9", "0.00009"        => [:full_rpm, :highest_rpm, :last_torque]
  "0", "1000001", "0.5"         => [:highest_rpm]
}
