// Machines to start from. Between them they have each of the four cases, and fail each verdict.
import ./field { Field }
import ./form { Form }

pub table Example | title: Str            | lesson: Str {
  belt            | "Belt axis"           | "All seven phases"
  pick_and_place  | "Pick-and-place head" | "No cruise, and it overheats"
  liquid_handler  | "Liquid handler"      | "So smooth that it has five phases"
  focus_stage     | "Microscope focus"    | "A tiny step that's all ramps"
  gantry          | "Heavy gantry"        | "Too much peak torque"
  ball_screw      | "Fast ball screw"     | "Fails only on its torque curve"
}

pub fn Example.form(self) -> Form {
  match self {
    :belt => belt_with([])
    :pick_and_place => belt_with([
      (:distance, "120"), (:speed, "3000"), (:acceleration, "40000"), (:jerk, "2500000"),
      (:mass, "2.2"), (:friction, "6"), (:drag, "2"), (:travel_per_turn, "48"),
      (:counts_per_turn, "131072"), (:rotor_inertia, "0.12"), (:time_constant, "45"),
      (:rest, "120"), (:period, "0.5"),
    ])
    :liquid_handler => belt_with([
      (:distance, "250"), (:speed, "200"), (:acceleration, "2000"), (:jerk, "4000"),
      (:mass, "3"), (:friction, "4"), (:drag, "8"), (:travel_per_turn, "32"),
      (:counts_per_turn, "2048"), (:rotor_inertia, "0.06"), (:peak_torque, "0.12"),
      (:continuous_torque, "0.045"), (:time_constant, "20"), (:rest, "0"), (:period, "5"),
    ])
    :focus_stage => belt_with([
      (:distance, "0.1"), (:speed, "20"), (:acceleration, "800"), (:jerk, "50000"),
      (:mass, "0.6"), (:friction, "15"), (:drag, "0"), (:travel_per_turn, "1"),
      (:counts_per_turn, "20000"), (:rotor_inertia, "0.04"), (:peak_torque, "0.03"),
      (:continuous_torque, "0.01"), (:time_constant, "8"), (:rest, "50"), (:period, "0.25"),
    ])
    :gantry => belt_with([
      (:distance, "1800"), (:speed, "1000"), (:acceleration, "6000"), (:jerk, "60000"),
      (:mass, "220"), (:friction, "150"), (:drag, "60"), (:travel_per_turn, "20"),
      (:counts_per_turn, "10000"), (:rotor_inertia, "11"), (:peak_torque, "6.4"),
      (:continuous_torque, "2.4"), (:time_constant, "240"), (:rest, "1000"), (:period, "2"),
    ])
    :ball_screw => belt_with([
      (:distance, "500"), (:speed, "900"), (:acceleration, "8000"), (:jerk, "250000"),
      (:mass, "25"), (:friction, "40"), (:drag, "20"), (:travel_per_turn, "10"),
      (:counts_per_turn, "10000"), (:rotor_inertia, "1.1"), (:peak_torque, "1.3"),
      (:continuous_torque, "0.64"), (:time_constant, "90"), (:full_rpm, "3000"),
      (:highest_rpm, "6000"), (:last_torque, "0.4"), (:rest, "250"),
    ])
  }
}

// The belt example, with some of its fields changed.
pub fn belt_with(changes: [(Field, Str)]) -> Form {
  var typed = Form(field => belt_text(field))
  for (field, text) in changes { typed.set(field, text) }
  typed
}

// The page opens on a belt axis with a 100 W servo, whose move has all seven phases.
table belt_text(field: Field) -> Str {
  :distance          => "400"
  :speed             => "1200"
  :acceleration      => "10000"
  :jerk              => "200000"
  :mass              => "9"
  :friction          => "12"
  :drag              => "5"
  :travel_per_turn   => "40"
  :counts_per_turn   => "4000"
  :rotor_inertia     => "0.3"
  :peak_torque       => "0.95"
  :continuous_torque => "0.32"
  :time_constant     => "60"
  :full_rpm          => ""
  :highest_rpm       => ""
  :last_torque       => ""
  :rest              => "400"
  :period            => "1"
}
