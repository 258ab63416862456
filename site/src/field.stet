// The form's fields, and the range of numbers that each one takes.

// The ranges reach from a microscope's stage to a gantry, and keep every sum far from overflow.
pub table Field     | label: Str                | unit: Str | low: F64 | high: F64 {
  distance          | "Distance"                | "mm"      | 0.001    | 1e5
  speed             | "Speed limit"             | "mm/s"    | 0.001    | 1e5
  acceleration      | "Acceleration limit"      | "mm/s²"   | 0.01     | 1e7
  jerk              | "Jerk limit"              | "mm/s³"   | 0.01     | 1e9
  mass              | "Moving mass"             | "kg"      | 0.001    | 1e5
  friction          | "Friction"                | "N"       | 0.0      | 1e6
  drag              | "Viscous drag"            | "N·s/m"   | 0.0      | 1e6
  travel_per_turn   | "Travel per turn"         | "mm"      | 0.01     | 1e4
  counts_per_turn   | "Counts per turn"         | ""        | 1.0      | 1e8
  rotor_inertia     | "Rotor inertia"           | "kg·cm²"  | 0.0      | 1e5
  peak_torque       | "Peak rating"             | "N·m"     | 0.0001   | 1e5
  continuous_torque | "Continuous rating"       | "N·m"     | 0.0001   | 1e5
  time_constant     | "Thermal time constant"   | "s"       | 0.1      | 1e5
  full_rpm          | "Full torque up to"       | "rpm"     | 0.0      | 1e6
  highest_rpm       | "Highest speed"           | "rpm"     | 1.0      | 1e6
  last_torque       | "Torque at highest speed" | "N·m"     | 0.0001   | 1e5
  rest              | "Planned rest"            | "ms"      | 0.0      | 1e10
  period            | "Table tick"              | "ms"      | 0.001    | 1e7
}

// These three are left blank together, for a motor with no torque curve.
pub fn Field.is_of_curve(self) -> Bool { self is :full_rpm | :highest_rpm | :last_torque }
