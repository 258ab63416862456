// The numbers that the calculation starts from.
import ./motion { Motion }
import ./positions { Target }
import ./profile { Limits }
import ./torque { Axis }
import ./torque_curve { TorqueCurve }

// A torque that the motor is rated for, in newton meters.
pub type Rating = F64 where 0.0 < it <= 1e21

// Times are in seconds here. The distance is as it was asked for, and the target is the nearest
// count.
pub data Setup {
  distance: F64,
  target: Target,
  counts_per_mm: F64,
  limits: Limits,
  axis: Axis,
  peak_torque: Rating,
  torque_curve: TorqueCurve?,
  continuous_torque: Rating,
  time_constant: F64,
  rest: F64,
  period: F64,
}
  where 1e-5 <= counts_per_mm <= 2e10
    and 1e-7 <= period <= 1e5
    and starts_at(torque_curve, peak_torque)

pub fn starts_at(curve: TorqueCurve?, peak_torque: F64) -> Bool {
  if curve is some(given) { given.peak_torque == peak_torque } else { true }
}

// The move is planned for this distance, so the table never has to be stretched to reach its
// target.
pub fn Setup.travel(self) -> F64 { F64(@target) / @counts_per_mm }

pub fn Setup.is_rounded(self) -> Bool { (@travel() - @distance).abs() > @distance * 1e-8 }

pub fn Setup.plan_move(self) -> Motion { @plan_move_within(@limits) }

// The quickest move over the same distance, with other limits.
pub fn Setup.plan_move_within(self, limits: Limits) -> Motion {
  Motion(profile.quickest(@travel(), limits))
}
