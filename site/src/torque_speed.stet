// The geometry of the plot of torque against rpm.
import ./plot { Point, Scale }
import ./report { Report, WorstMoment }
import ./torque_curve { TorqueCurve }

// Pushing is above zero, and braking below.
pub data TorqueSpeed { end_rpm: F64, scale: Scale }

pub fn TorqueSpeed.new(answers: Report, curve: TorqueCurve) -> TorqueSpeed {
  top = max(curve.peak_torque, answers.peak.torque) * 1.1
  TorqueSpeed {
    end_rpm: max(curve.highest_rpm, answers.top_rpm()) * 1.05,
    scale: Scale { bottom: -top, top },
  }
}

pub fn TorqueSpeed.x(self, rpm: F64) -> F64 { rpm / @end_rpm * 100.0 }

pub fn TorqueSpeed.point(self, rpm: F64, torque: F64) -> Point {
  Point { x: @x(rpm), y: @scale.y(torque) }
}

// This goes round all that the motor can do.
pub fn TorqueSpeed.outline(self, curve: TorqueCurve) -> List<Point> {
  pushing = [(0.0, curve.peak_torque)].list() + curve.corners()
  braking = pushing.reversed().map(((rpm, torque)) => (rpm, -torque))
  (pushing + braking).map(((rpm, torque)) => @point(rpm, torque))
}

pub fn TorqueSpeed.path(self, answers: Report) -> List<Point> {
  axis = answers.setup.axis
  plot.states(answers.motion).map(((_, state)) => @point(axis.rpm(state.speed), axis.torque(state)))
}

pub fn TorqueSpeed.mark(self, worst: WorstMoment) -> Point {
  match worst {
    :tightest(moment) => @point(moment.rpm, moment.torque)
    :too_fast(rpm, torque) => @point(rpm, torque)
  }
}
