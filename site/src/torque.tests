import ./helpers { AnyAxis, AnyMove, any_setup, is_close, round_axis, round_limits }
import ./profile

fn long_move() -> Motion { Motion(profile.quickest(300.0, round_limits)) }

expect is_close(round_axis.effective_mass(), 10.0)
expect is_close(Axis { ..round_axis, travel_per_turn: 20.0 }.rpm(500.0), 1500.0)

test "friction adds to the push, helps the braking, and asks nothing at rest" {
  expect is_close(round_axis.torque_at(long_move(), 0.07), 0.6)
  expect is_close(round_axis.torque_at(long_move(), 0.3), 0.1)
  expect is_close(round_axis.torque_at(long_move(), 0.67), -0.4)
  expect round_axis.torque_at(long_move(), 0.8) == 0.0
  expect is_close(round_axis.peak(long_move()).torque, 0.6)
}

test "with heavy drag, the peak comes while the acceleration eases off" {
  // That's 25 ms before the cruise, at 2.5 m/s² and 0.46875 m/s.
  peak = Axis { ..round_axis, drag: 400.0 }.peak(long_move())
  expect is_close(peak.time, 0.125) and is_close(peak.torque, (25.0 + 10.0 + 187.5) / 100.0)
}

test "the effort is the one worked out by hand" {
  // Inertia takes 0.5 N·m for two holds and a third of four ramps, and friction 0.1 N·m throughout.
  expect is_close(round_axis.effort(long_move()), 0.25 * (0.1 + 0.2 / 3.0) + 0.01 * 0.75)
}

test "the peak and the effort agree with dense samples" (move: AnyMove, load: AnyAxis) {
  (motion, axis) = (Motion(move.profile()), load.axis())
  var largest = 0.0, effort = 0.0
  for segment in motion.segments {
    step = segment.duration / 500.0
    for i in 0..500 {
      torque = axis.torque(segment.entry.after((F64(i) + 0.5) * step))
      largest = max(largest, torque.abs())
      effort += torque * torque * step
    }
  }

  peak = axis.peak(motion).torque
  expect largest <= peak * (1.0 + 1e-12) and is_close(largest, peak, within: 2e-3)
  expect is_close(axis.effort(motion), effort, within: 1e-5)
}

// The peak's claims take `Axis.torque` on trust. This works it out at the shaft instead, where that
// turns the rotor into a mass on the rail.
test "any form's torque turns the rotor, and pushes the carriage against its friction" (seed: u32) {
  setup = any_setup(seed)
  (motion, axis) = (setup.plan_move(), setup.axis)
  radians_per_mm = 2.0 * 3.141592653589793 / axis.travel_per_turn
  peak = axis.peak(motion)
  for state in motion.segments.map(segment => segment.exit()) + [peak.state] {
    rotor = axis.rotor_inertia / 10_000.0 * state.acceleration * radians_per_mm
    force = (axis.mass * state.acceleration + axis.drag * state.speed) / 1000.0 + axis.friction
    expect axis.torque(state).is_near(rotor + force / radians_per_mm / 1000.0, peak.torque * 1e-12)
  }

  expect motion.state_at(peak.time).position.is_near(peak.state.position, motion.distance * 1e-12)
}
