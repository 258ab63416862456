import ./helpers {
  AnyAxis, AnyCurve, AnyMove, is_close, plain_torque, round_axis, round_limits, spread,
}
import ./profile

const falling = TorqueCurve {
  peak_torque: 1.0,
  full_rpm: 1000.0,
  highest_rpm: 3000.0,
  last_torque: 0.2,
}

test "the torque is flat up to the first speed, and then falls in a straight line" {
  for (rpm, torque) in [(0.0, 1.0), (1000.0, 1.0), (1500.0, 0.8), (3000.0, 0.2)] {
    expect is_close(falling.torque_at(rpm), torque)
  }
}

expect falling.reaches(3000.0) and not falling.reaches(3000.000001)

test "a move that stays under the first speed is tightest at its peak" {
  motion = Motion(profile.quickest(300.0, round_limits))
  peak = round_axis.peak(motion)
  tightest = falling.tightest(round_axis, motion, peak)
  expect tightest.time == peak.time and tightest.available == 1.0 and is_close(tightest.torque, 0.6)
}

// The share of the motor's torque that's needed, in every phase and in both directions.
fn sampled_share(curve: TorqueCurve, axis: Axis, motion: Motion) -> F64 {
  var largest = 0.0
  for segment in motion.segments {
    for i in 0..=1000 {
      state = segment.entry.after(segment.duration * F64(i) / 1000.0)
      available = plain_torque(curve, state.speed / axis.travel_per_turn * 60.0)
      largest = max(largest, axis.torque(state).abs() / available)
    }
  }

  largest
}

test "the tightest moment is a real one, and no sample is tighter" (
  move: AnyMove,
  load: AnyAxis,
  drawn: AnyCurve,
) {
  (motion, axis) = (Motion(move.profile()), load.axis())
  peak = axis.peak(motion)
  peak_torque = max(peak.torque * spread(drawn.peak, 0.5, 5.0), 0.1)
  highest_rpm = max(axis.rpm(motion.profile.top_speed()) * spread(drawn.highest, 1.0, 1.5), 1.0)
  curve = TorqueCurve {
    peak_torque,
    full_rpm: highest_rpm * F64(drawn.full) / 256.0,
    highest_rpm,
    last_torque: peak_torque / spread(drawn.last, 1.0, 500.0),
  }

  tightest = curve.tightest(axis, motion, peak)
  expect sampled_share(curve, axis, motion) <= tightest.share() * (1.0 + 1e-9)

  state = motion.state_at(tightest.time)
  expect is_close(tightest.rpm, state.speed / axis.travel_per_turn * 60.0)
  expect is_close(tightest.torque, axis.torque(state), within: 1e-7)
  expect is_close(tightest.available, plain_torque(curve, tightest.rpm))
}
