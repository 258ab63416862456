import ./helpers { AnyMove, PlainMove, any_setup, is_close, round_limits }
import ./profile { Limits }

fn phase_numbers(distance: F64, limits: Limits) -> List<Int> {
  Motion(profile.quickest(distance, limits)).segments.map(segment => segment.phase.number())
}

expect phase_numbers(300.0, round_limits) == [1, 2, 3, 4, 5, 6, 7]
expect phase_numbers(52.0, round_limits) == [1, 2, 3, 5, 6, 7]
expect phase_numbers(300.0, Limits { ..round_limits, speed: 160.0 }) == [1, 3, 4, 5, 7]
expect phase_numbers(12.8, round_limits) == [1, 3, 5, 7]

test "the state in the middle of a phase is the one worked out by hand" {
  motion = Motion(profile.quickest(300.0, round_limits))
  ramping = motion.state_at(0.03)
  expect is_close(ramping.position, 0.45) and is_close(ramping.speed, 45.0)
  expect is_close(ramping.acceleration, 3000.0) and ramping.jerk == 100_000.0

  cruising = motion.state_at(0.2)
  expect is_close(cruising.position, 62.5) and is_close(cruising.speed, 500.0)
  expect cruising.acceleration == 0.0 and cruising.jerk == 0.0

  settling = motion.state_at(0.72)
  expect is_close(settling.position, 299.55) and is_close(settling.acceleration, -3000.0)
}

test "the carriage is at rest before and after the move" {
  motion = Motion(profile.quickest(300.0, round_limits))
  expect motion.state_at(-1.0) == State {}
  expect motion.state_at(motion.duration) == State { position: motion.distance }
}

test "no moment of a move breaks a limit or goes backward" (move: AnyMove) {
  limits = move.limits()
  for segment in Motion(move.profile()).segments {
    for step in 0..=20 {
      state = segment.entry.after(segment.duration * F64(step) / 20.0)
      expect -1e-12 <= state.speed / limits.speed <= 1.0 + 1e-12
      expect state.acceleration.abs() <= limits.acceleration * (1.0 + 1e-12)
      expect state.jerk.abs() <= limits.jerk
    }
  }
}

test "the last phase comes to rest on the target" (move: AnyMove) {
  motion = Motion(move.profile())
  last = try motion.segments.last()
  arrival = last.entry.after(last.duration)
  expect is_close(arrival.position, move.length()) and is_close(last.end(), motion.duration)
  expect arrival.speed.abs() <= move.limits().speed * 1e-12 and arrival.acceleration == 0.0
}

test "any form's curve is the textbook's, at the ends of each phase and between them" (seed: u32) {
  setup = any_setup(seed)
  (motion, plain) = (setup.plan_move(), PlainMove(setup))
  expect is_close(motion.duration, plain.duration, within: 1e-14)
  for segment in motion.segments {
    for share in [0.0, 0.3, 0.8, 1.0] {
      time = segment.start + share * segment.duration
      expect motion.state_at(time).position.is_near(plain.position(time), plain.distance * 1e-14)
    }
  }
}
