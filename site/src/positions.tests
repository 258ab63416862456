import ./helpers { AnyMove, PlainMove, any_setup, round_limits }
import ./profile

fn move_of(distance: F64) -> Motion { Motion(profile.quickest(distance, round_limits)) }

expect Positions(10, [3, 2, 12, 9]).counts == [0, 3, 3, 10, 10, 10]
expect Positions(1, []).counts == [0, 1]

test "a short move's rows are the ones worked out by hand" {
  positions = try sample(move_of(12.8), 1280, 0.02)
  expect positions.counts == [0, 13, 107, 333, 640, 947, 1173, 1267, 1280]
  expect positions.step_to(0) == 0 and positions.step_to(3) == 226
}

test "a move that ends between ticks arrives at the next one" {
  expect ticks_needed(move_of(300.0), 0.001) == 750
  expect ticks_needed(move_of(300.0), 0.004) == 188
  expect (try sample(move_of(300.0), 7, 5.0)).counts == [0, 7]
}

test "the longest table is made, and a longer one is refused" {
  longest = try sample(move_of(300.0), 16_000_000_000_000, 0.75 / 1_000_000.0)
  expect longest.last_tick() == 1_000_000 and longest.counts[500_000] == 8_000_000_000_000
  expect sample(move_of(300.0), 1000, 0.75 / 1_000_001.0) is none
}

test "a table of a million ticks follows the textbook's curve as closely as a short one" {
  set_time_limit(120s)
  setup = any_setup(u32(each(0..4)))
  (motion, plain) = (setup.plan_move(), PlainMove(setup))
  period = plain.duration / 999_999.7
  positions = try sample(motion, setup.target, period)
  expect positions.last_tick() == 1_000_000
  for tick, count in positions.counts {
    exact = plain.position(F64(tick) * period) * setup.counts_per_mm
    expect F64(count).is_near(exact, 0.5 + F64(setup.target) * 2e-15)
  }
}

test "every row is within half a count of the true position" (
  move: AnyMove,
  counts: u32,
  ticks: u8,
) {
  motion = Motion(move.profile())
  target = Int(counts) + 1
  period = motion.duration / (F64(ticks) + 0.4)
  positions = try sample(motion, target, period)
  expect positions.last_tick() == Int(ticks) + 1
  for tick, count in positions.counts {
    exact = motion.state_at(F64(tick) * period).position / move.length() * F64(target)
    expect (F64(count) - exact).abs() <= 0.501
  }
}

test "any form's table follows the textbook's curve, and no step outruns the speed limit" (
  seed: u32,
  ticks: u8,
) {
  setup = any_setup(seed)
  (motion, plain) = (setup.plan_move(), PlainMove(setup))

  // The form's own tick often makes too long a table, or one of only two rows.
  period = if ticks == 0 {
    max(setup.period, plain.duration / 2000.0)
  } else {
    plain.duration / (F64(ticks) - 0.3)
  }

  positions = try sample(motion, setup.target, period)
  expect F64(positions.last_tick() - 1) * period < plain.duration
  expect F64(positions.last_tick()) * period >= plain.duration * (1.0 - 2e-12)

  rounding = F64(setup.target) * 2e-15
  for tick, count in positions.counts {
    exact = plain.position(F64(tick) * period) * setup.counts_per_mm
    expect F64(count).is_near(exact, 0.5 + rounding)
    expect F64(positions.step_to(tick))
      <= setup.limits.speed * period * setup.counts_per_mm + 1.0 + rounding
  }
}
