import ./examples { belt_with }
import ./helpers { AnyAxis, AnyMove, any_setup, is_close, round_axis, round_limits, spread }
import ./profile
import ./setup { Setup }

const long_move = Motion(profile.quickest(300.0, round_limits))

// The long move's effort, as torque.tests works it out.
const effort = 0.0491666666666667

expect is_close(rest_by_rms(effort, 0.75, 0.2), 0.4791666666666667)
expect rest_by_rms(effort, 0.75, 0.3) == 0.0
expect is_close(rms_torque(effort, 0.75 + 0.4791666666666667), 0.2)

test "a motor that's slow to warm needs the rest that the RMS rule gives" {
  rest = try Heating(long_move, round_axis, 0.2, 1e5).rest_needed()
  expect is_close(rest, 0.47916667, within: 1e-5)
}

test "a motor with torque to spare needs no rest" {
  heating = Heating(long_move, round_axis, 0.3, 60.0)
  expect heating.rest_needed() == 0.0 and heating.first_move_too_hot(0.0) is none
}

test "no rest is enough if one move overheats a cold motor, whatever the RMS rule says" {
  heating = Heating(long_move, round_axis, 0.2, 0.5)
  expect heating.rest_needed() is none and heating.first_move_too_hot(1e6) == 1
}

test "a move that lasts thousands of time constants is judged by its steady load" {
  crawl =
    Motion(profile.quickest(3000.0, profile.Limits { speed: 1.0, acceleration: 1.0, jerk: 1.0 }))
  expect Heating(crawl, round_axis, 0.11, 0.1).rest_needed() == 0.0
  expect Heating(crawl, round_axis, 0.09, 0.1).rest_needed() is none
}

// A slow model, which steps through every move and rest in turn, and gives each move's hottest.
fn simulate_moves(count: Int, rest: F64, rating: F64, time_constant: F64) -> List<F64> {
  var heat = 0.0, peaks = List<F64>()
  for _ in 0..count {
    var peak = heat
    for tick in 0..3000 {
      load = (round_axis.torque_at(long_move, (F64(tick) + 0.5) * 0.00025) / rating).powi(2)
      heat += (load - heat) * 0.00025 / time_constant
      peak = max(peak, heat)
    }

    peaks.push(peak)
    heat *= (-rest / time_constant).exp()
  }

  peaks
}

test "the rest needed just keeps a simulated motor from overheating" {
  time_constant = each(1.5, 4.0, 10.0)
  rest = try Heating(long_move, round_axis, 0.2, time_constant).rest_needed()
  expect is_close(simulate_moves(90, rest, 0.2, time_constant)[89], 1.0, within: 5e-4)
  expect simulate_moves(90, rest * 0.98, 0.2, time_constant)[89] > 1.001
}

test "warming up agrees with a simulated motor, move by move" {
  (rest, heating) = (each(0.0, 0.1, 0.3), Heating(long_move, round_axis, 0.2, 10.0))
  peaks = simulate_moves(40, rest, 0.2, 10.0)
  for i, peak in peaks {
    expect is_close(heating.hottest_in_move(i + 1, rest), peak, within: 1e-4)
  }

  expect heating.first_move_too_hot(rest) == (try peaks.find_where(peak => peak > 1.0)) + 1
}

test "the rest needed is enough, has nothing to spare, and is never under the RMS rule's" (
  move: AnyMove,
  load: AnyAxis,
  rating: u8,
  lag: u8,
) {
  (motion, axis) = (Motion(move.profile()), load.axis())
  continuous = rms_torque(axis.effort(motion), motion.duration) * spread(rating, 0.3, 1.5)
  heating = Heating(motion, axis, continuous, spread(lag, 0.1, 1e4))
  rest = heating.rest_needed() else {
    expect heating.hottest_from(0.0) >= 1.0
    return
  }

  expect heating.hottest_ever(rest) <= 1.0 + 1e-9
  expect rest == 0.0 or heating.hottest_ever(rest) >= 1.0 - 1e-9
  expect rest >= rest_by_rms(axis.effort(motion), motion.duration, continuous) * (1.0 - 1e-9)
}

// Another slow model, for any move. It gives the hottest moment and the heat at the end, and takes
// the load at the middle of each of many even steps.
fn simulate_move(motion: Motion, setup: Setup, start: F64, steps: Int) -> (F64, F64) {
  var heat = start, hottest = start
  for segment in motion.segments {
    step = segment.duration / F64(steps)
    settling = -(-step / setup.time_constant).expm1()
    for i in 0..steps {
      torque = setup.axis.torque(segment.entry.after((F64(i) + 0.5) * step))
      heat += ((torque / setup.continuous_torque).powi(2) - heat) * settling
      hottest = max(hottest, heat)
    }
  }

  (hottest, heat)
}

test "a sharp peak of heat isn't missed when the ramps far outlast the time constant" {
  setup = try belt_with([
    (:distance, each("30", "1000", "100000")),
    (:jerk, "0.01"),
    (:friction, "0"),
    (:drag, "0"),
    (:time_constant, "0.1"),
  ]).setup()
  motion = setup.plan_move()
  heating = Heating(motion, setup.axis, setup.continuous_torque, setup.time_constant)
  expect is_close(
    heating.hottest_from(0.0),
    simulate_move(motion, setup, 0.0, 20_000).0,
    within: 1e-4,
  )
}

test "in any form, the rest needed just keeps a simulated motor within its rating" (
  seed: u32,
  rating: u8,
) {
  set_time_limit(120s)
  drawn = any_setup(seed)
  motion = drawn.plan_move()

  // Most ratings are either far too small or need no rest, so this one is chosen to be close.
  one_move = Heating(motion, drawn.axis, 1.0, drawn.time_constant).hottest_from(0.0).sqrt()
  setup = Setup { ..drawn, continuous_torque: one_move * spread(rating, 1.001, 3.0) }
  heating = Heating(motion, setup.axis, setup.continuous_torque, setup.time_constant)
  rest = try heating.rest_needed()

  // Each move adds the same heat, and the sum of what's left of all the earlier ones is geometric.
  added = simulate_move(motion, setup, 0.0, 10_000).1
  cycle = (motion.duration + rest) / setup.time_constant
  start = added * (-rest / setup.time_constant).exp() / -(-cycle).expm1()
  hottest = simulate_move(motion, setup, start, 10_000).0
  expect hottest <= 1.0 + 2e-4 and (rest == 0.0 or hottest >= 1.0 - 2e-4)
}
