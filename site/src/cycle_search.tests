import random
import ./examples { belt_with }
import ./helpers { AnyCurve, any_setup }
import ./report { Report }
import ./torque

// A cycle is the move time plus the planned rest, or plus the rest needed in whole milliseconds if
// that's longer. It's none if these limits can't pass both verdicts.
fn cycle_with(setup: Setup, limits: Limits) -> F64? {
  answers = Report(Setup { ..setup, limits })
  if not answers.is_peak_within_rating() { return none }
  answers.motion.duration + max(setup.rest, ((try answers.rest_needed) * 1000.0).ceil() / 1000.0)
}

// The limit as it was typed, and then every lower number of three digits that its field takes.
fn allowed(field: Field, typed: F64) -> List<F64> {
  var values = [typed].list()
  for power in reverse -5..6 {
    for digits in reverse 100..1000 {
      value = F64.from_decimal(digits, power)
      if field.low <= value < typed { values.push(value) }
    }
  }

  values
}

// Limits that can't be found count as this long, so any that a grid finds beat them.
const no_cycle = 1e30

data Rival { speed: Int, acceleration: Int, cycle: F64 }

// A slow model, which tries the pairs of limits in a grid, and keeps any that beats the rival.
fn try_grid(
  setup: Setup,
  speeds: [F64],
  accelerations: [F64],
  step: Int,
  reach: Int,
  edit rival: Rival,
) {
  (row, column) = (rival.speed, rival.acceleration)
  for speed in max(row - reach, 0)..min(row + reach, speeds.size) by step {
    for acceleration in max(column - reach, 0)..min(column + reach, accelerations.size) by step {
      limits = Limits {
        ..setup.limits,
        speed: speeds[speed],
        acceleration: accelerations[acceleration],
      }

      move = Motion(profile.quickest(setup.travel(), limits))
      if move.duration + setup.rest >= rival.cycle { break }

      // No cycle is shorter than the RMS rule's.
      if setup.axis.effort(move) / setup.continuous_torque.powi(2) >= rival.cycle { continue }
      if report.judge_peak(setup, move) != :within_rating { continue }
      cycle = cycle_with(setup, limits) else continue
      if cycle < rival.cycle { rival = Rival { speed, acceleration, cycle } }
    }
  }
}

// The search's cycle as a share of the shortest that the grids find. They go over the whole range
// in steps, and then over every pair that's near the best so far.
fn share_of_best(setup: Setup, step: Int, reach: Int) -> F64 {
  speeds = allowed(:speed, setup.limits.speed)
  accelerations = allowed(:acceleration, setup.limits.acceleration)
  var rival = Rival { speed: 0, acceleration: 0, cycle: no_cycle }
  if best_limits(setup) is some(limits) {
    rival = Rival {
      speed: speeds.find(limits.speed) else panic("that speed isn't allowed"),
      acceleration: accelerations.find(limits.acceleration)
        else panic("that acceleration isn't allowed"),
      cycle: cycle_with(setup, limits) else panic("those limits fail"),
    }
  }

  found = rival.cycle
  try_grid(setup, speeds, accelerations, step, 9000, edit rival)
  try_grid(setup, speeds, accelerations, 8, reach * 8, edit rival)
  try_grid(setup, speeds, accelerations, 1, reach, edit rival)
  found / rival.cycle
}

fn between(edit rng: random.Rng, low: F64, high: F64) -> F64 { low * (high / low).pow(rng.float()) }

// A machine whose friction, drag and inertia all matter, with ratings that its move is close to.
fn tight_setup(seed: u32) -> Setup {
  var rng = random.new(seed)
  usual = belt_with([(:distance, "{between(edit rng, 0.02, 3000.0)}")]).setup()
    else panic("it's unusable")
  limits = Limits {
    speed: between(edit rng, 10.0, 1e4),
    acceleration: between(edit rng, 100.0, 1e6),
    jerk: between(edit rng, 1e3, 1e9),
  }

  move = usual.plan_move_within(limits)
  force = usual.axis.effective_mass() * move.profile.top_acceleration() / 1000.0
  axis = torque.Axis {
    ..usual.axis,
    friction: force * between(edit rng, 0.001, 2.0) * F64(min(rng.below(6), 1)),
    drag: min(force / move.profile.top_speed() * 1000.0 * between(edit rng, 0.001, 3.0), 1e6)
      * F64(min(rng.below(4), 1)),
  }

  time_constant = (move.duration * between(edit rng, 0.03, 1000.0)).clamp(0.1, 1e5)
  rms = (axis.effort(move) / move.duration).sqrt()
  one_move = Heating(move, axis, 1.0, time_constant).hottest_from(0.0).sqrt()
  continuous_torque = max(
    if rng.below(2) == 0 {
      rms * between(edit rng, 0.2, 1.1)
    } else {
      one_move * between(edit rng, 0.3, 1.2)
    },
    0.0001,
  )
  rest = move.duration * between(edit rng, 0.03, 3.0) * F64(rng.below(2))
  motor = AnyCurve {
    peak: u8(rng.below(256)),
    full: u8(rng.below(256)),
    highest: u8(rng.below(256)),
    last: u8(rng.below(128)),
  }

  setup = motor.fitted_to(Setup { ..usual, limits, axis, time_constant, continuous_torque, rest })
  if rng.below(2) == 0 { return setup }
  Setup {
    ..setup,
    torque_curve: none,
    peak_torque: axis.peak(move).torque * between(edit rng, 0.2, 2.0),
  }
}

test "on a machine that's close to its ratings, no grid beats the search by 1%" (seed: u32) {
  set_time_limit(300s)
  expect share_of_best(tight_setup(seed), 300, 6) <= 1.01
}

test "in any form, no grid beats the search by 1%" (seed: u32) {
  set_time_limit(300s)
  expect share_of_best(any_setup(seed), 300, 6) <= 1.01
}

// An earlier search was led astray on these, by the gaps between choices and by a level stretch.
test "the search isn't misled where neighboring choices are lucky or tie" {
  set_time_limit(120s)
  expect share_of_best(tight_setup(each(396, 3688, 13087, 14316)), 90, 20) <= 1.002
}
