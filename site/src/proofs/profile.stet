// The rounding in the planner. Each fact has a lemma of its own, since the prover follows floats
// best when it has few of them in view.
part of profile

proof fn longer_ramps_go_further(jerk: F64, short: F64, long: F64) {
  require 1e-9 <= jerk <= 1e9 and 1e-19 <= short <= long <= 1e7
  claim jerk * short * short * (2.0 * short) <= jerk * long * long * (2.0 * long)

  prove jerk * short <= jerk * long
  prove jerk * short * short <= jerk * long * long
}

// `push` is the time for a ramp and a hold together.
proof fn hold_reaches(limit: F64, acceleration: F64, ramp: F64, push: F64) {
  require 1e-9 <= limit <= 1e9 and 1e-10 <= acceleration <= 2e9 and 1e-19 <= ramp <= 1e7
  require 1e-20 <= push <= limit / acceleration

  spec hold = time_left(push, ramp, sliver: 1e-13)
  claim hold == 0.0 or acceleration * ramp < limit * (1.0 - 1e-14)
  claim hold == 0.0 or acceleration * (ramp + hold) <= limit * (1.0 + 1e-12)
  claim push < limit / acceleration or acceleration * (ramp + hold) >= limit * (1.0 - 1e-12)
}

proof fn hold_covers(acceleration: F64, ramp: F64, push: F64) {
  require 1e-10 <= acceleration <= 2e9 and 1e-19 <= ramp <= 1e7 and 1e-20 <= push <= 1e19

  spec hold = time_left(push, ramp, sliver: 1e-13)
  spec covered = acceleration * (ramp + hold) * (2.0 * ramp + hold)
  spec planned = acceleration * push * (ramp + push)
  claim covered >= planned * (1.0 - 1.6e-13)
  claim hold == 0.0 or covered <= planned * (1.0 + 1e-14)
  claim hold == 0.0 or acceleration * ramp * (2.0 * ramp) <= planned * (1.0 - 1e-13)
}
