// Carries what's proved about a profile over to the limits and ratings that were typed.
part of report

proof fn tops_are_within_limits(state: State, profile: Profile, limits: Limits) {
  require state.keeps_to(profile) and profile.jerk == limits.jerk
  require profile.top_speed() <= limits.speed * (1.0 + 1e-12)
  require profile.top_acceleration() <= limits.acceleration * (1.0 + 1e-12)
  claim -limits.speed * 3e-12 <= state.speed <= limits.speed * (1.0 + 3e-12)
  claim state.acceleration.abs() <= limits.acceleration * (1.0 + 3e-12)
  claim state.jerk.abs() <= limits.jerk

  prove 0.0 - profile.jerk == -profile.jerk and 0.0 + profile.jerk == profile.jerk
}

proof fn steps_are_within_limit(report: Report, table: Positions) {
  spec (setup, motion) = (report.setup, report.motion)
  spec longest =
    setup.limits.speed * setup.period * setup.counts_per_mm + 1.0 + F64(setup.target) * 1e-9

  require table.target == setup.target
    and table.steps_at_most(positions.longest_step(motion, setup.target, setup.period))

  claim table.steps_at_most(longest)

  spec (top, counts) = (report.profile.top_speed(), table.counts)
  spec reach = top * setup.period / motion.distance * F64(setup.target)
  reach_is_within_limit(setup, top, motion.distance)
  prove every tick in 1..counts.size { F64(counts[tick] - counts[tick - 1]) <= longest } by {
    step_is_within_limit(
      counts[tick] - counts[tick - 1],
      reach,
      setup.limits.speed * setup.period * setup.counts_per_mm,
      setup.target,
    )
  }
}

proof fn reach_is_within_limit(setup: Setup, top: F64, distance: F64) {
  require 1e-29 <= top <= setup.limits.speed * (1.0 + 1e-12) and 1e-10 <= distance <= 2e9
  require (distance - setup.travel()).abs() <= setup.travel() * 1e-12

  spec reach = top * setup.period / distance * F64(setup.target)
  spec allowed = setup.limits.speed * setup.period * setup.counts_per_mm
  claim 0.0 <= reach <= allowed * (1.0 + 3e-12) and 0.0 <= allowed <= 1e25

  prove distance >= setup.travel() * (1.0 - 1.1e-12)
  prove F64(setup.target) <= distance * setup.counts_per_mm * (1.0 + 1.2e-12)
  prove top * setup.period <= setup.limits.speed * setup.period * (1.0 + 1.1e-12)
  reach_scales(
    top * setup.period,
    setup.limits.speed * setup.period,
    F64(setup.target),
    distance,
    setup.counts_per_mm,
  )
}

proof fn reach_scales(found: F64, allowed: F64, target: F64, distance: F64, per_mm: F64) {
  require 1e-37 <= found <= allowed * (1.0 + 1.1e-12) and 1e-17 <= allowed <= 2e14
  require 1e-10 <= distance <= 2e9 and 1e-5 <= per_mm <= 2e10
  require 1.0 <= target <= distance * per_mm * (1.0 + 1.2e-12)
  claim 0.0 <= found / distance * target <= allowed * per_mm * (1.0 + 3e-12)
}

proof fn step_is_within_limit(step: Int, reach: F64, allowed: F64, target: positions.Target) {
  require 0 <= step <= target and 0.0 <= allowed <= 1e25 and 0.0 <= reach <= allowed * (1.0 + 3e-12)
  require F64(step) <= reach + 1.0 + F64(target) * 2e-10
  claim F64(step) <= allowed + 1.0 + F64(target) * 1e-9
}

proof fn rating_has_room(axis: Axis, motion: Motion, peak: F64, rating: Rating) {
  require 0.0 < peak <= 1e21 and axis.needs_at_most(motion, peak)
  claim if peak <= rating { axis.needs_at_most(motion, rating) }
}

proof fn limit_is_reached(top: F64, limit: F64, travel: F64, highest: F64) {
  require 1e-29 <= top <= limit * (1.0 + 1e-12) and 1e-9 <= limit <= 1e9
  require 0.01 <= travel <= 1e4 and 1.0 <= highest <= 1e6
  claim limit / travel * 60.0 > highest or top / travel * 60.0 <= highest * (1.0 + 2e-12)
}
