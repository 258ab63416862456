// Shows that no moment of a move, pushing or braking, has more of both speed and acceleration than
// its easing off does. For any lead up to a ramp's time, the speed plus that lead's worth of the
// acceleration is highest just that long before the top speed. In the formulas, j is the jerk.
part of motion

pub spec fn State.speed_ahead(self, lead: F64) -> F64 { @speed.abs() + lead * @acceleration.abs() }

spec fn most_ahead(top: F64, j: F64, lead: F64) -> F64 { top + j * lead * lead / 2.0 }

// The speed at some time before the top speed, while the acceleration eases off.
spec fn speed_before(top: F64, j: F64, left: F64) -> F64 { top - j * left * left / 2.0 }

spec fn is_ramp(top: F64, j: F64, ramp: F64) -> Bool {
  1e-29 <= top <= 2e9
    and 1e-9 <= j <= 1e9
    and 1e-19 <= ramp <= 1e7
    and j * ramp * ramp <= top * 1.001
}

proof fn fits_in_ramp(top: F64, j: F64, ramp: F64, time: F64) {
  require is_ramp(top, j, ramp) and 0.0 <= time <= ramp
  claim 0.0 <= j * time * time <= top * 1.001 and 0.0 <= j * ramp * time <= top * 1.001

  prove j * time <= j * ramp
  prove j * ramp * time <= j * ramp * ramp
}

// Each moment is matched with the one in the easing off that has the same acceleration, or more.
spec fn time_left_like(profile: Profile, phase: Phase, time: F64) -> F64 {
  match phase {
    :push_ramp_down => profile.ramp - time
    :cruise => 0.0
    :brake_ramp_up => time
    else => profile.ramp
  }
}

proof fn exact_is_no_faster(profile: Profile, phase: Phase, time: F64) {
  require 0.0 <= time <= phase.duration_in(profile)

  spec (top, left) = (profile.top_speed(), time_left_like(profile, phase, time))
  spec speed = speed_after(profile, Int(phase)) + rise_in(profile, phase, time, time)
  claim speed <= speed_before(top, profile.jerk, left) + top * 1e-13 by { cases phase }

  if phase is :push_hold | :brake_hold {
    spec entry = phase.entry(profile, 0.0, 0.0)
    prove identical(entry.jerk, 0.0)
    hold_is_no_faster(profile.top_acceleration(), profile.ramp, profile.hold, time)
  }

  if phase is :push_ramp_down { exact_eases_off(profile, time) }
  if phase is :push_ramp_up {
    prove profile.jerk * time * time <= profile.jerk * profile.ramp * profile.ramp
  }

  if phase is :brake_ramp_down { easing_rise(profile.jerk, profile.ramp, time, time) }
}

proof fn exact_eases_off(profile: Profile, time: F64) {
  require 0.0 <= time <= profile.ramp

  spec top = profile.top_speed()
  spec speed = speed_after(profile, 2) + rise_in(profile, :push_ramp_down, time, time)
  claim is_near(speed, speed_before(top, profile.jerk, profile.ramp - time), top * 1e-13)

  fits_in_ramp(top, profile.jerk, profile.ramp, time)
}

proof fn acceleration_is_no_higher(profile: Profile, phase: Phase, time: F64) {
  require 0.0 <= time <= phase.duration_in(profile)

  spec (j, left) = (profile.jerk, time_left_like(profile, phase, time))
  claim 0.0 <= left <= profile.ramp by { cases phase }
  claim phase.entry(profile, 0.0, 0.0).after(time).acceleration.abs()
      <= j * left + j * profile.ramp * 2e-12 by {
    cases phase
  }

  phase_is_gentle(profile, phase, time)
}

proof fn square_is_positive(j: F64, x: F64, y: F64, top: F64) {
  require 1e-29 <= top <= 2e9 and 1e-9 <= j <= 1e9 and 0.0 <= x <= 1e7 and 0.0 <= y <= 1e7
  require j * x * x <= top * 1.01 and j * y * y <= top * 1.01
  claim j * x * y <= j * x * x / 2.0 + j * y * y / 2.0 + top * 2e-13

  if y <= x { gap_squared(j, x, y, top) } else { gap_squared(j, y, x, top) }
}

proof fn gap_squared(j: F64, x: F64, y: F64, top: F64) {
  require 1e-29 <= top <= 2e9
    and 1e-9 <= j <= 1e9
    and 0.0 <= y <= x <= 1e7
    and j * x * x <= top * 1.01
  claim j * x * y <= j * x * x / 2.0 + j * y * y / 2.0 + top * 1e-13

  prove j * (x - y) * (x - y) >= 0.0
}

proof fn hold_is_no_faster(a: F64, ramp: F64, hold: F64, time: F64) {
  require 1e-10 <= a <= 2e9 and 1e-19 <= ramp <= 1e7 and 0.0 <= time <= hold <= 1e19

  spec (top, first, last) = (a * (ramp + hold), a * ramp / 2.0, a * (ramp / 2.0 + hold))
  claim first + rise(1.0 * a, 0.0, time, time) <= top - first + top * 1e-13
  claim last + rise(-1.0 * a, 0.0, time, time) <= top - first + top * 1e-13
}

proof fn no_further_ahead(
  speed: F64,
  acceleration: F64,
  top: F64,
  j: F64,
  ramp: F64,
  left: F64,
  lead: F64,
) {
  require is_ramp(top, j, ramp) and 0.0 <= left <= ramp and 0.0 <= lead <= ramp
  require 0.0 <= speed <= speed_before(top, j, left) + top * 5e-13
  require 0.0 <= acceleration <= j * left + j * ramp * 2e-12
  claim speed + lead * acceleration <= most_ahead(top, j, lead) + top * 3e-12

  fits_in_ramp(top, j, ramp, left)
  fits_in_ramp(top, j, ramp, lead)
  square_is_positive(j, left, lead, top)
  prove lead * acceleration <= lead * (j * left + j * ramp * 2e-12)
  prove lead * acceleration <= j * left * lead + top * 2.1e-12
}

proof fn speeds_agree(found: F64, entry: F64, ideal_entry: F64, added: F64, ideal: F64, top: F64) {
  require 1e-29 <= top <= 2e9 and 0.0 <= ideal_entry <= top * 1.01 and added.abs() <= 2.0 * top
  require is_near(entry, ideal_entry, top * 1.5e-13)
    and is_near(found, entry + added, top * 1.2e-14)
  require top * 0.49 <= ideal <= top and found >= -top * 1e-12
  claim if ideal_entry + added <= ideal + top * 1e-13 { found.abs() <= ideal + top * 5e-13 }
  claim if ideal_entry + added >= ideal - top * 1e-13 { found >= ideal - top * 5e-13 }

  prove found.abs() <= 4.0 * top
  prove entry.abs() <= 2.0 * top
  prove entry + added >= ideal_entry + added - top * 1.7e-13
}

proof fn segment_speed_is_near(profile: Profile, segment: Segment, time: F64) {
  require segment.follows(profile) and 0.0 <= time <= segment.duration

  spec (top, phase, speed) = (profile.top_speed(), segment.phase, segment.entry.after(time).speed)
  spec ideal = speed_before(top, profile.jerk, time_left_like(profile, phase, time))
  claim speed.abs() <= ideal + top * 5e-13
  claim if phase == :push_ramp_down { speed >= ideal - top * 5e-13 }
  claim is_ramp(top, profile.jerk, profile.ramp) and top * 0.49 <= ideal <= top

  spec entry = segment.entry
  course_is_in_range(profile, Int(phase), segment.start, entry.position, entry.speed)
  exact_is_in_range(profile, Int(phase))
  phase_keeps_to_limits(profile, phase, entry.position, entry.speed, time)
  mean_speed_is_within(profile, phase, entry.speed, time, time)
  acceleration_is_no_higher(profile, phase, time)
  fits_in_ramp(top, profile.jerk, profile.ramp, time_left_like(profile, phase, time))
  exact_is_no_faster(profile, phase, time)
  if phase == :push_ramp_down { exact_eases_off(profile, time) }
  speeds_agree(
    speed,
    entry.speed,
    speed_after(profile, Int(phase)),
    rise_in(profile, phase, time, time),
    ideal,
    top,
  )
}

proof fn segment_is_no_further(profile: Profile, segment: Segment, time: F64, lead: F64) {
  require segment.follows(profile)
    and 0.0 <= time <= segment.duration
    and 0.0 <= lead <= profile.ramp

  spec (state, top) = (segment.entry.after(time), profile.top_speed())
  claim state.speed_ahead(lead) <= most_ahead(top, profile.jerk, lead) + top * 3e-12

  segment_speed_is_near(profile, segment, time)
  acceleration_is_no_higher(profile, segment.phase, time)
  no_further_ahead(
    state.speed.abs(),
    state.acceleration.abs(),
    top,
    profile.jerk,
    profile.ramp,
    time_left_like(profile, segment.phase, time),
    lead,
  )
}

proof fn left_is_lead(top: F64, j: F64, ramp: F64, lead: F64) {
  require is_ramp(top, j, ramp) and 0.0 <= lead <= ramp

  spec time = ramp - lead
  spec (left, acceleration) = (ramp - time, 1.0 * (j * ramp) + time * (-1.0 * j))
  claim 0.0 <= time <= ramp and 0.0 <= left <= ramp and left <= lead + ramp * 1e-15
  claim 0.0 <= acceleration <= j * ramp and (lead < ramp or acceleration >= j * ramp)
  claim acceleration >= j * lead - j * ramp * 1e-14

  prove j * time <= j * ramp
  prove time * (-1.0 * j) == -(j * time)
}

proof fn squares_are_close(top: F64, j: F64, ramp: F64, left: F64, lead: F64) {
  require is_ramp(top, j, ramp)
    and 0.0 <= lead <= ramp
    and 0.0 <= left <= ramp
    and left <= lead + ramp * 1e-15
  claim j * left * left <= j * lead * lead + top * 1e-13

  spec later = lead + ramp * 1e-15
  prove j * left <= j * later
}

proof fn as_far_ahead(
  speed: F64,
  acceleration: F64,
  top: F64,
  j: F64,
  ramp: F64,
  left: F64,
  lead: F64,
) {
  require is_ramp(top, j, ramp)
    and 0.0 <= lead <= ramp
    and 0.0 <= left <= ramp
    and left <= lead + ramp * 1e-15
  require 0.0 <= speed <= 2.0 * top and speed >= speed_before(top, j, left) - top * 5e-13
  require 0.0 <= acceleration <= j * ramp and acceleration >= j * lead - j * ramp * 1e-14
  claim most_ahead(top, j, lead) + top * 3e-12 <= (speed + lead * acceleration) * (1.0 + 5e-12)

  fits_in_ramp(top, j, ramp, lead)
  squares_are_close(top, j, ramp, left, lead)
  gains_make_up(speed, lead * acceleration, j * left * left, j * lead * lead, top)
}

proof fn gains_make_up(speed: F64, gain: F64, lost: F64, square: F64, top: F64) {
  require 1e-29 <= top <= 2e9 and 0.0 <= speed <= 2.0 * top and 0.0 <= gain <= top * 1.01
  require 0.0 <= square <= top * 1.01 and 0.0 <= lost <= square + top * 1e-13
  require speed >= top - lost / 2.0 - top * 5e-13 and gain >= square - top * 1e-13
  claim top + square / 2.0 + top * 3e-12 <= (speed + gain) * (1.0 + 5e-12)
}

proof fn easing_is_furthest(profile: Profile, easing: Segment, lead: F64) {
  require easing.follows(profile)
    and easing.phase == :push_ramp_down
    and 0.0 <= lead <= profile.ramp

  spec (state, top) = (easing.entry.after(profile.ramp - lead), profile.top_speed())
  claim state.keeps_to(profile) and state.speed >= 0.0 and state.acceleration >= 0.0
  claim lead < profile.ramp or state.acceleration >= profile.top_acceleration()
  claim most_ahead(top, profile.jerk, lead) + top * 3e-12 <= state.speed_ahead(lead) * (1.0 + 5e-12)

  spec time = profile.ramp - lead
  left_is_lead(top, profile.jerk, profile.ramp, lead)
  segment_keeps_to_limits(profile, easing, time)
  segment_speed_is_near(profile, easing, time)
  prove state.speed >= 0.0 and state.acceleration >= 0.0
  as_far_ahead(
    state.speed.abs(),
    state.acceleration.abs(),
    top,
    profile.jerk,
    profile.ramp,
    profile.ramp - time,
    lead,
  )
}

// This is for the proofs about the torque curve.
pub proof fn easing_leads(motion: Motion, easing: Segment, lead: F64, time: F64) {
  require motion.is_easing(easing)
    and 0.0 <= lead <= easing.duration
    and 0.0 <= time < motion.duration

  spec (profile, state) = (motion.profile, motion.state_at(time))
  spec leader = easing.entry.after(easing.duration - lead)
  claim leader.keeps_to(profile) and leader.speed >= 0.0 and leader.acceleration >= 0.0
  claim lead < easing.duration or leader.acceleration >= profile.top_acceleration()
  claim state.speed_ahead(lead) <= leader.speed_ahead(lead) * (1.0 + 5e-12)

  easing_is_furthest(profile, easing, lead)
  if motion.segment_at(time) is some(segment) {
    segment_is_in_range(profile, segment)
    segment_is_no_further(profile, segment, min(time - segment.start, segment.duration), lead)
  }
}

pub spec fn Motion.is_easing(self, easing: Segment) -> Bool {
  easing.phase == :push_ramp_down
    and easing.follows(@profile)
    and identical(easing.duration, @profile.ramp)
}
