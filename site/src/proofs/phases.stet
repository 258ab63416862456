// Shows that each phase keeps to the limits, and ends close to where an exact one would.
part of motion

// These are where an exact move has got to, after some of its phases.
spec fn time_after(profile: Profile, phases: Int) -> F64 {
  (ramp, hold, cruise) = (profile.ramp, profile.hold, profile.cruise)
  match phases {
    0 => 0.0
    1 => ramp
    2 => ramp + hold
    3 => 2.0 * ramp + hold
    4 => 2.0 * ramp + hold + cruise
    5 => 3.0 * ramp + hold + cruise
    6 => 3.0 * ramp + 2.0 * hold + cruise
    else => profile.duration()
  }
}

spec fn position_after(profile: Profile, phases: Int) -> F64 {
  first = profile.ramp * pace(profile, :push_ramp_up)
  second = first + profile.hold * pace(profile, :push_hold)
  third = profile.top_speed() * (profile.ramp + profile.hold / 2.0)
  match phases {
    0 => 0.0
    1 => first
    2 => second
    3 => third
    4 => profile.distance() - third
    5 => profile.distance() - second
    6 => profile.distance() - first
    else => profile.distance()
  }
}

spec fn speed_after(profile: Profile, phases: Int) -> F64 {
  match phases {
    1 | 6 => profile.top_acceleration() * profile.ramp / 2.0
    2 | 5 => profile.top_acceleration() * (profile.ramp / 2.0 + profile.hold)
    3 | 4 => profile.top_speed()
    else => 0.0
  }
}

// The mean speed over the whole of an exact phase.
spec fn pace(profile: Profile, phase: Phase) -> F64 {
  least = profile.top_acceleration() * profile.ramp / 6.0
  match phase {
    :push_ramp_up | :brake_ramp_down => least
    :push_hold | :brake_hold => profile.top_speed() / 2.0
    :push_ramp_down | :brake_ramp_up => profile.top_speed() - least
    :cruise => profile.top_speed()
  }
}

spec fn rise_in(profile: Profile, phase: Phase, from: F64, to: F64) -> F64 {
  entry = phase.entry(profile, 0.0, 0.0)
  rise(entry.acceleration, entry.jerk, from, to)
}

// How a position or a speed changes over one phase.
data Leg { start: F64, gain: F64, end: F64 }

// What rounding may have added to some quantity, by the end of so many phases.
spec fn drift(whole: F64, phases: Int, each: F64) -> F64 { whole * (F64(phases) * each) }

spec fn is_on_course(profile: Profile, phases: Int, time: F64, position: F64, speed: F64) -> Bool {
  0 <= phases <= 7
    and 0.0 <= time <= 1e21
    and is_near(time, time_after(profile, phases), drift(profile.duration(), phases, 2e-15))
    and is_near(position, position_after(profile, phases), drift(profile.distance(), phases, 5e-13))
    and is_near(speed, speed_after(profile, phases), drift(profile.top_speed(), phases, 2e-14))
}

spec fn is_entry_speed(profile: Profile, phase: Phase, speed: F64) -> Bool {
  is_near(speed, speed_after(profile, Int(phase)), profile.top_speed() * 1.5e-13)
}

// First come the facts about an exact phase, which are proved for each of the seven in turn.
proof fn exact_is_in_range(profile: Profile, phases: Int) {
  require 0 <= phases <= 7
  claim 0.0 <= speed_after(profile, phases) <= profile.top_speed() * 1.01 by { cases phases }
  claim 0.0 <= position_after(profile, phases) <= profile.distance() * 1.01 by { cases phases }
  claim 0.0 <= time_after(profile, phases) <= profile.duration() * 1.01 by { cases phases }
  claim profile.top_speed() * profile.duration() <= 2.01 * profile.distance()
}

proof fn exact_ends_at_speed(profile: Profile, phase: Phase) {
  spec length = phase.duration_in(profile)
  spec speed = speed_after(profile, Int(phase)) + rise_in(profile, phase, length, length)
  claim is_near(speed, speed_after(profile, Int(phase) + 1), profile.top_speed() * 4e-15) by {
    cases phase
  }
}

proof fn exact_keeps_pace(profile: Profile, phase: Phase) {
  spec speed =
    speed_after(profile, Int(phase)) + rise_in(profile, phase, 0.0, phase.duration_in(profile))
  claim is_near(speed, pace(profile, phase), profile.top_speed() * 4e-15) by { cases phase }
  claim 0.0 <= pace(profile, phase) <= profile.top_speed() by { cases phase }
}

proof fn exact_ends_in_place(profile: Profile, phase: Phase) {
  spec position =
    position_after(profile, Int(phase)) + phase.duration_in(profile) * pace(profile, phase)
  claim is_near(position, position_after(profile, Int(phase) + 1), profile.distance() * 4e-15) by {
    cases phase
  }
}

proof fn exact_keeps_to_speed(profile: Profile, phase: Phase, from: F64, to: F64) {
  require 0.0 <= from <= to <= phase.duration_in(profile)

  spec speed = speed_after(profile, Int(phase)) + rise_in(profile, phase, from, to)
  claim -profile.top_speed() * 1e-14 <= speed <= profile.top_speed() * (1.0 + 1e-14) by {
    cases phase
  }

  if phase is :push_ramp_down | :brake_ramp_down {
    easing_rise(profile.jerk, profile.ramp, from, to)
  }
}

proof fn phase_is_gentle(profile: Profile, phase: Phase, time: F64) {
  require 0.0 <= time <= phase.duration_in(profile)

  spec entry = phase.entry(profile, 0.0, 0.0)
  claim is_near(entry.jerk, 0.0, profile.jerk) by { cases phase }
  claim entry.jerk == 0.0 or 1e-9 <= entry.jerk.abs() <= 1e9 by { cases phase }
  claim entry.acceleration.abs() <= profile.top_acceleration() by { cases phase }
  claim is_near(
    entry.after(time).acceleration,
    0.0,
    profile.top_acceleration() * (1.0 + 1e-12),
  ) by {
    cases phase
  }

  claim is_slow(entry.acceleration, entry.jerk, time, 2.0 * profile.top_speed()) by { cases phase }
}

proof fn phase_is_short(profile: Profile, phase: Phase, time: F64) {
  require 0.0 <= time <= phase.duration_in(profile)
  claim 0.0 <= profile.top_speed() * time <= profile.distance() * 1.01
  claim 2.0 * profile.top_speed() * time <= 3.0 * profile.distance()

  prove time <= 2.0 * profile.ramp + profile.hold + profile.cruise by { cases phase }
  prove profile.top_speed() * time <= profile.distance()
}

// A real phase starts a little off the exact one, and stays about that far off.
proof fn mean_speed_is_within(profile: Profile, phase: Phase, speed: F64, from: F64, to: F64) {
  require is_entry_speed(profile, phase, speed) and 0.0 <= from <= to <= phase.duration_in(profile)

  spec (top, added) = (profile.top_speed(), rise_in(profile, phase, from, to))
  claim -top * 2e-13 <= speed + added <= top * (1.0 + 2e-13)
  claim speed.abs() <= 2.0 * top and added.abs() <= 2.0 * top

  spec entry = phase.entry(profile, 0.0, 0.0)
  exact_is_in_range(profile, Int(phase))
  phase_is_gentle(profile, phase, to)
  rise_is_finite(entry.acceleration, entry.jerk, from, to, 2.0 * top)
  exact_keeps_to_speed(profile, phase, from, to)
  stays_within(speed, speed_after(profile, Int(phase)), added, top)
}

proof fn stays_within(speed: F64, ideal: F64, added: F64, top: F64) {
  require 1e-29 <= top <= 2e9 and 0.0 <= ideal <= top * 1.01 and -1e51 <= added <= 1e51
  require is_near(speed, ideal, top * 1.5e-13)
    and -top * 1e-14 <= ideal + added <= top * (1.0 + 1e-14)
  claim -top * 2e-13 <= speed + added <= top * (1.0 + 2e-13)
  claim speed.abs() <= 2.0 * top and added.abs() <= 2.0 * top

  prove speed.abs() <= 2.0 * top
  prove added.abs() <= 2.0 * top
}

proof fn phase_keeps_to_limits(
  profile: Profile,
  phase: Phase,
  position: F64,
  speed: F64,
  time: F64,
) {
  require is_entry_speed(profile, phase, speed) and 0.0 <= time <= phase.duration_in(profile)

  spec (entry, top) = (phase.entry(profile, position, speed), profile.top_speed())
  spec added = rise_in(profile, phase, time, time)
  claim entry.after(time).keeps_to(profile)
  claim is_near(entry.after(time).speed, speed + added, top * 1.2e-14)

  mean_speed_is_within(profile, phase, speed, time, time)
  phase_is_gentle(profile, phase, time)
  speed_rises(entry.acceleration, entry.jerk, time, 2.0 * top)
  speed_is_within(speed, added, time * (entry.acceleration + time * entry.jerk / 2.0), top)
}

proof fn speed_is_within(speed: F64, added: F64, found: F64, top: F64) {
  require 1e-29 <= top <= 2e9 and speed.abs() <= 2.0 * top and added.abs() <= 2.0 * top
  require is_near(found, added, 2.0 * top * 4e-15)
    and -top * 2e-13 <= speed + added <= top * (1.0 + 2e-13)
  claim is_near(speed + found, speed + added, top * 1.2e-14)
  claim -top * 1e-12 <= speed + found <= top * (1.0 + 1e-12)

  prove found.abs() <= 3.0 * top
}

proof fn phase_travels(
  profile: Profile,
  phase: Phase,
  position: F64,
  speed: F64,
  from: F64,
  to: F64,
) {
  require is_entry_speed(profile, phase, speed) and 0.0 <= from <= to <= phase.duration_in(profile)

  spec (top, distance) = (profile.top_speed(), profile.distance())

  require position.abs() <= 3.0 * distance

  spec entry = phase.entry(profile, position, speed)
  spec (early, late) = (entry.after(from).position, entry.after(to).position)
  spec covered = (to - from) * (speed + rise_in(profile, phase, from, to))
  claim is_near(late, early + covered, 3.0 * distance * 4e-14)
  claim -distance * 3e-13 <= covered <= top * (to - from) + distance * 3e-13
  claim covered.abs() <= 3.0 * distance
  claim early.abs() <= 5.0 * (3.0 * distance) and late.abs() <= 5.0 * (3.0 * distance)

  mean_speed_is_within(profile, phase, speed, from, to)
  phase_is_gentle(profile, phase, from)
  phase_is_gentle(profile, phase, to)
  phase_is_short(profile, phase, from)
  phase_is_short(profile, phase, to)
  phase_is_short(profile, phase, to - from)
  covers_within(speed + rise_in(profile, phase, from, to), to - from, top, distance)
  prove 1e-10 <= 3.0 * distance <= 8e9
  prove -(2.0 * top) <= speed <= 2.0 * top
  cubic_travels(entry, from, to, 2.0 * top, 3.0 * distance)
}

proof fn covers_within(mean: F64, span: F64, top: F64, distance: F64) {
  require 1e-29 <= top <= 2e9
    and 1e-10 <= distance <= 2e9
    and 0.0 <= span <= 1e20
    and top * span <= distance * 1.01
  require -top * 2e-13 <= mean <= top * (1.0 + 2e-13)
  claim -distance * 3e-13 <= span * mean <= top * span + distance * 3e-13
  claim (span * mean).abs() <= 3.0 * distance
}

// So a phase that starts on course ends on course.
proof fn phase_stays_on_course(
  profile: Profile,
  phase: Phase,
  time: F64,
  position: F64,
  speed: F64,
) {
  require is_on_course(profile, Int(phase), time, position, speed)

  spec (done, length) = (Int(phase), phase.duration_in(profile))
  spec exit = phase.entry(profile, position, speed).after(length)
  claim is_on_course(profile, done + 1, time + length, exit.position, exit.speed)

  course_is_in_range(profile, done, time, position, speed)
  ends_on_time(profile, phase, time)
  ends_at_speed(profile, phase, position, speed)
  ends_in_place(profile, phase, position, speed)
}

proof fn dropped_stays_on_course(
  profile: Profile,
  phase: Phase,
  time: F64,
  position: F64,
  speed: F64,
) {
  require is_on_course(profile, Int(phase), time, position, speed)
    and phase.duration_in(profile) == 0.0
  claim is_on_course(profile, Int(phase) + 1, time, position, speed)

  course_is_in_range(profile, Int(phase), time, position, speed)
  phase_is_gentle(profile, phase, 0.0)
  mean_speed_is_within(profile, phase, speed, 0.0, 0.0)
  no_time_no_travel(phase.entry(profile, position, speed), phase.duration_in(profile))
  prove time + phase.duration_in(profile) == time
  phase_stays_on_course(profile, phase, time, position, speed)
}

proof fn course_is_in_range(profile: Profile, phases: Int, time: F64, position: F64, speed: F64) {
  require is_on_course(profile, phases, time, position, speed)
  claim is_near(speed, speed_after(profile, phases), profile.top_speed() * 1.5e-13)
  claim position.abs() <= 3.0 * profile.distance() and time <= profile.duration() * 1.1

  exact_is_in_range(profile, phases)
  drift_is_small(speed, speed_after(profile, phases), profile.top_speed(), phases)
  drift_is_small(position, position_after(profile, phases), profile.distance(), phases)
  drift_is_small(time, time_after(profile, phases), profile.duration(), phases)
}

proof fn drift_is_small(found: F64, ideal: F64, whole: F64, phases: Int) {
  require 1e-29 <= whole <= 1e21 and 0.0 <= ideal <= whole * 1.01 and 0 <= phases <= 7
  claim if is_near(found, ideal, drift(whole, phases, 2e-14)) {
    is_near(found, ideal, whole * 1.5e-13)
  } by {
    cases phases
  }

  claim if is_near(found, ideal, drift(whole, phases, 5e-13)) { found.abs() <= 3.0 * whole } by {
    cases phases
  }

  claim if is_near(found, ideal, drift(whole, phases, 2e-15)) { found <= whole * 1.1 } by {
    cases phases
  }
}

proof fn ends_on_time(profile: Profile, phase: Phase, time: F64) {
  spec (done, whole, end) = (Int(phase), profile.duration(), time + phase.duration_in(profile))

  require 0.0 <= time <= whole * 1.1
    and is_near(time, time_after(profile, done), drift(whole, done, 2e-15))

  claim is_near(end, time_after(profile, done + 1), drift(whole, done + 1, 2e-15)) by {
    cases phase
  }

  claim 0.0 <= end <= 1e21
}

proof fn ends_at_speed(profile: Profile, phase: Phase, position: F64, speed: F64) {
  spec (done, top, length) = (Int(phase), profile.top_speed(), phase.duration_in(profile))
  spec found = phase.entry(profile, position, speed).after(length).speed

  require is_entry_speed(profile, phase, speed)
    and is_near(speed, speed_after(profile, done), drift(top, done, 2e-14))

  claim is_near(found, speed_after(profile, done + 1), drift(top, done + 1, 2e-14))

  exact_is_in_range(profile, done)
  exact_is_in_range(profile, done + 1)
  exact_ends_at_speed(profile, phase)
  mean_speed_is_within(profile, phase, speed, length, length)
  phase_keeps_to_limits(profile, phase, position, speed, length)
  spec (start, end) = (speed_after(profile, done), speed_after(profile, done + 1))
  spec gain = rise_in(profile, phase, length, length)
  speed_drifts(Leg { start, gain, end }, speed, found, top, done)
}

proof fn speed_drifts(ideal: Leg, before: F64, after: F64, top: F64, done: Int) {
  require 1e-29 <= top <= 2e9 and 0 <= done <= 6
  require before.abs() <= 2.0 * top and ideal.gain.abs() <= 2.0 * top
  require 0.0 <= ideal.start <= top * 1.01 and 0.0 <= ideal.end <= top * 1.01
  require is_near(before, ideal.start, drift(top, done, 2e-14))
  require is_near(after, before + ideal.gain, top * 1.2e-14)
  require is_near(ideal.start + ideal.gain, ideal.end, top * 4e-15)
  claim is_near(after, ideal.end, drift(top, done + 1, 2e-14)) by { cases done }
}

proof fn ends_in_place(profile: Profile, phase: Phase, position: F64, speed: F64) {
  spec (done, distance, length) = (Int(phase), profile.distance(), phase.duration_in(profile))
  spec entry = phase.entry(profile, position, speed)

  require is_entry_speed(profile, phase, speed) and position.abs() <= 3.0 * distance
  require is_near(position, position_after(profile, done), drift(distance, done, 5e-13))

  claim is_near(
    entry.after(length).position,
    position_after(profile, done + 1),
    drift(distance, done + 1, 5e-13),
  )

  spec (added, ideal) = (rise_in(profile, phase, 0.0, length), pace(profile, phase))
  exact_is_in_range(profile, done)
  exact_is_in_range(profile, done + 1)
  exact_keeps_pace(profile, phase)
  exact_ends_in_place(profile, phase)
  phase_is_short(profile, phase, length)
  phase_is_gentle(profile, phase, 0.0)
  mean_speed_is_within(profile, phase, speed, 0.0, length)
  phase_travels(profile, phase, position, speed, 0.0, length)
  no_time_no_travel(entry, 0.0)
  keeps_pace(speed, speed_after(profile, done), added, ideal, profile.top_speed())
  covers_near(speed + added, ideal, length, profile.top_speed(), distance)
  spec exact = Leg {
    start: position_after(profile, done),
    gain: length * ideal,
    end: position_after(profile, done + 1),
  }

  spec real = Leg {
    start: entry.after(0.0).position,
    gain: (length - 0.0) * (speed + added),
    end: entry.after(length).position,
  }

  position_drifts(exact, real, distance, done)
}

proof fn no_time_no_travel(state: State, time: F64) {
  require time == 0.0
  require state.position.abs() <= 1e11
    and state.speed.abs() <= 1e11
    and -2e9 <= state.acceleration <= 2e9
    and -1e9 <= state.jerk <= 1e9
  claim state.after(time).position == state.position and state.after(time).speed == state.speed
}

proof fn keeps_pace(speed: F64, ideal_speed: F64, added: F64, ideal: F64, top: F64) {
  require 1e-29 <= top <= 2e9 and speed.abs() <= 2.0 * top and added.abs() <= 2.0 * top
  require 0.0 <= ideal_speed <= top * 1.01 and 0.0 <= ideal <= top
  require is_near(speed, ideal_speed, top * 1.5e-13)
    and is_near(ideal_speed + added, ideal, top * 4e-15)
  claim is_near(speed + added, ideal, top * 2e-13) and -1e10 <= speed + added <= 1e10
}

proof fn covers_near(mean: F64, ideal: F64, span: F64, top: F64, distance: F64) {
  require 1e-29 <= top <= 2e9
    and 1e-10 <= distance <= 2e9
    and 0.0 <= span <= 1e20
    and top * span <= distance * 1.01
  require 0.0 <= ideal <= top and is_near(mean, ideal, top * 2e-13) and -1e10 <= mean <= 1e10
  claim is_near((span - 0.0) * mean, span * ideal, distance * 3e-13) by { cases mean >= 0.0 }
  claim 0.0 <= span * ideal <= distance * 1.1
}

proof fn position_drifts(ideal: Leg, real: Leg, distance: F64, done: Int) {
  require 1e-10 <= distance <= 2e9 and 0 <= done <= 6
  require real.start.abs() <= 3.0 * distance and real.gain.abs() <= 3.0 * distance
  require 0.0 <= ideal.start <= distance * 1.01 and 0.0 <= ideal.end <= distance * 1.01
  require 0.0 <= ideal.gain <= distance * 1.1 and is_near(real.gain, ideal.gain, distance * 3e-13)
  require is_near(real.start, ideal.start, drift(distance, done, 5e-13))
  require is_near(real.end, real.start + real.gain, 3.0 * distance * 4e-14)
  require is_near(ideal.start + ideal.gain, ideal.end, distance * 4e-15)
  claim is_near(real.end, ideal.end, drift(distance, done + 1, 5e-13)) by { cases done }

  prove is_near(real.end, real.start + ideal.gain, distance * 4.3e-13)
}

// The acceleration is the one that the next phase starts with.
spec fn is_ready_after(profile: Profile, phases: Int, state: State) -> Bool {
  top = profile.top_acceleration()
  ideal = if 0 <= phases < 7 { Phase.all[phases].acceleration_sign * top } else { 0.0 }
  is_near(state.acceleration, ideal, top * 1e-12)
}

proof fn phase_hands_over(profile: Profile, phase: Phase, state: State) {
  require is_ready_after(profile, Int(phase), state)

  spec (entry, length) =
    (phase.entry(profile, state.position, state.speed), phase.duration_in(profile))
  claim is_ready_after(profile, Int(phase) + 1, entry.after(length)) by { cases phase }
  claim length != 0.0 or is_ready_after(profile, Int(phase) + 1, state) by { cases phase }
}

// The segments for so many phases lead up to this time and state.
spec fn is_laid_out(
  profile: Profile,
  phases: Int,
  segments: [Segment],
  time: F64,
  state: State,
) -> Bool {
  if phases == 0 {
    return segments.is_empty() and identical((time, state), (0.0, State {}))
  }

  last = segments.last() else return false
  segments.size <= phases
    and identical((time, state), (last.end(), last.exit()))
    and is_unbroken(segments, profile)
    and every segment in segments { segment.follows(profile) }
}

// What the proofs know about each segment of a motion.
spec fn Segment.follows(self, profile: Profile) -> Bool {
  opaque

  @duration > 0.0
    and identical(@duration, @phase.duration_in(profile))
    and identical(@entry, @phase.entry(profile, @entry.position, @entry.speed))
    and is_on_course(profile, Int(@phase), @start, @entry.position, @entry.speed)
}

proof fn segment_keeps_to_limits(profile: Profile, segment: Segment, time: F64) {
  require segment.follows(profile) and 0.0 <= time <= segment.duration
  claim segment.entry.after(time).keeps_to(profile)

  spec (position, speed) = (segment.entry.position, segment.entry.speed)
  course_is_in_range(profile, Int(segment.phase), segment.start, position, speed)
  phase_keeps_to_limits(profile, segment.phase, position, speed, time)
}

proof fn entry_keeps_to_limits(profile: Profile, segment: Segment) {
  require segment.follows(profile)
  claim segment.entry.keeps_to(profile)

  spec (entry, later) = (segment.entry, segment.entry.after(0.0))
  segment_keeps_to_limits(profile, segment, 0.0)
  prove later.speed == entry.speed and later.acceleration == entry.acceleration
}

proof fn segment_is_in_range(profile: Profile, segment: Segment) {
  require segment.follows(profile)
  claim 0.0 <= segment.start <= 1e21 and 0.0 < segment.duration <= 1e20
}

proof fn course_arrives(profile: Profile, time: F64, state: State) {
  require is_on_course(profile, 7, time, state.position, state.speed)
  claim is_near(time, profile.duration(), profile.duration() * 2e-14)
  claim is_near(state.position, profile.distance(), profile.distance() * 4e-12)
  claim is_near(state.speed, 0.0, profile.top_speed() * 1e-12)
}

proof fn easing_has_both_tops(profile: Profile, easing: Segment) {
  require easing.follows(profile) and easing.phase == :push_ramp_down
  claim easing.has_both_tops(profile)

  phase_stays_on_course(
    profile, easing.phase, easing.start, easing.entry.position, easing.entry.speed,
  )
  phase_hands_over(profile, easing.phase, easing.entry)
  course_is_in_range(profile, 3, easing.end(), easing.exit().position, easing.exit().speed)
  easing_is_at_tops(profile, easing.exit().speed)
}

proof fn easing_is_at_tops(profile: Profile, speed: F64) {
  require is_near(speed, profile.top_speed(), profile.top_speed() * 1.5e-13)
  claim speed >= profile.top_speed() * (1.0 - 1e-12)
  claim 1.0 * profile.top_acceleration() + 0.0 * (-1.0 * profile.jerk) >= profile.top_acceleration()
}

// It begins at the top acceleration, and ends at the top speed.
pub spec fn Segment.has_both_tops(self, profile: Profile) -> Bool {
  @entry.after(0.0).acceleration >= profile.top_acceleration()
    and @exit().speed >= profile.top_speed() * (1.0 - 1e-12)
    and @exit().acceleration >= -profile.top_acceleration() * 1e-12
}

// These two are for the proofs about torque.
pub proof fn reaches_its_tops(motion: Motion) {
  claim any segment in motion.segments { segment.has_both_tops(motion.profile) }

  if motion.segments.first_where(segment => segment.phase == :push_ramp_down) is some(easing) {
    easing_has_both_tops(motion.profile, easing)
  }
}

pub proof fn segment_is_gentle(motion: Motion, index: Int, elapsed: F64) {
  require 0 <= index < motion.segments.size

  spec (profile, segment, entry) =
    (motion.profile, motion.segments[index], motion.segments[index].entry)

  require elapsed == 0.0 or 0.0 <= elapsed <= segment.duration

  claim 0.0 <= segment.start <= 1e21 and 0.0 < segment.duration <= 1e20
  claim entry.after(elapsed).keeps_to(profile)
  claim entry.speed.abs() <= 2.0 * profile.top_speed()
    and entry.acceleration.abs() <= profile.top_acceleration()
  claim entry.jerk == 0.0 or 1e-9 <= entry.jerk.abs() <= 1e9
  claim is_slow(entry.acceleration, entry.jerk, elapsed, 2.0 * profile.top_speed())

  segment_keeps_to_limits(profile, segment, elapsed)
  course_is_in_range(profile, Int(segment.phase), segment.start, entry.position, entry.speed)
  mean_speed_is_within(profile, segment.phase, entry.speed, 0.0, 0.0)
  phase_is_gentle(profile, segment.phase, elapsed)
}
