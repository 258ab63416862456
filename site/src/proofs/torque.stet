// Shows that a segment's torque is highest at one of its ends or at its turning point, and that no
// braking is harder than the hardest push. In the formulas, m is the mass with the rotor, f the
// friction and b the drag.
part of torque

spec fn is_found(axis: Axis, motion: Motion, peak: Peak) -> Bool {
  peak.torque == 0.0
    or (0.0 < peak.torque <= 1e21
      and peak.torque == axis.torque(peak.state)
      and any segment in motion.segments { passes_through(segment, peak.state) })
}

spec fn tops_candidates(axis: Axis, segment: Segment, torque: F64) -> Bool {
  not (axis.torque(segment.entry.after(0.0)) > torque)
    and not (axis.torque(segment.entry.after(axis.turning_point(segment))) > torque)
    and not (axis.torque(segment.exit()) > torque)
}

// No term of the force is over a thousandth of `scale`, so its rounding is a small share of that.
data Load { m: F64, f: F64, b: F64, top_speed: F64, top_acceleration: F64, scale: F64 }

spec fn load_on(axis: Axis, profile: Profile) -> Load {
  (m, f, b) = (axis.effective_mass(), axis.friction, axis.drag)
  (top_speed, top_acceleration) = (profile.top_speed(), profile.top_acceleration())
  Load {
    m,
    f,
    b,
    top_speed,
    top_acceleration,
    scale: m * top_acceleration + f * 1000.0 + b * top_speed,
  }
}

spec fn Load.is_in_range(self) -> Bool {
  0.001 <= @m <= 1e13
    and 0.0 <= @f <= 1e6
    and 0.0 <= @b <= 1e6
    and 1e-29 <= @top_speed <= 2e9
    and 1e-10 <= @top_acceleration <= 2e9
    and 1e-14 <= @scale <= 1e23
    and @m * @top_acceleration <= @scale
    and @f * 1000.0 <= @scale
    and @b * @top_speed <= @scale
}

spec fn Load.force(self, state: State) -> F64 {
  @m * state.acceleration / 1000.0 + @f + @b * state.speed / 1000.0
}

spec fn Load.allows(self, state: State) -> Bool {
  state.speed.abs() <= 2.0 * @top_speed and state.acceleration.abs() <= 2.0 * @top_acceleration
}

// How fast the force grows, on average between two times.
spec fn Load.slope(self, entry: State, from: F64, to: F64) -> F64 {
  @m * entry.jerk + @b * (entry.acceleration + entry.jerk * (from + to) / 2.0)
}

spec fn Load.reaches(self, entry: State, time: F64) -> Bool {
  @allows(entry)
    and @allows(entry.after(time))
    and is_slow(entry.acceleration, entry.jerk, time, 2.0 * @top_speed)
}

proof fn load_is_in_range(axis: Axis, profile: Profile) {
  claim load_on(axis, profile).is_in_range() and 1e-6 <= axis.radius() <= 2.0

  prove 0.001 <= axis.effective_mass() <= 1e13

  sum_is_above_its_parts(
    axis.effective_mass() * profile.top_acceleration(),
    axis.friction * 1000.0,
    axis.drag * profile.top_speed(),
  )
}

proof fn sum_is_above_its_parts(a: F64, b: F64, c: F64) {
  require 0.0 <= a <= 1e30 and 0.0 <= b <= 1e30 and 0.0 <= c <= 1e30
  claim a <= a + b + c and b <= a + b + c and c <= a + b + c
}

proof fn segment_is_reached(axis: Axis, motion: Motion, index: Int, time: F64) {
  require 0 <= index < motion.segments.size and 0.0 <= time <= motion.segments[index].duration

  spec (load, entry) = (load_on(axis, motion.profile), motion.segments[index].entry)
  claim load.reaches(entry, time) and entry.after(time).keeps_to(motion.profile)

  segment_is_gentle(motion, index, time)
  limits_allow(entry, entry.after(time), motion.profile)
}

proof fn limits_allow(entry: State, state: State, profile: Profile) {
  require state.keeps_to(profile) and entry.acceleration.abs() <= profile.top_acceleration()
  claim state.speed.abs() <= 2.0 * profile.top_speed()
  claim state.acceleration.abs() <= 2.0 * profile.top_acceleration()
  claim entry.acceleration.abs() <= 2.0 * profile.top_acceleration()
}

// The speed and the acceleration each change by their mean rate, kept up for that long.
proof fn speed_changes(v: F64, a: F64, j: F64, from: F64, to: F64, top: F64) {
  require is_slow(a, j, from, top) and is_slow(a, j, to, top) and from <= to and v.abs() <= top

  spec change = (to - from) * (a + j * (from + to) / 2.0)
  claim is_near(
    v + to * (a + to * j / 2.0),
    v + from * (a + from * j / 2.0) + change,
    top * 2e-14,
  ) by {
    cases j == 0.0
    cases a >= 0.0
    cases j >= 0.0
  }
}

proof fn acceleration_changes(a: F64, j: F64, from: F64, to: F64, top: F64) {
  require 0.0 <= from <= to <= 1e20 and -1e9 <= j <= 1e9 and 1e-10 <= top <= 2e9
  require a.abs() <= 2.0 * top and (a + to * j).abs() <= 2.0 * top
  claim is_near(a + to * j, a + from * j + (to - from) * j, top * 2e-14) by { cases j >= 0.0 }
}

proof fn term_is_small(factor: F64, value: F64, top: F64, scale: F64) {
  require 0.0 <= factor <= 1e13
    and 1e-29 <= top <= 2e9
    and 1e-14 <= scale <= 1e23
    and factor * top <= scale
  require value.abs() <= 5.0 * top
  claim (factor * value).abs() <= 6.0 * scale
}

proof fn slope_splits(m: F64, b: F64, j: F64, mean: F64, span: F64, scale: F64) {
  require 0.001 <= m <= 1e13 and 0.0 <= b <= 1e6 and -1e9 <= j <= 1e9 and -1e30 <= mean <= 1e30
  require 0.0 <= span <= 1e20 and 1e-14 <= scale <= 1e23
  require (m * (span * j)).abs() <= 6.0 * scale and (b * (span * mean)).abs() <= 6.0 * scale
  claim is_near(span * (m * j + b * mean), m * (span * j) + b * (span * mean), scale * 1e-13) by {
    cases j >= 0.0
    cases mean >= 0.0
  }
}

data Term { early: F64, late: F64, change: F64 }

spec fn Term.adds_up(self, scale: F64) -> Bool {
  @early.abs() <= 6.0 * scale
    and @late.abs() <= 6.0 * scale
    and @change.abs() <= 6.0 * scale
    and is_near(@late, @early + @change, scale * 1e-13)
}

proof fn terms_add(inertia: Term, drag: Term, f: F64, change: F64, scale: F64) {
  require 1e-14 <= scale <= 1e23
    and 0.0 <= f <= 1e6
    and f * 1000.0 <= scale
    and inertia.adds_up(scale)
    and drag.adds_up(scale)
  require is_near(change, inertia.change + drag.change, scale * 1e-13)

  spec early = inertia.early / 1000.0 + f + drag.early / 1000.0
  spec late = inertia.late / 1000.0 + f + drag.late / 1000.0
  claim if change >= -scale * 1e-13 { early <= late + scale * 1e-15 }
  claim if change <= scale * 1e-13 { late <= early + scale * 1e-15 }
}

// The force rises between two times if its slope does, and falls if that does.
proof fn force_follows_slope(load: Load, entry: State, from: F64, to: F64) {
  require load.is_in_range()
    and load.reaches(entry, from)
    and load.reaches(entry, to)
    and from <= to

  spec (scale, change) = (load.scale, (to - from) * load.slope(entry, from, to))
  spec (early, late) = (entry.after(from), entry.after(to))
  claim if change >= -scale * 1e-13 { load.force(early) <= load.force(late) + scale * 1e-15 }
  claim if change <= scale * 1e-13 { load.force(late) <= load.force(early) + scale * 1e-15 }

  spec (m, b, a, j) = (load.m, load.b, entry.acceleration, entry.jerk)
  spec (span, mean) = (to - from, a + j * (from + to) / 2.0)
  speed_changes(entry.speed, a, j, from, to, 2.0 * load.top_speed)
  acceleration_changes(a, j, from, to, load.top_acceleration)
  rates_are_finite(a, j, from, to)
  term_adds_up(m, early.acceleration, late.acceleration, span * j, load.top_acceleration, scale)
  term_adds_up(b, early.speed, late.speed, span * mean, load.top_speed, scale)
  slope_splits(m, b, j, mean, span, scale)
  spec inertia = Term {
    early: m * early.acceleration,
    late: m * late.acceleration,
    change: m * (span * j),
  }

  spec drag = Term { early: b * early.speed, late: b * late.speed, change: b * (span * mean) }
  terms_add(inertia, drag, load.f, change, scale)
}

proof fn rates_are_finite(a: F64, j: F64, from: F64, to: F64) {
  require 0.0 <= from <= to <= 1e20 and -1e9 <= j <= 1e9 and -2e9 <= a <= 2e9

  spec (span, mean) = (to - from, a + j * (from + to) / 2.0)
  claim 0.0 <= span <= 1e20
    and -1e30 <= mean <= 1e30
    and -1e50 <= span * mean <= 1e50
    and -1e50 <= span * j <= 1e50
}

proof fn term_adds_up(factor: F64, early: F64, late: F64, change: F64, top: F64, scale: F64) {
  require 0.0 <= factor <= 1e13
    and 1e-29 <= top <= 2e9
    and 1e-14 <= scale <= 1e23
    and factor * top <= scale
  require early.abs() <= 2.0 * top and late.abs() <= 2.0 * top and -1e50 <= change <= 1e50
  require is_near(late, early + change, top * 2e-14)
    or is_near(late, early + change, 2.0 * top * 2e-14)
  claim Term { early: factor * early, late: factor * late, change: factor * change }.adds_up(scale)

  prove is_near(late, early + change, top * 4.1e-14)
  prove change.abs() <= 5.0 * top

  term_is_small(factor, early, top, scale)
  term_is_small(factor, late, top, scale)
  term_is_small(factor, change, top, scale)
  prove is_near(factor * late, factor * early + factor * change, scale * 1e-13) by {
    cases early >= 0.0
    cases late >= 0.0
    cases change >= 0.0
  }
}

// With no jerk, or one that pushes harder, the slope only grows. So the force is highest at an end.
proof fn slope_grows(load: Load, entry: State, time: F64, end: F64) {
  require load.is_in_range()
    and 0.0 <= time <= end <= 1e20
    and 0.0 <= entry.jerk <= 1e9
    and -2e9 <= entry.acceleration <= 2e9

  spec (before, after) = (load.slope(entry, 0.0, time), load.slope(entry, time, end))
  claim (time - 0.0) * before <= load.scale * 1e-13 or (end - time) * after >= -load.scale * 1e-13

  prove entry.acceleration + entry.jerk * (0.0 + time) / 2.0
    <= entry.acceleration + entry.jerk * (time + end) / 2.0
  prove before <= after
}

// Otherwise the slope falls, and passes zero at the turning point.
proof fn turns(m: F64, b: F64, a: F64, j: F64) {
  require 0.001 <= m <= 1e13
    and 0.0 <= b <= 1e6
    and -1e9 <= j <= -1e-9
    and -2e9 <= a <= 2e9
    and b * a > m * -j

  spec turn = (b * a - m * -j) / (b * -j)
  claim 0.0 <= turn <= 1e48 and a >= 0.0 and b >= 1e-22
  claim is_near(b * -j * turn + m * -j, b * a, b * a * 2e-15)
}

proof fn rises_before_turn(load: Load, entry: State, time: F64, until: F64, turn: F64) {
  spec (m, b, a, j) = (load.m, load.b, entry.acceleration, entry.jerk)

  require load.is_in_range() and -1e9 <= j <= -1e-9 and 0.0 <= a <= 2e9 and b * a > m * -j
  require 0.0 <= time <= until <= 1e7
    and until <= turn <= 1e48
    and a * until <= 2.0 * load.top_speed
  require is_near(b * -j * turn + m * -j, b * a, b * a * 2e-15)

  claim (until - time) * load.slope(entry, time, until) >= -load.scale * 1e-13

  prove load.slope(entry, time, until) >= -(b * a * 1e-14)
  slack_is_small(load, a, until - time, until, load.slope(entry, time, until))
}

proof fn falls_after_turn(load: Load, entry: State, turn: F64, time: F64) {
  spec (m, b, a, j) = (load.m, load.b, entry.acceleration, entry.jerk)

  require load.is_in_range() and -1e9 <= j <= -1e-9 and 0.0 <= a <= 2e9 and b * a > m * -j
  require 0.0 <= turn <= time <= 1e7 and a * time <= 2.0 * load.top_speed
  require is_near(b * -j * turn + m * -j, b * a, b * a * 2e-15)

  claim (time - turn) * load.slope(entry, turn, time) <= load.scale * 1e-13

  prove load.slope(entry, turn, time) <= b * a * 1e-14
  prove 0.0 <= time - turn <= time
}

proof fn slack_is_small(load: Load, a: F64, span: F64, time: F64, slope: F64) {
  require load.is_in_range() and 0.0 <= span <= time <= 1e7 and -1e40 <= slope <= 1e40
  require 0.0 <= a <= 2e9 and a * time <= 2.0 * load.top_speed

  spec slack = load.b * a * 1e-14
  claim if slope <= slack { span * slope <= load.scale * 1e-13 }
  claim if slope >= -slack { span * slope >= -load.scale * 1e-13 }

  prove span * slack <= load.scale * 7e-14
  prove span * -slack == -(span * slack)
  if slope <= slack { prove span * slope <= span * slack }
  if slope >= -slack { prove span * slope >= span * -slack }
}

proof fn only_falls(load: Load, entry: State, time: F64) {
  spec (m, b, a, j) = (load.m, load.b, entry.acceleration, entry.jerk)

  require load.is_in_range()
    and -1e9 <= j <= -1e-9
    and -2e9 <= a <= 2e9
    and b * a <= m * -j
    and 0.0 <= time <= 1e7

  claim (time - 0.0) * load.slope(entry, 0.0, time) <= load.scale * 1e-13

  prove a + j * (0.0 + time) / 2.0 <= a
  prove b * (a + j * (0.0 + time) / 2.0) <= b * a
  prove m * -j == -(m * j)
  prove load.slope(entry, 0.0, time) <= 0.0
}

proof fn turning_point_is_inside(axis: Axis, motion: Motion, index: Int) {
  require 0 <= index < motion.segments.size

  spec (segment, entry) = (motion.segments[index], motion.segments[index].entry)
  claim 0.0 <= axis.turning_point(segment) <= segment.duration

  load_is_in_range(axis, motion.profile)
  segment_is_gentle(motion, index, 0.0)
  if entry.jerk < 0.0 and axis.drag * entry.acceleration > axis.effective_mass() * -entry.jerk {
    turns(axis.effective_mass(), axis.drag, entry.acceleration, entry.jerk)
  }
}

proof fn torque_is_finite(axis: Axis, motion: Motion, index: Int, time: F64) {
  require 0 <= index < motion.segments.size and 0.0 <= time <= motion.segments[index].duration

  spec state = motion.segments[index].entry.after(time)
  claim -1e20 <= load_on(axis, motion.profile).force(state) <= 1e20
    and -1e21 <= axis.torque(state) <= 1e21

  load_is_in_range(axis, motion.profile)
  segment_is_reached(axis, motion, index, time)
}

proof fn candidate_is_highest(axis: Axis, motion: Motion, index: Int, time: F64) {
  require 0 <= index < motion.segments.size and 0.0 <= time <= motion.segments[index].duration

  spec (load, segment) = (load_on(axis, motion.profile), motion.segments[index])
  spec (entry, end, turn) = (segment.entry, segment.duration, axis.turning_point(segment))
  spec (found, rounding) = (load.force(entry.after(time)), load.scale * 1e-15)
  claim found <= load.force(entry.after(0.0)) + rounding
    or found <= load.force(entry.after(turn)) + rounding
    or found <= load.force(entry.after(end)) + rounding

  spec (m, b, a, j) = (load.m, load.b, entry.acceleration, entry.jerk)
  load_is_in_range(axis, motion.profile)
  segment_is_gentle(motion, index, end)
  turning_point_is_inside(axis, motion, index)
  segment_is_reached(axis, motion, index, time)
  segment_is_reached(axis, motion, index, turn)
  segment_is_reached(axis, motion, index, end)
  if j >= 0.0 {
    slope_grows(load, entry, time, end)
    force_follows_slope(load, entry, 0.0, time)
    force_follows_slope(load, entry, time, end)
  } else if b * a <= m * -j {
    only_falls(load, entry, time)
    force_follows_slope(load, entry, 0.0, time)
  } else if time <= turn {
    turns(m, b, a, j)
    rises_before_turn(load, entry, time, turn, (b * a - m * -j) / (b * -j))
    force_follows_slope(load, entry, time, turn)
  } else {
    turns(m, b, a, j)
    falls_after_turn(load, entry, turn, time)
    force_follows_slope(load, entry, turn, time)
  }
}

// The force that this torque gives, with room for rounding.
spec fn most_force(torque: F64, radius: F64) -> F64 { torque / radius * (1.0 + 1e-15) + 1e-50 }

proof fn force_is_under(force: F64, torque: F64, radius: F64) {
  require -1e20 <= force <= 1e20
    and 0.0 <= torque <= 1e21
    and 1e-6 <= radius <= 2.0
    and not (force * radius > torque)
  claim force <= most_force(torque, radius) and 0.0 <= most_force(torque, radius) <= 2e27
}

proof fn candidates_are_under(axis: Axis, motion: Motion, index: Int, torque: F64) {
  require 0 <= index < motion.segments.size and 0.0 <= torque <= 1e21

  spec (load, segment, most) =
    (load_on(axis, motion.profile), motion.segments[index], most_force(torque, axis.radius()))
  spec (start, turn) = (segment.entry.after(0.0), segment.entry.after(axis.turning_point(segment)))

  require tops_candidates(axis, segment, torque)

  claim -1e20 <= load.force(start) <= most
    and -1e20 <= load.force(turn) <= most
    and -1e20 <= load.force(segment.exit()) <= most
  claim 0.0 <= most <= 2e27

  load_is_in_range(axis, motion.profile)
  turning_point_is_inside(axis, motion, index)
  torque_is_finite(axis, motion, index, 0.0)
  torque_is_finite(axis, motion, index, axis.turning_point(segment))
  torque_is_finite(axis, motion, index, segment.duration)
  force_is_under(load.force(start), torque, axis.radius())
  force_is_under(load.force(turn), torque, axis.radius())
  force_is_under(load.force(segment.exit()), torque, axis.radius())
}

// A force that's enough for the top acceleration, and for the top speed, dwarfs any rounding.
spec fn Load.is_met_by(self, force: F64) -> Bool {
  1e-18 <= force <= 2e27
    and @scale <= force * 2100.0
    and @m * @top_acceleration / 1000.0 <= force * (1.0 + 1e-11)
}

proof fn tops_need(load: Load, start: State, end: State, most: F64) {
  spec (top_speed, top_acceleration) = (load.top_speed, load.top_acceleration)

  require load.is_in_range() and 0.0 <= most <= 2e27 and load.allows(start) and load.allows(end)
  require load.scale == load.m * top_acceleration + load.f * 1000.0 + load.b * top_speed
  require start.acceleration >= top_acceleration and start.speed >= -top_speed * 1e-12
  require end.acceleration >= -top_acceleration * 1e-12 and end.speed >= top_speed * (1.0 - 1e-12)
  require load.force(start) <= most and load.force(end) <= most

  claim load.is_met_by(most)

  force_is_at_least(load, start, top_acceleration, -top_speed * 1e-12)
  force_is_at_least(load, end, -top_acceleration * 1e-12, top_speed * (1.0 - 1e-12))
  lows_need(load, most)
}

proof fn lows_need(load: Load, most: F64) {
  spec (top_speed, top_acceleration) = (load.top_speed, load.top_acceleration)

  require load.is_in_range() and 0.0 <= most <= 2e27
  require load.scale == load.m * top_acceleration + load.f * 1000.0 + load.b * top_speed
  require load.force(State { acceleration: top_acceleration, speed: -top_speed * 1e-12 }) <= most
  require load.force(State {
    acceleration: -top_acceleration * 1e-12,
    speed: top_speed * (1.0 - 1e-12),
  }) <= most

  claim load.is_met_by(most)
}

proof fn force_is_at_least(load: Load, state: State, acceleration: F64, speed: F64) {
  require load.is_in_range()
    and -4e9 <= acceleration <= state.acceleration <= 4e9
    and -4e9 <= speed <= state.speed <= 4e9
  claim load.force(State { acceleration, speed }) <= load.force(state)

  prove load.m * acceleration <= load.m * state.acceleration
  prove load.b * speed <= load.b * state.speed
  prove load.m * acceleration / 1000.0 + load.f <= load.m * state.acceleration / 1000.0 + load.f
}

proof fn braking_is_met(load: Load, most: F64) {
  require load.is_in_range() and load.is_met_by(most)

  spec hardest = State {
    acceleration: 0.0 - load.top_acceleration * (1.0 + 1e-12),
    speed: -load.top_speed * 1e-12,
  }

  claim load.force(hardest) >= -most * (1.0 + 2e-11)
}

proof fn torque_is_within(force: F64, candidate: F64, scale: F64, torque: F64, radius: F64) {
  spec most = most_force(torque, radius)

  require -1e20 <= force <= 1e20
    and 0.0 <= torque <= 1e21
    and 1e-6 <= radius <= 2.0
    and 1e-18 <= most
    and 1e-14 <= scale <= most * 2100.0
  require -1e20 <= candidate <= most and -most * (1.0 + 2e-11) <= force <= candidate + scale * 1e-15

  claim (force * radius).abs() <= torque * (1.0 + 1e-10)
}

proof fn segment_is_within(axis: Axis, motion: Motion, index: Int, time: F64, torque: F64) {
  require 0 <= index < motion.segments.size and 0.0 <= time <= motion.segments[index].duration

  spec (load, segment, most) =
    (load_on(axis, motion.profile), motion.segments[index], most_force(torque, axis.radius()))

  require 0.0 <= torque <= 1e21 and tops_candidates(axis, segment, torque) and load.is_met_by(most)

  claim axis.torque(segment.entry.after(time)).abs() <= torque * (1.0 + 1e-10)

  spec (state, rounding) = (segment.entry.after(time), load.scale * 1e-15)
  load_is_in_range(axis, motion.profile)
  segment_is_reached(axis, motion, index, time)
  torque_is_finite(axis, motion, index, time)
  candidate_is_highest(axis, motion, index, time)
  candidates_are_under(axis, motion, index, torque)
  braking_is_met(load, most)
  force_is_at_least(
    load,
    state,
    0.0 - load.top_acceleration * (1.0 + 1e-12),
    -load.top_speed * 1e-12,
  )
  spec (force, start, end) =
    (load.force(state), load.force(segment.entry.after(0.0)), load.force(segment.exit()))
  spec turn = load.force(segment.entry.after(axis.turning_point(segment)))
  spec highest = if force <= start + rounding {
    start
  } else if force <= end + rounding {
    end
  } else {
    turn
  }

  torque_is_within(force, highest, load.scale, torque, axis.radius())
}

proof fn easing_sets_the_scale(axis: Axis, motion: Motion, index: Int, torque: F64) {
  require 0 <= index < motion.segments.size and 0.0 <= torque <= 1e21

  spec (segment, profile) = (motion.segments[index], motion.profile)

  require segment.has_both_tops(profile) and tops_candidates(axis, segment, torque)

  claim load_on(axis, profile).is_met_by(most_force(torque, axis.radius())) and torque > 0.0

  load_is_in_range(axis, profile)
  turning_point_is_inside(axis, motion, index)
  segment_is_reached(axis, motion, index, 0.0)
  segment_is_reached(axis, motion, index, segment.duration)
  candidates_are_under(axis, motion, index, torque)
  tops_need(
    load_on(axis, profile),
    segment.entry.after(0.0),
    segment.exit(),
    most_force(torque, axis.radius()),
  )
}

proof fn moment_is_within(axis: Axis, motion: Motion, time: F64, torque: F64) {
  require 0.0 <= torque <= 1e21
    and load_on(axis, motion.profile).is_met_by(most_force(torque, axis.radius()))
  require every segment in motion.segments { tops_candidates(axis, segment, torque) }
  claim axis.torque_at(motion, time).abs() <= torque * (1.0 + 1e-10)

  if not (time >= motion.duration)
      and motion.segments.find_last_where(segment => segment.start <= time) is some(index) {
    spec segment = motion.segments[index]
    segment_is_gentle(motion, index, 0.0)
    segment_is_within(axis, motion, index, min(time - segment.start, segment.duration), torque)
  }
}

proof fn top_candidate_is_the_peak(axis: Axis, motion: Motion, torque: F64) {
  require 0.0 <= torque <= 1e21
    and every segment in motion.segments { tops_candidates(axis, segment, torque) }
  claim torque > 0.0 and axis.needs_at_most(motion, torque)

  reaches_its_tops(motion)
  if motion.segments.find_where(segment => segment.has_both_tops(motion.profile)) is some(index) {
    easing_sets_the_scale(axis, motion, index, torque)
  }

  prove every time: F64 { axis.torque_at(motion, time).abs() <= torque * (1.0 + 1e-10) } by {
    moment_is_within(axis, motion, time, torque)
  }
}
