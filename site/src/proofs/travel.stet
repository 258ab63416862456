// Shows that the curve never falls back or outruns its top speed, within a segment and then across
// any number of them.
part of motion

// `lag` is how far the carriage is behind one that had gone at top speed from the start.
data Progress { position: F64, lag: F64 }

spec fn progress(profile: Profile, time: F64, position: F64) -> Progress {
  Progress { position, lag: profile.top_speed() * time - position }
}

spec fn Segment.progress(self, profile: Profile, elapsed: F64) -> Progress {
  progress(profile, @start + elapsed, @entry.after(elapsed).position)
}

// Neither number falls, by more than so many parts in 1e12 of the distance.
spec fn precedes(early: Progress, late: Progress, distance: F64, parts: Int) -> Bool {
  is_at_most(early.position, late.position, distance, parts)
    and is_at_most(early.lag, late.lag, distance, parts)
}

spec fn is_at_most(low: F64, high: F64, distance: F64, parts: Int) -> Bool {
  1e-10 <= distance <= 2e9
    and low.abs() <= 20.0 * distance
    and high.abs() <= 20.0 * distance
    and low <= high + distance * (F64(parts) * 1e-12 - 1e-13)
}

proof fn chains(a: Progress, b: Progress, c: Progress, distance: F64, first: Int, second: Int) {
  require 1 <= first <= 20 and 1 <= second <= 20
  require precedes(a, b, distance, first) and precedes(b, c, distance, second)
  claim precedes(a, c, distance, first + second)
}

proof fn within_segment(profile: Profile, segment: Segment, from: F64, to: F64) {
  require segment.follows(profile) and 0.0 <= from <= to <= segment.duration
  claim precedes(
    segment.progress(profile, from),
    segment.progress(profile, to),
    profile.distance(),
    1,
  )
  claim segment.entry.after(to).position.abs() <= 5.0 * (3.0 * profile.distance())

  spec (phase, entry, start) = (segment.phase, segment.entry, segment.start)
  spec (top, distance) = (profile.top_speed(), profile.distance())
  spec gain = (to - from) * (entry.speed + rise_in(profile, phase, from, to))
  spec leg = Leg { start: entry.after(from).position, gain, end: entry.after(to).position }
  course_is_in_range(profile, Int(phase), start, entry.position, entry.speed)
  exact_is_in_range(profile, 0)
  phase_travels(profile, phase, entry.position, entry.speed, from, to)
  phase_is_short(profile, phase, to)
  pacer_advances(top, start, from, to, profile.duration(), distance)
  leg_precedes(
    leg,
    Leg { start: top * (start + from), gain: top * (to - from), end: top * (start + to) },
    distance,
  )
}

proof fn pacer_advances(top: F64, start: F64, from: F64, to: F64, duration: F64, distance: F64) {
  require 1e-29 <= top <= 2e9 and 1e-10 <= distance <= 2e9 and 0.0 <= duration <= 1e21
  require 0.0 <= start <= duration * 1.1 and top * duration <= 2.01 * distance
  require 0.0 <= from <= to <= 1e20 and top * to <= distance * 1.01
  claim 0.0 <= top * (start + from) <= 4.0 * distance
    and 0.0 <= top * (start + to) <= 4.0 * distance
  claim 0.0 <= top * (to - from) <= 4.0 * distance
  claim top * (start + from) + top * (to - from) <= top * (start + to) + distance * 1e-14

  prove to - from >= 0.0
  prove top * start <= 2.3 * distance
  prove top * from <= top * to
}

proof fn leg_precedes(leg: Leg, pacer: Leg, distance: F64) {
  require 1e-10 <= distance <= 2e9 and leg.gain.abs() <= 3.0 * distance
  require leg.start.abs() <= 5.0 * (3.0 * distance) and leg.end.abs() <= 5.0 * (3.0 * distance)
  require 0.0 <= pacer.start <= 4.0 * distance and 0.0 <= pacer.end <= 4.0 * distance
  require 0.0 <= pacer.gain <= 4.0 * distance
    and pacer.start + pacer.gain <= pacer.end + distance * 1e-14
  require is_near(leg.end, leg.start + leg.gain, 3.0 * distance * 4e-14)
  require -distance * 3e-13 <= leg.gain <= pacer.gain + distance * 3e-13
  claim is_at_most(leg.start, leg.end, distance, 1)
  claim is_at_most(pacer.start - leg.start, pacer.end - leg.end, distance, 1)
}

proof fn across_join(profile: Profile, earlier: Segment, later: Segment, elapsed: F64) {
  require later.follows(profile) and later.starts_at(earlier.end(), earlier.exit(), profile)
  require 0.0 <= elapsed <= later.duration
  claim precedes(
    earlier.progress(profile, earlier.duration),
    later.progress(profile, elapsed),
    profile.distance(),
    1,
  )

  course_is_in_range(
    profile,
    Int(later.phase),
    later.start,
    later.entry.position,
    later.entry.speed,
  )
  phase_is_gentle(profile, later.phase, 0.0)
  mean_speed_is_within(profile, later.phase, later.entry.speed, 0.0, 0.0)
  no_time_no_travel(later.entry, 0.0)
  within_segment(profile, later, 0.0, elapsed)
  segment_is_in_range(profile, later)
  same_progress(profile, later.start, later.entry.position, later.entry.after(0.0).position)
}

proof fn same_progress(profile: Profile, time: F64, position: F64, same: F64) {
  require 0.0 <= time <= 1e21 and position.abs() <= 1e10 and same == position
  claim progress(profile, time + 0.0, same) == progress(profile, time, position)

  prove time + 0.0 == time
  prove profile.top_speed() * (time + 0.0) <= profile.top_speed() * time
  prove profile.top_speed() * (time + 0.0) >= profile.top_speed() * time
  prove progress(profile, time + 0.0, same).lag <= progress(profile, time, position).lag
  prove progress(profile, time + 0.0, same).lag >= progress(profile, time, position).lag
}

proof fn across_segments(motion: Motion, first: Int, from: F64, last: Int, to: F64) {
  spec (profile, segments) = (motion.profile, motion.segments)

  require 0 <= first <= last < segments.size and (first < last or from <= to)
  require 0.0 <= from <= segments[first].duration and 0.0 <= to <= segments[last].duration

  spec (early, late) =
    (segments[first].progress(profile, from), segments[last].progress(profile, to))
  claim precedes(early, late, profile.distance(), last - first + 1)

  decreases last

  if first == last {
    within_segment(profile, segments[first], from, to)
  } else {
    spec previous = segments[last - 1]
    across_segments(motion, first, from, last - 1, previous.duration)
    across_join(profile, previous, segments[last], to)
    chains(
      early,
      previous.progress(profile, previous.duration),
      late,
      profile.distance(),
      last - first,
      1,
    )
  }
}

// The segment that the carriage is in, or was last in, and how long it has spent there.
spec fn Motion.index_at(self, time: F64) -> Int {
  if time >= @duration { return @segments.size - 1 }
  @segments.find_last_where(segment => segment.start <= time) else 0
}

spec fn Motion.elapsed_at(self, time: F64) -> F64 {
  segment = @segments[@index_at(time)]
  if time >= @duration { segment.duration } else { min(time - segment.start, segment.duration) }
}

spec fn Motion.progress(self, time: F64) -> Progress {
  progress(@profile, min(time, @duration), @state_at(time).position)
}

proof fn place_is_near(motion: Motion, time: F64) {
  require 0.0 <= time <= 1e30

  spec (index, elapsed) = (motion.index_at(time), motion.elapsed_at(time))
  spec (profile, segment) = (motion.profile, motion.segments[index])
  spec (found, placed) = (motion.progress(time), segment.progress(profile, elapsed))
  claim 0 <= index < motion.segments.size and 0.0 <= elapsed <= segment.duration
  claim precedes(found, placed, profile.distance(), 5)
  claim precedes(placed, found, profile.distance(), 5)

  spec (duration, distance) = (profile.duration(), profile.distance())
  spec position = segment.entry.after(elapsed).position
  segment_is_in_range(profile, segment)
  exact_is_in_range(profile, 0)
  if time < duration {
    prove segment.start <= time
    prove index == motion.segments.size - 1 or time < segment.end()
    clock_is_near(segment.start, segment.duration, time, duration)
    prove identical(motion.state_at(time).position, position)
  }

  within_segment(profile, segment, elapsed, elapsed)
  pacers_are_near(
    profile.top_speed(),
    segment.start + elapsed,
    min(time, duration),
    duration,
    distance,
  )
  near_precedes(profile, segment.start + elapsed, position, min(time, duration), found.position)
}

proof fn clock_is_near(start: F64, length: F64, time: F64, duration: F64) {
  require 1e-19 <= duration <= 1e21 and 0.0 <= start <= time < duration and 0.0 <= length <= 1e20
  require time < start + length or is_near(start + length, duration, duration * 2e-14)

  spec elapsed = min(time - start, length)
  claim 0.0 <= elapsed <= length and is_near(start + elapsed, time, duration * 3e-14)
}

proof fn pacers_are_near(top: F64, found: F64, time: F64, duration: F64, distance: F64) {
  require 1e-29 <= top <= 2e9 and 1e-10 <= distance <= 2e9 and 1e-19 <= duration <= 1e21
  require top * duration <= 2.01 * distance and 0.0 <= time <= duration and 0.0 <= found <= 2e21
  require is_near(found, time, duration * 3e-14) or is_near(found, time, duration * 2e-14)
  claim is_near(top * found, top * time, distance * 1e-13)
  claim 0.0 <= top * time <= 3.0 * distance and 0.0 <= top * found <= 3.0 * distance
}

proof fn near_precedes(profile: Profile, time: F64, position: F64, other_time: F64, other: F64) {
  spec (pacer, other_pacer) = (profile.top_speed() * time, profile.top_speed() * other_time)
  spec (one, two) = (progress(profile, time, position), progress(profile, other_time, other))
  spec distance = profile.distance()

  require position.abs() <= 5.0 * (3.0 * distance) and is_near(pacer, other_pacer, distance * 1e-13)
  require 0.0 <= pacer <= 3.0 * distance and 0.0 <= other_pacer <= 3.0 * distance
  require identical(position, other)
    or (is_near(position, distance, distance * 4e-12) and identical(other, distance))

  claim precedes(one, two, distance, 5) and precedes(two, one, distance, 5)

  near_is_at_most(position, other, pacer, other_pacer, distance)
}

proof fn near_is_at_most(position: F64, other: F64, pacer: F64, other_pacer: F64, distance: F64) {
  require 1e-10 <= distance <= 2e9 and position.abs() <= 5.0 * (3.0 * distance)
  require identical(position, other)
    or (is_near(position, distance, distance * 4e-12) and identical(other, distance))
  require 0.0 <= pacer <= 3.0 * distance
    and 0.0 <= other_pacer <= 3.0 * distance
    and is_near(pacer, other_pacer, distance * 1e-13)
  claim is_at_most(position, other, distance, 5) and is_at_most(other, position, distance, 5)
  claim is_at_most(pacer - position, other_pacer - other, distance, 5)
  claim is_at_most(other_pacer - other, pacer - position, distance, 5)
}

proof fn time_precedes(motion: Motion, from: F64, to: F64) {
  require 0.0 <= from <= to <= 1e30
  claim precedes(motion.progress(from), motion.progress(to), motion.profile.distance(), 17)

  spec (profile, distance) = (motion.profile, motion.profile.distance())
  spec (first, since) = (motion.index_at(from), motion.elapsed_at(from))
  spec (last, until) = (motion.index_at(to), motion.elapsed_at(to))
  place_is_near(motion, from)
  place_is_near(motion, to)
  places_are_in_order(motion, from, to)
  across_segments(motion, first, since, last, until)
  spec (early, late) = (
    motion.segments[first].progress(profile, since),
    motion.segments[last].progress(profile, until),
  )
  chains(motion.progress(from), early, late, distance, 5, last - first + 1)
  chains(motion.progress(from), late, motion.progress(to), distance, last - first + 6, 5)
  at_most_loosens(
    motion.progress(from).position,
    motion.progress(to).position,
    distance,
    last - first + 11,
  )
}

proof fn at_most_loosens(low: F64, high: F64, distance: F64, parts: Int) {
  require 1 <= parts <= 17 and is_at_most(low, high, distance, parts)
  claim is_at_most(low, high, distance, 17)
}

proof fn places_are_in_order(motion: Motion, from: F64, to: F64) {
  require 0.0 <= from <= to <= 1e30

  spec (first, since) = (motion.index_at(from), motion.elapsed_at(from))
  spec (last, until) = (motion.index_at(to), motion.elapsed_at(to))
  claim first < last or (first == last and since <= until)

  segment_is_in_range(motion.profile, motion.segments[first])
  if first == last and from < motion.duration {
    prove motion.segments[first].start <= from
    elapsed_grows(motion.segments[first].start, motion.segments[first].duration, from, to)
  }
}

proof fn elapsed_grows(start: F64, length: F64, from: F64, to: F64) {
  require 0.0 <= start <= from <= to <= 1e30 and 0.0 <= length <= 1e20
  claim min(from - start, length) <= min(to - start, length) <= length
}

proof fn lag_limits_travel(early: F64, late: F64, from: F64, to: F64, profile: Profile) {
  spec (top, duration, distance) = (profile.top_speed(), profile.duration(), profile.distance())

  require 0.0 <= from <= to <= 1e30
  require precedes(
    progress(profile, min(from, duration), early),
    progress(profile, min(to, duration), late),
    distance,
    17,
  )

  claim -(distance * 2e-11) <= late - early <= top * (to - from) + distance * 2e-11

  pacer_is_capped(top, from, to, duration, distance)
  travel_is_within(
    early,
    late,
    Leg { start: top * min(from, duration), gain: top * (to - from), end: top * min(to, duration) },
    distance,
  )
}

proof fn pacer_is_capped(top: F64, from: F64, to: F64, duration: F64, distance: F64) {
  require 1e-29 <= top <= 2e9 and 1e-10 <= distance <= 2e9 and 1e-19 <= duration <= 1e21
  require top * duration <= 2.01 * distance and 0.0 <= from <= to <= 1e30

  spec (start, gain, end) = (top * min(from, duration), top * (to - from), top * min(to, duration))
  claim 0.0 <= start <= 3.0 * distance and 0.0 <= end <= 3.0 * distance and 0.0 <= gain <= 1e40
  claim end <= start + gain + distance * 1e-14
}

proof fn travel_is_within(early: F64, late: F64, pacer: Leg, distance: F64) {
  require 0.0 <= pacer.start <= 3.0 * distance and 0.0 <= pacer.end <= 3.0 * distance
  require 0.0 <= pacer.gain <= 1e40 and pacer.end <= pacer.start + pacer.gain + distance * 1e-14
  require is_at_most(early, late, distance, 17)
    and is_at_most(pacer.start - early, pacer.end - late, distance, 17)
  claim -(distance * 2e-11) <= late - early <= pacer.gain + distance * 2e-11
}

proof fn only_the_first_starts_at_zero(motion: Motion, index: Int) {
  require 1 <= index < motion.segments.size
  claim motion.segments[index].start > 0.0

  spec previous = motion.segments[index - 1]
  segment_is_in_range(motion.profile, previous)
  sum_is_positive(previous.start, previous.duration)
}

proof fn sum_is_positive(start: F64, length: F64) {
  require 0.0 <= start <= 1e21 and 0.0 < length <= 1e20
  claim start + length > 0.0
}

proof fn ends_bound_position(profile: Profile, start: F64, position: F64, time: F64) {
  spec (top, duration, distance) = (profile.top_speed(), profile.duration(), profile.distance())

  require start == 0.0 and 0.0 <= time < duration and top * duration <= 2.01 * distance
  require -(distance * 2e-11) <= position - start
  require -(distance * 2e-11) <= distance - position <= top * (duration - time) + distance * 2e-11

  claim -distance * 2.1e-11 <= position <= distance * (1.0 + 2.1e-11)
  claim if time >= duration * (1.0 - 2e-12) { position >= distance * (1.0 - 2.8e-11) }

  prove -1e10 <= position <= 1e10
  if time >= duration * (1.0 - 2e-12) {
    little_is_left(top, time, duration, distance)
    nearly_there(position, top * (duration - time), distance)
  }
}

proof fn little_is_left(top: F64, time: F64, duration: F64, distance: F64) {
  require 1e-29 <= top <= 2e9 and 1e-10 <= distance <= 2e9 and 1e-19 <= duration <= 1e21
  require top * duration <= 2.01 * distance and duration * (1.0 - 2e-12) <= time < duration
  claim 0.0 <= top * (duration - time) <= distance * 5e-12
}

proof fn nearly_there(position: F64, left: F64, distance: F64) {
  require 1e-10 <= distance <= 2e9 and -1e10 <= position <= 1e10 and 0.0 <= left <= distance * 5e-12
  require distance - position <= left + distance * 2e-11
  claim position >= distance * (1.0 - 2.8e-11)
}
