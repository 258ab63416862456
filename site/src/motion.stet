// Lays a profile out as phases in time, and says where the carriage is at any moment.
import ./profile { Profile }

part proofs/cubic
part proofs/easing
part proofs/phases
part proofs/travel

// The sign of the acceleration is the one that the phase starts with.
pub table Phase   | label: Str   | jerk_sign: F64 | acceleration_sign: F64 {
  push_ramp_up    | "Ramp up"    | 1.0            | 0.0
  push_hold       | "Accelerate" | 0.0            | 1.0
  push_ramp_down  | "Ease off"   | -1.0           | 1.0
  cruise          | "Cruise"     | 0.0            | 0.0
  brake_ramp_up   | "Ramp brake" | -1.0           | 0.0
  brake_hold      | "Brake"      | 0.0            | -1.0
  brake_ramp_down | "Settle"     | 1.0            | -1.0
}

// A phase keeps its number from 1 to 7 when others are dropped.
pub fn Phase.number(self) -> Int { Int(self) + 1 }

pub fn Phase.title(self) -> Text { "{@number()} {@label}" }

pub fn Phase.duration_in(self, profile: Profile) -> F64 {
  match self {
    :cruise => profile.cruise
    :push_hold | :brake_hold => profile.hold
    else => profile.ramp
  }
}

pub data State { position: F64 = 0.0, speed: F64 = 0.0, acceleration: F64 = 0.0, jerk: F64 = 0.0 }

// Where this state leads if its jerk is kept up for some time.
pub fn State.after(self, time: F64) -> State {
  State {
    position: @position + time * (@speed + time * (@acceleration / 2.0 + time * @jerk / 6.0)),
    speed: @speed + time * (@acceleration + time * @jerk / 2.0),
    acceleration: @acceleration + time * @jerk,
    jerk: @jerk,
  }
}

fn Phase.entry(self, profile: Profile, position: F64, speed: F64) -> State {
  State {
    position,
    speed,
    acceleration: @acceleration_sign * profile.top_acceleration(),
    jerk: @jerk_sign * profile.jerk,
  }
}

pub spec fn is_near(found: F64, ideal: F64, slack: F64) -> Bool {
  ideal - slack <= found <= ideal + slack
}

// It isn't going backward, and is within the profile's top speed, acceleration and jerk.
pub spec fn State.keeps_to(self, profile: Profile) -> Bool {
  -profile.top_speed() * 1e-12 <= @speed <= profile.top_speed() * (1.0 + 1e-12)
    and is_near(@acceleration, 0.0, profile.top_acceleration() * (1.0 + 1e-12))
    and is_near(@jerk, 0.0, profile.jerk)
}

pub data Segment { key phase: Phase, start: F64, duration: F64, entry: State }

pub fn Segment.end(self) -> F64 { @start + @duration }

pub fn Segment.exit(self) -> State { @entry.after(@duration) }

// The segments are the phases that weren't dropped, in order.
pub type Motion {
  pub readonly profile: Profile,
  pub readonly segments: List<Segment>,
  pub readonly duration: F64,
  pub readonly distance: F64,
}
  claim identical(@duration, @profile.duration()) and identical(@distance, @profile.distance())
  claim 1 <= @segments.size <= 7 and every segment in @segments { segment.follows(@profile) }
  claim @segments.map(segment => segment.phase)
    == Phase.all.filter(phase => phase.duration_in(@profile) > 0.0)
  claim is_unbroken(@segments, @profile)
  claim @segments[@segments.size - 1].arrives(@profile)

// The first segment starts from rest, and each other takes over where the one before leaves off.
spec fn is_unbroken(segments: [Segment], profile: Profile) -> Bool {
  segments[0].starts_at(0.0, State {}, profile) and every i in 1..segments.size {
    segments[i].starts_at(segments[i - 1].end(), segments[i - 1].exit(), profile)
  }
}

spec fn Segment.starts_at(self, time: F64, state: State, profile: Profile) -> Bool {
  identical((@start, @entry.position, @entry.speed), (time, state.position, state.speed))
    and is_near(state.acceleration, @entry.acceleration, profile.top_acceleration() * 1e-12)
}

// The curve itself comes to rest on the distance, and on time, so it doesn't jump when it's over.
spec fn Segment.arrives(self, profile: Profile) -> Bool {
  is_near(@end(), profile.duration(), profile.duration() * 2e-14)
    and is_near(@exit().position, profile.distance(), profile.distance() * 4e-12)
    and is_near(@exit().speed, 0.0, profile.top_speed() * 1e-12)
    and is_near(@exit().acceleration, 0.0, profile.top_acceleration() * 1e-12)
}

pub fn Motion.new(profile: Profile) -> Motion {
  claim identical(result.profile, profile)

  var segments = List<Segment>(), start = 0.0, state = State {}
  for done, phase in Phase.all {
    invariant is_on_course(profile, done, start, state.position, state.speed)
    invariant is_ready_after(profile, done, state)
    invariant is_laid_out(profile, done, segments, start, state)
    invariant segments.map(segment => segment.phase)
      == Phase.all[..done].filter(kept => kept.duration_in(profile) > 0.0)

    prove Int(phase) == done
    proof phase_hands_over(profile, phase, state)
    duration = phase.duration_in(profile)
    if duration == 0.0 {
      proof dropped_stays_on_course(profile, phase, start, state.position, state.speed)
      continue
    }

    proof phase_stays_on_course(profile, phase, start, state.position, state.speed)
    entry = phase.entry(profile, state.position, state.speed)
    segments.push(Segment { phase, start, duration, entry })
    start += duration
    state = entry.after(duration)
  }

  proof course_arrives(profile, start, state)
  Motion { profile, segments, duration: profile.duration(), distance: profile.distance() }
}

// Every move has this phase, which takes it from its top acceleration to its top speed.
pub fn Motion.easing(self) -> Segment {
  claim @is_easing(result) and any segment in @segments { identical(segment, result) }

  @segments.first_where(segment => segment.phase == :push_ramp_down) else panic("a ramp is missing")
}

// There is no segment before the move starts, or once it's over.
pub fn Motion.segment_at(self, time: F64) -> Segment? {
  if time >= @duration { return none }
  @segments.last_where(segment => segment.start <= time)
}

pub fn Motion.state_at(self, time: F64) -> State {
  claim result.keeps_to(@profile)

  segment = @segment_at(time)
    else return State { position: if time < 0.0 { 0.0 } else { @distance } }

  // The last segment can end a rounding error before the move does.
  elapsed = min(time - segment.start, segment.duration)
  proof segment_is_in_range(@profile, segment)
  proof segment_keeps_to_limits(@profile, segment, elapsed)
  segment.entry.after(elapsed)
}

// With round numbers, a tick often falls just on the start of a ramp. That can be so short that a
// rounding error in the time would show in the acceleration, so such a time is taken as the start.
pub fn Motion.state_at_tick(self, time: F64) -> State {
  claim result.keeps_to(@profile)
  claim identical(result, @state_at(time)) or any segment in @segments {
    identical(result, segment.entry) and (segment.start - time).abs() <= time * 2e-15
  }

  starting = @segments.first_where(segment => (segment.start - time).abs() <= time * 2e-15)
    else return @state_at(time)

  proof entry_keeps_to_limits(@profile, starting)
  starting.entry
}

// Between any two moments, the carriage doesn't go backward, or further than its top speed allows.
pub proof fn never_jumps(motion: Motion, from: F64, to: F64) {
  require 0.0 <= from <= to <= 1e30

  spec (early, late) = (motion.state_at(from).position, motion.state_at(to).position)
  spec rounding = motion.profile.distance() * 2e-11
  claim -rounding <= late - early <= motion.profile.top_speed() * (to - from) + rounding

  time_precedes(motion, from, to)
  lag_limits_travel(early, late, from, to, motion.profile)
}

pub proof fn averages_half_its_top_speed(motion: Motion) {
  claim motion.profile.top_speed() * motion.duration <= 2.01 * motion.distance
  claim 1e-19 <= motion.duration <= 1e21

  exact_is_in_range(motion.profile, 0)
}

pub proof fn starts_at_zero(motion: Motion) {
  claim motion.state_at(0.0).position == 0.0

  spec first = motion.segments[0]
  if motion.index_at(0.0) > 0 { only_the_first_starts_at_zero(motion, motion.index_at(0.0)) }
  segment_is_in_range(motion.profile, first)
  prove first.follows(motion.profile)
  phase_is_gentle(motion.profile, first.phase, 0.0)
  no_time_no_travel(first.entry, min(0.0 - first.start, first.duration))
}

// It never passes either stop, and it has all but arrived by the time that the move is all but
// over.
pub proof fn stays_between_stops(motion: Motion, time: F64) {
  require 0.0 <= time <= 1e30

  spec (position, distance) = (motion.state_at(time).position, motion.distance)
  claim -distance * 2.1e-11 <= position <= distance * (1.0 + 2.1e-11)
  claim if time >= motion.duration * (1.0 - 2e-12) { position >= distance * (1.0 - 2.8e-11) }

  starts_at_zero(motion)
  never_jumps(motion, 0.0, time)
  exact_is_in_range(motion.profile, 0)
  if time < motion.duration {
    never_jumps(motion, time, motion.duration)
    ends_bound_position(motion.profile, motion.state_at(0.0).position, position, time)
  }
}
