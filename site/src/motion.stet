// Lays a profile out as phases in time, and says where the carriage is at any moment.
import ./profile { Profile }

pub table Phase   | label: Str   | jerk_sign: F64 {
  push_ramp_up    | "Ramp up"    | 1.0
  push_hold       | "Accelerate" | 0.0
  push_ramp_down  | "Ease off"   | -1.0
  cruise          | "Cruise"     | 0.0
  brake_ramp_up   | "Ramp brake" | -1.0
  brake_hold      | "Brake"      | 0.0
  brake_ramp_down | "Settle"     | 1.0
}

// A phase keeps its number from 1 to 7 when others are dropped.
pub fn Phase.number(self) -> Int { Int(self) + 1 }

pub fn Phase.title(self) -> Text { "{@number()} {@label}" }

pub fn Phase.duration_in(self, profile: Profile) -> F64 {
  match self {
    :cruise => profile.cruise
    :push_hold | :brake_hold => profile.hold
    else => profile.ramp
  }
}

pub data State { position: F64 = 0.0, speed: F64 = 0.0, acceleration: F64 = 0.0, jerk: F64 = 0.0 }

// Where this state leads if its jerk is kept up for some time.
pub fn State.after(self, time: F64) -> State {
  State {
    position: @position + time * (@speed + time * (@acceleration / 2.0 + time * @jerk / 6.0)),
    speed: @speed + time * (@acceleration + time * @jerk / 2.0),
    acceleration: @acceleration + time * @jerk,
    jerk: @jerk,
  }
}

pub data Segment { key phase: Phase, start: F64, duration: F64, entry: State }

pub fn Segment.end(self) -> F64 { @start + @duration }

// The segments are the phases that weren't dropped, in order.
pub type Motion {
  pub readonly segments: List<Segment>,
  pub readonly duration: F64,
  pub readonly distance: F64,
}

pub fn Motion.new(profile: Profile) -> Motion {
  var segments = List<Segment>(), start = 0.0, state = State {}
  for phase in Phase.all {
    duration = phase.duration_in(profile)
    if duration == 0.0 { continue }
    entry = State { ..state, jerk: phase.jerk_sign * profile.jerk }
    segments.push(Segment { phase, start, duration, entry })
    start += duration
    state = entry.after(duration)
  }

  Motion { segments, duration: profile.duration(), distance: profile.distance() }
}

// There is no segment before the move starts, or once it's over.
pub fn Motion.segment_at(self, time: F64) -> Segment? {
  if time >= @duration { return none }
  @segments.last_where(segment => segment.start <= time)
}

pub fn Motion.state_at(self, time: F64) -> State {
  segment = @segment_at(time)
    else return State { position: if time < 0.0 { 0.0 } else { @distance } }
  segment.entry.after(time - segment.start)
}
