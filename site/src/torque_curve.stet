// The torque that a motor has at each speed, and the moment at which a move comes closest to it.
import ./motion { Motion, Segment, State, easing_leads, segment_is_gentle }
import ./profile { Profile }
import ./torque { Axis, Peak, passes_through }

part proofs/torque_curve

// The motor has its peak torque up to one speed, and from there that falls in a straight line.
pub data TorqueCurve { peak_torque: F64, full_rpm: F64, highest_rpm: F64, last_torque: F64 }
  where 0.0 <= full_rpm <= 1e6
    and is_below(full_rpm, highest_rpm)
    and 1.0 <= highest_rpm <= 1e6
    and 0.0001 <= last_torque <= peak_torque <= 1e5

// No other float is this close to a speed of 1 or more, so this is just `<`, in a form that tells
// the prover how steep the line can be.
pub fn is_below(rpm: F64, highest_rpm: F64) -> Bool { highest_rpm - rpm >= 1e-16 }

// A move at exactly the highest speed can come out a rounding error above it.
pub fn TorqueCurve.reaches(self, rpm: F64) -> Bool { rpm <= @highest_rpm * (1.0 + 2e-12) }

// The torque that's lost for each rpm, along the sloping line.
fn TorqueCurve.slope(self) -> F64 { (@peak_torque - @last_torque) / (@highest_rpm - @full_rpm) }

// At low speeds, this goes on rising past the peak torque.
fn TorqueCurve.line_at(self, rpm: F64) -> F64 {
  @last_torque + @slope() * max(@highest_rpm - rpm, 0.0)
}

// This is for a speed that the motor reaches.
pub fn TorqueCurve.torque_at(self, rpm: F64) -> F64 { min(@peak_torque, @line_at(rpm)) }

// This is the straight line through the curve's two corners, with both axes stretched by `slack`.
pub spec fn TorqueCurve.is_under_line(self, rpm: F64, torque: F64, slack: F64) -> Bool {
  fall = (@peak_torque - @last_torque) / (@highest_rpm - @full_rpm)
  torque + fall * rpm <= (@last_torque + fall * @highest_rpm) * (1.0 + slack)
}

// No moment of the move is past the highest speed, or over the sloping line in either direction.
pub spec fn TorqueCurve.covers(self, axis: Axis, motion: Motion) -> Bool {
  every time: F64 {
    not (0.0 <= time < motion.duration) or @allows(axis, motion.state_at(time))
  }
}

spec fn TorqueCurve.allows(self, axis: Axis, state: State) -> Bool {
  rpm = axis.rpm(state.speed)
  rpm <= @highest_rpm * (1.0 + 1e-11) and @is_under_line(rpm, axis.torque(state).abs(), 1e-10)
}

// This state needs more torque than the motor has at its speed.
pub spec fn TorqueCurve.is_short_for(self, axis: Axis, state: State) -> Bool {
  axis.torque(state) > @peak_torque
    or not @is_under_line(axis.rpm(state.speed), axis.torque(state), -1e-14)
}

// The rpm and the torque at each end of the sloping line, and then where it has dropped to nothing.
pub fn TorqueCurve.corners(self) -> List<(F64, F64)> {
  [(@full_rpm, @peak_torque), (@highest_rpm, @last_torque), (@highest_rpm, 0.0)]
}

// What one moment of a move needs, and the torque that the motor has then.
pub data Demand { time: F64, state: State, rpm: F64, torque: F64, available: F64 }

pub fn Demand.share(self) -> F64 { @torque / @available }

pub fn Demand.is_met(self) -> Bool { @torque <= @available }

fn TorqueCurve.demand(self, axis: Axis, time: F64, state: State) -> Demand {
  rpm = axis.rpm(state.speed)
  Demand { time, state, rpm, torque: axis.torque(state), available: @torque_at(rpm) }
}

// The moment that needs the largest share of what the motor has, in a move that isn't too fast.
//
// Braking never needs more than the push did at the same speed. And until the push eases off, the
// torque only grows, while the motor has less and less. So against the sloping line, the tightest
// moment is in that phase, and against the flat one it's the peak.
pub fn TorqueCurve.tightest(self, axis: Axis, motion: Motion, peak: Peak) -> Demand {
  require @reaches(axis.rpm(motion.profile.top_speed()))
  proved require any segment in motion.segments { passes_through(segment, peak.state) }

  // If the motor has enough for this moment, it has for all of them. If not, it really falls short.
  claim if result.is_met() { @covers(axis, motion) } else { @is_short_for(axis, result.state) }
  claim any segment in motion.segments { passes_through(segment, result.state) }

  easing = motion.easing()
  at_peak = @demand(axis, peak.time, peak.state)
  least_spare = @before_end(axis, easing, @lead_of_least_spare(axis, easing))
  largest_share = @before_end(axis, easing, @lead_of_largest_share(axis, easing))
  found = tighter(tighter(at_peak, least_spare), largest_share)
  prove found.is_met() == (axis.torque(found.state) <= @torque_at(axis.rpm(found.state.speed)))
  proof least_spare_decides(self, axis, motion, easing)
  proof moment_keeps_to_limits(motion, found.state)
  proof unmet_is_short(self, axis, motion.profile, found.state)
  found
}

fn tighter(first: Demand, second: Demand) -> Demand {
  claim identical(result, first) or identical(result, second)
  claim result.is_met() == (first.is_met() and second.is_met())

  if first.is_met() != second.is_met() {
    return if first.is_met() { second } else { first }
  }

  if second.share() > first.share() { second } else { first }
}

// A lead is how long before the top speed a moment comes.
fn TorqueCurve.before_end(self, axis: Axis, easing: Segment, lead: F64) -> Demand {
  proved require 0.0 < easing.duration <= 1e7
  claim passes_through(easing, result.state)

  elapsed = easing.duration - if 0.0 <= lead < easing.duration { lead } else { easing.duration }
  @demand(axis, easing.start + elapsed, easing.entry.after(elapsed))
}

// These are the torques that go on each mm/s², and to drag and to the curve for each mm/s.
fn TorqueCurve.rates(self, axis: Axis) -> (F64, F64, F64) {
  arm = axis.radius() / 1000.0
  (axis.effective_mass() * arm, axis.drag * arm, @slope() * axis.rpm(1.0))
}

// If any moment is over the sloping line, the one with the least torque to spare is. That's what
// the verdict's proof rests on, since this formula is simple enough to follow through rounding.
fn TorqueCurve.lead_of_least_spare(self, axis: Axis, easing: Segment) -> F64 {
  (inertia, drag, loss) = @rates(axis)
  if (drag + loss) * easing.duration <= inertia { return easing.duration }
  min(inertia / (drag + loss), easing.duration)
}

// The torque and the line are both quadratics in the lead. Their ratio is highest at the positive
// root of 1 − linear × lead − loss × |jerk| × lead² / (2 × line).
fn TorqueCurve.lead_of_largest_share(self, axis: Axis, easing: Segment) -> F64 {
  (inertia, drag, loss) = @rates(axis)
  top = State { speed: easing.exit().speed }
  line = @line_at(axis.rpm(top.speed))
  linear = (drag + loss * axis.torque(top) / line) / inertia
  2.0 / (linear + (linear * linear + 2.0 * loss * -easing.entry.jerk / line).sqrt())
}
