// What a move asks of the motor. Torques are in newton meters.
import ./motion { Motion, Segment, State, is_near, is_slow, reaches_its_tops, segment_is_gentle }
import ./profile { Profile }

part proofs/torque

const tau = 6.283185307179586

// The motor drives the carriage through a screw or a belt, on a level rail.
pub data Axis {
  mass: F64,             // kg
  friction: F64,         // N
  drag: F64,             // N for each m/s
  travel_per_turn: F64,  // mm
  rotor_inertia: F64,    // kg·cm²
}
  where 0.001 <= mass <= 1e5
    and 0.0 <= friction <= 1e6
    and 0.0 <= drag <= 1e6
    and 0.01 <= travel_per_turn <= 1e4
    and 0.0 <= rotor_inertia <= 1e5

// The lever arm, in meters, that turns a force on the carriage into a torque at the motor.
pub fn Axis.radius(self) -> F64 { @travel_per_turn / 1000.0 / tau }

// The carriage's mass, plus the mass that would be as hard to speed up as the rotor is.
pub fn Axis.effective_mass(self) -> F64 { @mass + @rotor_inertia * 1e-4 / (@radius() * @radius()) }

pub fn Axis.rpm(self, speed: F64) -> F64 { speed / @travel_per_turn * 60.0 }

// This is for a carriage that's under way. Friction adds to the push, and helps with the braking.
pub fn Axis.torque(self, state: State) -> F64 {
  inertial_force = @effective_mass() * state.acceleration / 1000.0
  (inertial_force + @friction + @drag * state.speed / 1000.0) * @radius()
}

pub fn Axis.torque_at(self, motion: Motion, time: F64) -> F64 {
  // The peak's claims rest on this, so it mustn't leave out any moment of the move.
  claim if 0.0 <= time < motion.duration { identical(result, @torque(motion.state_at(time))) }

  if motion.segment_at(time) is none { 0.0 } else { @torque(motion.state_at(time)) }
}

pub data Peak { time: F64, state: State, torque: F64 }

// No moment of the move needs more torque than this, whether it's pushing or braking.
pub spec fn Axis.needs_at_most(self, motion: Motion, torque: F64) -> Bool {
  every time: F64 { @torque_at(motion, time).abs() <= torque * (1.0 + 1e-10) }
}

// Friction and drag make the push harder than the braking, so the peak is always a push.
pub fn Axis.peak(self, motion: Motion) -> Peak {
  claim @needs_at_most(motion, result.torque)

  // The move really does need that much.
  claim 0.0 < result.torque <= 1e21 and result.torque == @torque(result.state)
  claim any segment in motion.segments { passes_through(segment, result.state) }

  var peak = Peak { time: 0.0, state: State {}, torque: 0.0 }
  for done, segment in motion.segments {
    invariant is_found(self, motion, peak)

    // The peak so far is at least the torque at each earlier segment's ends and turning point.
    invariant every earlier in motion.segments[..done] {
      tops_candidates(self, earlier, peak.torque)
    }

    spec before = peak.torque
    proof turning_point_is_inside(self, motion, done)
    candidates = [0.0, @turning_point(segment), segment.duration]
    for tried, elapsed in candidates {
      invariant is_found(self, motion, peak) and peak.torque >= before
      invariant every i in 0..tried { @torque(segment.entry.after(candidates[i])) <= peak.torque }

      state = segment.entry.after(elapsed)
      torque = @torque(state)
      proof torque_is_finite(self, motion, done, elapsed)
      if torque > peak.torque { peak = Peak { time: segment.start + elapsed, state, torque } }
    }
  }

  proof top_candidate_is_the_peak(self, motion, peak.torque)
  peak
}

pub spec fn passes_through(segment: Segment, state: State) -> Bool {
  any elapsed: F64 {
    0.0 <= elapsed <= segment.duration and identical(segment.entry.after(elapsed), state)
  }
}

// While the acceleration eases off, drag can still grow faster, so the peak may be inside a phase.
fn Axis.turning_point(self, segment: Segment) -> F64 {
  entry = segment.entry
  (rising, falling) = (@drag * entry.acceleration, @effective_mass() * -entry.jerk)
  if entry.jerk >= 0.0 or rising <= falling { return 0.0 }
  min((rising - falling) / (@drag * -entry.jerk), segment.duration)
}

// The mean of the torque's square over part of a segment. That's a polynomial of degree four, for
// which Gauss's three-point rule is exact.
pub fn Axis.mean_square(self, segment: Segment, from: F64, to: F64) -> F64 {
  middle = (from + to) / 2.0
  reach = (to - from) / 2.0 * (0.6).sqrt()
  points = [(middle - reach, 5.0), (middle, 8.0), (middle + reach, 5.0)]
  points.sum(((time, weight)) => weight * @torque(segment.entry.after(time)).powi(2)) / 18.0
}

// The integral of the torque's square over the move, to which the winding's losses are
// proportional.
pub fn Axis.effort(self, motion: Motion) -> F64 {
  motion.segments.sum(segment => @mean_square(segment, 0.0, segment.duration) * segment.duration)
}
