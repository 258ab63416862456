// Finds the quickest move from rest to rest. Lengths are in millimeters, and times in seconds.
//
// The move has up to seven phases, but it's symmetric, so three times describe it: each of the four
// ramps of acceleration, each of the two holds at the top acceleration, and the cruise between.

// Every distance and limit that the form accepts is well inside this range.
pub type Magnitude = F64 where 1e-9 <= it <= 1e9

pub data Limits { speed: Magnitude, acceleration: Magnitude, jerk: Magnitude }

pub data Profile { jerk: F64, ramp: F64, hold: F64, cruise: F64 }

// Which of the phases that can be dropped a move still has.
pub type Shape = full | no_cruise | no_hold | ramps_only

pub fn Profile.top_acceleration(self) -> F64 { @jerk * @ramp }

pub fn Profile.top_speed(self) -> F64 { @top_acceleration() * (@ramp + @hold) }

pub fn Profile.distance(self) -> F64 { @top_speed() * (2.0 * @ramp + @hold + @cruise) }

pub fn Profile.duration(self) -> F64 { 4.0 * @ramp + 2.0 * @hold + @cruise }

pub fn Profile.shape(self) -> Shape {
  match (@hold > 0.0, @cruise > 0.0) {
    (true, true) => :full
    (true, false) => :no_cruise
    (false, true) => :no_hold
    (false, false) => :ramps_only
  }
}

// Each phase in turn lasts until a limit is reached or the distance runs out.
pub fn quickest(distance: Magnitude, limits: Limits) -> Profile {
  // No limit is broken by more than rounding, and no phase runs backward in time.
  claim result.jerk == limits.jerk
  claim result.top_acceleration() <= limits.acceleration * (1.0 + 1e-12)
  claim result.top_speed() <= limits.speed * (1.0 + 1e-12)
  claim result.ramp > 0.0 and result.hold >= 0.0 and result.cruise >= 0.0

  // The move arrives, and it only stays at an acceleration or a speed because that is the limit.
  tested claim (result.distance() - distance).abs() <= distance * 1e-12
  tested claim result.hold == 0.0
    or result.top_acceleration() >= limits.acceleration * (1.0 - 1e-12)
  tested claim result.cruise == 0.0 or result.top_speed() >= limits.speed * (1.0 - 1e-12)

  ramp = longest_ramp(distance, limits)
  hold = longest_hold(distance, limits, ramp)
  speed = limits.jerk * ramp * (ramp + hold)
  cruise = time_left(distance / speed, 2.0 * ramp + hold)
  Profile { jerk: limits.jerk, ramp, hold, cruise }
}

fn longest_ramp(distance: Magnitude, limits: Limits) -> F64 {
  claim 1e-19 <= result <= 1e10
  claim limits.jerk * result <= limits.acceleration * (1.0 + 1e-14)
  claim limits.jerk * result * result <= limits.speed * (1.0 + 1e-14)

  by_acceleration = limits.acceleration / limits.jerk
  by_speed = (limits.speed / limits.jerk).sqrt()
  by_distance = (distance / (2.0 * limits.jerk)).cbrt()

  // The prover can't follow `cbrt`, and this is all that it needs to know about the answer.
  if not (by_distance >= 1e-7) { panic("the cube root is too small") }
  min(by_acceleration, min(by_speed, by_distance))
}

fn longest_hold(distance: Magnitude, limits: Limits, ramp: F64) -> F64 {
  require 1e-19 <= ramp <= 1e10
  require limits.jerk * ramp * ramp <= limits.speed * (1.0 + 1e-14)
  claim 0.0 <= result <= 1e38
  claim limits.jerk * ramp * (ramp + result) <= limits.speed * (1.0 + 1e-13)

  acceleration = limits.jerk * ramp
  by_speed = limits.speed / acceleration
  by_distance = ((ramp * ramp + 4.0 * distance / acceleration).sqrt() - ramp) / 2.0
  time_left(min(by_speed, by_distance), ramp)
}

// A phase with no room can still come out a rounding error long, and must be dropped all the same.
fn time_left(available: F64, used: F64) -> F64 {
  if available > used * (1.0 + 1e-13) { available - used } else { 0.0 }
}
