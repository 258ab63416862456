// Finds the quickest move from rest to rest. Lengths are in millimeters, and times in seconds.
//
// The move has up to seven phases, but it's symmetric, so three times describe it: each of the four
// ramps of acceleration, each of the two holds at the top acceleration, and the cruise between.
part proofs/profile

// Every distance and limit that the form accepts is well inside this range.
pub type Magnitude = F64 where 1e-9 <= it <= 1e9

pub data Limits { speed: Magnitude, acceleration: Magnitude, jerk: Magnitude }

pub type Profile {
  pub readonly jerk: Magnitude,
  pub readonly ramp: F64,
  pub readonly hold: F64,
  pub readonly cruise: F64,
}
  // No phase runs backward in time, and nothing that's worked out from a profile can overflow.
  claim 1e-19 <= @ramp <= 1e7 and 0.0 <= @hold <= 1e19 and 0.0 <= @cruise <= 1e20
  claim 1e-10 <= @jerk * @ramp <= 2e9
  claim 1e-29 <= @jerk * @ramp * (@ramp + @hold) <= 2e9
  claim 1e-10 <= @jerk * @ramp * (@ramp + @hold) * (2.0 * @ramp + @hold + @cruise) <= 2e9

// Which of the phases that can be dropped a move still has.
pub type Shape = full | no_cruise | no_hold | ramps_only

pub fn Profile.top_acceleration(self) -> F64 { @jerk * @ramp }

pub fn Profile.top_speed(self) -> F64 { @top_acceleration() * (@ramp + @hold) }

pub fn Profile.distance(self) -> F64 { @top_speed() * (2.0 * @ramp + @hold + @cruise) }

pub fn Profile.duration(self) -> F64 { 4.0 * @ramp + 2.0 * @hold + @cruise }

pub fn Profile.shape(self) -> Shape {
  match (@hold > 0.0, @cruise > 0.0) {
    (true, true) => :full
    (true, false) => :no_cruise
    (false, true) => :no_hold
    (false, false) => :ramps_only
  }
}

pub spec fn Profile.is_plan_for(self, distance: F64, limits: Limits) -> Bool {
  // No limit is broken by more than rounding, and the move arrives.
  is_allowed = @jerk == limits.jerk
    and @top_acceleration() <= limits.acceleration * (1.0 + 1e-12)
    and @top_speed() <= limits.speed * (1.0 + 1e-12)
    and (@distance() - distance).abs() <= distance * 1e-12

  // It only stays at an acceleration or a speed because that is the limit.
  is_allowed
    and (@hold == 0.0 or @top_acceleration() >= limits.acceleration * (1.0 - 1e-12))
    and (@cruise == 0.0 or @top_speed() >= limits.speed * (1.0 - 1e-12))
}

// Each phase in turn lasts until a limit is reached or the distance runs out.
pub fn quickest(distance: Magnitude, limits: Limits) -> Profile {
  claim result.is_plan_for(distance, limits)

  ramp = longest_ramp(distance, limits)
  hold = longest_hold(distance, limits.speed, limits.jerk * ramp, ramp)
  cruise = longest_cruise(distance, limits.jerk * ramp * (ramp + hold), 2.0 * ramp + hold)
  Profile { jerk: limits.jerk, ramp, hold, cruise }
}

// A ramp ends at the first of the acceleration limit, the speed limit and the distance.
fn longest_ramp(distance: Magnitude, limits: Limits) -> F64 {
  claim 1e-19 <= result <= 1e7 and 1e-10 <= limits.jerk * result
  claim limits.jerk * result <= limits.acceleration * (1.0 + 1e-12)
  claim limits.jerk * result * result <= limits.speed * (1.0 + 1e-14)
  claim limits.jerk * result * result * (2.0 * result) <= distance * (1.0 + 1e-14)
  claim limits.jerk * result >= limits.acceleration * (1.0 - 1e-12)
    or limits.jerk * result * result >= limits.speed * (1.0 - 1e-14)
    or limits.jerk * result * result * (2.0 * result) >= distance * (1.0 - 1e-14)

  by_acceleration = limits.acceleration / limits.jerk
  by_speed = (limits.speed / limits.jerk).sqrt()
  by_distance = ramp_to_cover(distance, limits.jerk)
  prove limits.jerk * by_acceleration >= limits.acceleration * (1.0 - 1e-12)
  prove limits.jerk * by_speed * by_speed >= limits.speed * (1.0 - 1e-14)
  prove limits.jerk * by_speed >= 1e-10
  ramp = min(by_acceleration, min(by_speed, by_distance))
  proof longer_ramps_go_further(limits.jerk, ramp, by_distance)
  ramp
}

// The ramp with which four ramps alone cover the distance.
fn ramp_to_cover(distance: Magnitude, jerk: Magnitude) -> F64 {
  claim 1e-7 <= result <= 1e7 and 1e-10 <= jerk * result
  claim distance * (1.0 - 1e-14)
    <= jerk * result * result * (2.0 * result)
    <= distance * (1.0 + 1e-14)

  // The prover can't follow `cbrt`, so its answer is checked on every call.
  ramp = (distance / (2.0 * jerk)).cbrt()
  covered = jerk * ramp * ramp * (2.0 * ramp)
  if not (1e-7 <= ramp <= 1e7 and distance * (1.0 - 1e-14) <= covered <= distance * (1.0 + 1e-14)) {
    panic("the cube root is wrong")
  }

  ramp
}

// A hold ends at the first of the speed limit and the distance, and is dropped if the ramps alone
// reach either.
fn longest_hold(distance: Magnitude, speed_limit: Magnitude, acceleration: F64, ramp: F64) -> F64 {
  require 1e-10 <= acceleration <= 2e9 and 1e-19 <= ramp <= 1e7
  require acceleration * ramp <= speed_limit * (1.0 + 1e-14)
  require acceleration * ramp * (2.0 * ramp) <= distance * (1.0 + 1e-14)
  spec speed = acceleration * (ramp + result)
  spec covered = speed * (2.0 * ramp + result)
  claim 0.0 <= result <= 1e19
  claim speed <= speed_limit * (1.0 + 1e-12)
  claim covered <= distance * (1.0 + 1e-13)
  claim speed >= speed_limit * (1.0 - 1e-12) or covered >= distance * (1.0 - 2e-13)
  claim result == 0.0 or acceleration * ramp < speed_limit * (1.0 - 1e-14)
  claim result == 0.0 or acceleration * ramp * (2.0 * ramp) < distance * (1.0 - 1e-14)

  by_speed = speed_limit / acceleration
  by_distance = push_to_cover(distance, acceleration, ramp)
  push = min(by_speed, by_distance)
  hold = time_left(push, ramp, sliver: 1e-13)
  prove acceleration * push * (ramp + push) <= acceleration * by_distance * (ramp + by_distance)
  proof hold_covers(acceleration, ramp, push)
  proof hold_reaches(speed_limit, acceleration, ramp, push)
  hold
}

// How long a ramp and a hold take together, in a move that covers the distance with no cruise.
fn push_to_cover(distance: Magnitude, acceleration: F64, ramp: F64) -> F64 {
  require 1e-10 <= acceleration <= 2e9 and 1e-19 <= ramp <= 1e7
  require acceleration * ramp * (2.0 * ramp) <= distance * (1.0 + 1e-14)
  claim 1e-20 <= result <= 1e19
  claim distance * (1.0 - 1e-14)
    <= acceleration * result * (ramp + result)
    <= distance * (1.0 + 1e-14)

  ((ramp * ramp + 4.0 * distance / acceleration).sqrt() - ramp) / 2.0
}

fn longest_cruise(distance: Magnitude, speed: F64, used: F64) -> F64 {
  require 1e-30 <= speed <= 2e9 and 1e-19 <= used <= 2e19
  require speed * used <= distance * (1.0 + 1e-13)
  claim result >= 0.0
  claim result == 0.0 or speed < 1e-10 or result <= 1e20
  claim 1e-10 <= speed * (used + result) <= 2e9
  claim (speed * (used + result) - distance).abs() <= distance * 1e-12
  claim result == 0.0 or speed * used < distance * (1.0 - 2e-13)

  // A hold that was dropped as a sliver leaves a larger share of the distance, which mustn't come
  // back as a cruise.
  time_left(distance / speed, used, sliver: 3e-13)
}

// A phase with no room can still come out a rounding error long, and must be dropped all the same.
fn time_left(available: F64, used: F64, sliver: F64) -> F64 {
  if available > used * (1.0 + sliver) { available - used } else { 0.0 }
}
