// Shows that if the moment with the least torque to spare is under the sloping line, they all are.
// A moment's torque, plus what the motor has lost at its speed, is m × acceleration + k × speed
// plus the friction. That's k times the speed that's m / k ahead, which `easing_leads` bounds.
part of torque_curve

proof fn slope_is_in_range(peak: F64, last: F64, gap: F64) {
  require 0.0001 <= last <= peak <= 1e5 and 1e-16 <= gap <= 1e6
  claim 0.0 <= (peak - last) / gap <= 1e22
}

proof fn rates_are_in_range(curve: TorqueCurve, axis: Axis) {
  spec (inertia, drag, loss) = (curve.rates(axis).0, curve.rates(axis).1, curve.rates(axis).2)
  claim 0.0 <= curve.slope() <= 1e22
    and 1e-6 <= axis.radius() <= 2.0
    and 0.001 <= axis.effective_mass() <= 1e13
  claim 1e-13 <= inertia <= 1e11 and 0.0 <= drag <= 1e4 and 0.0 <= loss <= 1e26

  slope_is_in_range(curve.peak_torque, curve.last_torque, curve.highest_rpm - curve.full_rpm)
}

spec fn TorqueCurve.burden(self, axis: Axis, speed: F64, acceleration: F64) -> F64 {
  (inertia, drag, loss) = @rates(axis)
  inertia * acceleration + (drag + loss) * speed + axis.friction * axis.radius()
}

spec fn TorqueCurve.taken(self, axis: Axis, state: State) -> F64 {
  axis.torque(state).abs() + @slope() * axis.rpm(state.speed)
}

proof fn torque_splits(m: F64, f: F64, b: F64, r: F64, v: F64, a: F64) {
  require 0.001 <= m <= 1e13 and 0.0 <= f <= 1e6 and 0.0 <= b <= 1e6 and 1e-6 <= r <= 2.0
  require v.abs() <= 4e9 and a.abs() <= 4e9

  spec torque = (m * a / 1000.0 + f + b * v / 1000.0) * r
  spec parts = m * (r / 1000.0) * a.abs() + b * (r / 1000.0) * v.abs() + f * r
  claim torque.abs() <= parts * (1.0 + 1e-14) + 1e-40

  claim if v >= 0.0 and a >= 0.0 { torque >= 0.0 and parts <= torque * (1.0 + 1e-14) + 1e-40 }
  claim torque.abs() <= 1e21
}

proof fn loss_splits(slope: F64, travel: F64, v: F64) {
  require 0.0 <= slope <= 1e22 and 0.01 <= travel <= 1e4 and v.abs() <= 4e9

  spec (lost, part) = (slope * (v / travel * 60.0), slope * (1.0 / travel * 60.0) * v.abs())
  claim -1e36 <= lost <= part * (1.0 + 1e-14) + 1e-30
  claim if v >= 0.0 { lost >= 0.0 and part <= lost * (1.0 + 1e-14) + 1e-30 }
}

proof fn parts_add(
  torque: F64,
  lost: F64,
  inertial: F64,
  drag: F64,
  loss: F64,
  speed: F64,
  friction: F64,
) {
  require 0.0 <= torque <= 1e21
    and -1e36 <= lost <= 1e37
    and 0.0 <= inertial <= 1e21
    and 0.0 <= friction <= 1e7
  require 0.0 <= drag <= 1e4 and 0.0 <= loss <= 1e26 and 0.0 <= speed <= 4e9

  spec (parts, part) = (inertial + drag * speed + friction, loss * speed)
  spec burden = inertial + (drag + loss) * speed + friction
  claim if torque <= parts * (1.0 + 1e-14) + 1e-40 and lost <= part * (1.0 + 1e-14) + 1e-30 {
    torque + lost <= burden * (1.0 + 1e-13) + 1e-29
  }

  claim if lost >= 0.0
      and parts <= torque * (1.0 + 1e-14) + 1e-40
      and part <= lost * (1.0 + 1e-14) + 1e-30 {
    burden <= (torque + lost) * (1.0 + 1e-13) + 1e-29
  }

  claim 0.0 <= burden <= 1e37
}

proof fn burden_is_taken(curve: TorqueCurve, axis: Axis, state: State) {
  require state.speed.abs() <= 4e9 and state.acceleration.abs() <= 4e9

  spec (taken, burden) =
    (curve.taken(axis, state), curve.burden(axis, state.speed.abs(), state.acceleration.abs()))
  claim 0.0 <= burden <= 1e37 and taken <= burden * (1.0 + 1e-13) + 1e-29
  claim if state.speed >= 0.0 and state.acceleration >= 0.0 {
    axis.torque(state) >= 0.0 and 0.0 <= taken and burden <= taken * (1.0 + 1e-13) + 1e-29
  }

  spec (inertia, drag, loss) = curve.rates(axis)
  rates_are_in_range(curve, axis)
  torque_splits(
    axis.effective_mass(),
    axis.friction,
    axis.drag,
    axis.radius(),
    state.speed,
    state.acceleration,
  )
  loss_splits(curve.slope(), axis.travel_per_turn, state.speed)
  parts_add(
    axis.torque(state).abs(),
    curve.slope() * axis.rpm(state.speed),
    inertia * state.acceleration.abs(),
    drag,
    loss,
    state.speed.abs(),
    axis.friction * axis.radius(),
  )
}

// The lead is m / k, or else the ramp is too short for that, and the leader has the top
// acceleration.
proof fn lead_balances(m: F64, k: F64, ramp: F64) {
  require 1e-13 <= m <= 1e11 and 0.0 <= k <= 2e26 and 1e-19 <= ramp <= 1e7

  spec lead = if k * ramp <= m { ramp } else { min(m / k, ramp) }
  claim 0.0 <= lead <= ramp and k * lead <= m * (1.0 + 1e-15)
  claim lead == ramp or k * lead >= m * (1.0 - 1e-15)
}

proof fn leader_is_heaviest(
  m: F64,
  k: F64,
  lead: F64,
  v: F64,
  a: F64,
  top_v: F64,
  top_a: F64,
  friction: F64,
) {
  require 1e-13 <= m <= 1e11 and 0.0 <= k <= 2e26 and 0.0 <= lead <= 1e7 and 0.0 <= friction <= 1e7
  require 0.0 <= v <= 4e9 and 0.0 <= a <= 4e9 and 0.0 <= top_v <= 4e9 and 0.0 <= top_a <= 4e9
  require v + lead * a <= (top_v + lead * top_a) * (1.0 + 5e-12)
  require k * lead <= m * (1.0 + 1e-15)
    and (k * lead >= m * (1.0 - 1e-15) or a <= top_a * (1.0 + 1e-12))
  claim m * a + k * v + friction <= (m * top_a + k * top_v + friction) * (1.0 + 1e-11) + 1e-29

  spec share = k * lead
  multiplies_through(k, lead, v, a)
  multiplies_through(k, lead, top_v, top_a)
  scales_both(k, v + lead * a, top_v + lead * top_a)
  errors_add(
    k * v + share * a,
    k * (v + lead * a),
    k * (top_v + lead * top_a),
    k * top_v + share * top_a,
  )
  inertia_makes_up(m, share, k * v, a, k * top_v, top_a)
}

proof fn multiplies_through(k: F64, lead: F64, v: F64, a: F64) {
  require 0.0 <= k <= 2e26 and 0.0 <= lead <= 1e7 and 0.0 <= v <= 4e9 and 0.0 <= a <= 4e9

  spec (whole, parts) = (k * (v + lead * a), k * v + k * lead * a)
  claim parts <= whole * (1.0 + 1e-14) + 1e-32 and whole <= parts * (1.0 + 1e-14) + 1e-32
  claim 0.0 <= parts <= 1e44 and 0.0 <= whole <= 1e44
}

proof fn scales_both(factor: F64, low: F64, high: F64) {
  require 0.0 <= factor <= 2e26
    and 0.0 <= low <= 1e17
    and 0.0 <= high <= 1e17
    and low <= high * (1.0 + 5e-12)
  claim factor * low <= factor * high * (1.0 + 5.1e-12) + 1e-32
}

proof fn errors_add(parts: F64, whole: F64, top_whole: F64, top_parts: F64) {
  require 0.0 <= whole <= 1e44 and 0.0 <= top_whole <= 1e44 and 0.0 <= top_parts <= 1e44
  require parts <= whole * (1.0 + 1e-14) + 1e-32 and top_whole <= top_parts * (1.0 + 1e-14) + 1e-32
  require whole <= top_whole * (1.0 + 5.1e-12) + 1e-32
  claim parts <= top_parts * (1.0 + 6e-12) + 1e-31
}

proof fn inertia_makes_up(
  m: F64,
  share: F64,
  by_speed: F64,
  a: F64,
  top_by_speed: F64,
  top_a: F64,
) {
  require 1e-13 <= m <= 1e11
    and 0.0 <= share <= m * (1.0 + 1e-15)
    and 0.0 <= a <= 4e9
    and 0.0 <= top_a <= 4e9
  require 0.0 <= by_speed <= 1e37 and 0.0 <= top_by_speed <= 1e37
  require by_speed + share * a <= (top_by_speed + share * top_a) * (1.0 + 6e-12) + 1e-31
  require share >= m * (1.0 - 1e-15) or a <= top_a * (1.0 + 1e-12)
  claim m * a + by_speed <= (m * top_a + top_by_speed) * (1.0 + 8e-12) + 1e-30

  if share >= m * (1.0 - 1e-15) {
    prove m * a <= share * a * (1.0 + 1e-14) + 1e-40
    prove share * top_a <= m * top_a * (1.0 + 1e-14) + 1e-40
  } else {
    spec left = m - share
    prove 0.0 <= left <= 1e11
    scales_both(left, a, top_a)
    prove m * a <= (share * a + left * a) * (1.0 + 1e-14) + 1e-40
    prove share * top_a + left * top_a <= m * top_a * (1.0 + 1e-14) + 1e-40
  }
}

proof fn speed_is_reached(speed: F64, top: F64, travel: F64, highest: F64) {
  require 1e-29 <= top <= 2e9 and 0.01 <= travel <= 1e4 and 1.0 <= highest <= 1e6
  require -top * 1e-12 <= speed <= top * (1.0 + 1e-12)
    and top / travel * 60.0 <= highest * (1.0 + 2e-12)
  claim speed / travel * 60.0 <= highest * (1.0 + 4e-12) by { cases speed >= 0.0 }
  claim speed / travel * 60.0 <= highest * (1.0 + 1e-11) by { cases speed >= 0.0 }
  claim -highest * 1e-3 <= speed / travel * 60.0 <= 1e14 by { cases speed >= 0.0 }
  claim speed.abs() <= 4e9 and (speed < 0.0 or speed / travel * 60.0 >= 0.0)
}

proof fn met_is_under_line(torque: F64, rpm: F64, last: F64, slope: F64, highest: F64) {
  require 0.0001 <= last <= 1e5 and 0.0 <= slope <= 1e22 and 1.0 <= highest <= 1e6
  require 0.0 <= rpm <= highest * (1.0 + 4e-12)
    and 0.0 <= torque <= last + slope * max(highest - rpm, 0.0)
  claim torque + slope * rpm <= (last + slope * highest) * (1.0 + 5e-12)

  claim 0.0001 <= last + slope * highest <= 1e29
}

proof fn unmet_is_over_line(torque: F64, rpm: F64, last: F64, slope: F64, highest: F64) {
  require 0.0001 <= last <= 1e5 and 0.0 <= slope <= 1e22 and 1.0 <= highest <= 1e6
  require -highest * 1e-3 <= rpm <= 1e14 and last + slope * max(highest - rpm, 0.0) < torque <= 1e21
  claim torque + slope * rpm > (last + slope * highest) * (1.0 + -1e-14) by { cases rpm >= 0.0 }
}

proof fn slacks_add(taken: F64, burden: F64, top_burden: F64, top_taken: F64, line: F64) {
  require 0.0001 <= line <= 1e29 and 0.0 <= burden <= 1e37 and 0.0 <= top_burden <= 1e37
  require taken <= burden * (1.0 + 1e-13) + 1e-29 and burden <= top_burden * (1.0 + 1e-11) + 1e-29
  require top_burden <= top_taken * (1.0 + 1e-13) + 1e-29
    and 0.0 <= top_taken <= line * (1.0 + 5e-12)
  claim taken <= line * (1.0 + 1e-10)
}

// The state is within the move's limits, and isn't too fast for the motor.
spec fn TorqueCurve.has_room_for(self, axis: Axis, state: State) -> Bool {
  state.speed.abs() <= 4e9
    and state.acceleration.abs() <= 4e9
    and axis.rpm(state.speed) <= @highest_rpm * (1.0 + 4e-12)
    and axis.rpm(state.speed) <= @highest_rpm * (1.0 + 1e-11)
    and (state.speed < 0.0 or axis.rpm(state.speed) >= 0.0)
}

proof fn limits_leave_room(curve: TorqueCurve, axis: Axis, profile: Profile, state: State) {
  require state.keeps_to(profile) and curve.reaches(axis.rpm(profile.top_speed()))
  claim curve.has_room_for(axis, state)
  claim state.acceleration.abs() <= profile.top_acceleration() * (1.0 + 1e-12)

  speed_is_reached(state.speed, profile.top_speed(), axis.travel_per_turn, curve.highest_rpm)
}

proof fn leader_decides(curve: TorqueCurve, axis: Axis, state: State, leader: State, lead: F64) {
  spec (m, k) = (curve.rates(axis).0, curve.rates(axis).1 + curve.rates(axis).2)

  require curve.has_room_for(axis, state) and curve.has_room_for(axis, leader)
  require leader.speed >= 0.0 and leader.acceleration >= 0.0 and 0.0 <= lead <= 1e7
  require state.speed_ahead(lead) <= leader.speed_ahead(lead) * (1.0 + 5e-12)
    and k * lead <= m * (1.0 + 1e-15)
  require k * lead >= m * (1.0 - 1e-15)
    or state.acceleration.abs() <= leader.acceleration.abs() * (1.0 + 1e-12)
  require axis.torque(leader) <= curve.torque_at(axis.rpm(leader.speed))

  claim curve.allows(axis, state)

  spec (v, a, top_v, top_a) =
    (state.speed.abs(), state.acceleration.abs(), leader.speed.abs(), leader.acceleration.abs())
  rates_are_in_range(curve, axis)
  burden_is_taken(curve, axis, state)
  burden_is_taken(curve, axis, leader)
  leader_is_heaviest(m, k, lead, v, a, top_v, top_a, axis.friction * axis.radius())
  met_is_under_line(
    axis.torque(leader).abs(),
    axis.rpm(leader.speed),
    curve.last_torque,
    curve.slope(),
    curve.highest_rpm,
  )
  slacks_add(
    curve.taken(axis, state),
    curve.burden(axis, v, a),
    curve.burden(axis, top_v, top_a),
    curve.taken(axis, leader),
    curve.last_torque + curve.slope() * curve.highest_rpm,
  )
}

proof fn is_no_harder(acceleration: F64, top: F64, leader: F64) {
  require 1e-10 <= top <= 2e9 and acceleration <= top * (1.0 + 1e-12) and leader.abs() <= 4e9
  claim if leader >= top { acceleration <= leader.abs() * (1.0 + 1e-12) }
}

proof fn moment_is_allowed(
  curve: TorqueCurve,
  axis: Axis,
  motion: Motion,
  easing: Segment,
  time: F64,
) {
  spec lead = curve.lead_of_least_spare(axis, easing)

  require motion.is_easing(easing) and 0.0 <= time < motion.duration
  require curve.reaches(axis.rpm(motion.profile.top_speed()))
    and curve.before_end(axis, easing, lead).is_met()

  claim curve.allows(axis, motion.state_at(time))

  spec (inertia, drag, loss) = curve.rates(axis)
  spec (state, leader) = (motion.state_at(time), easing.entry.after(easing.duration - lead))
  rates_are_in_range(curve, axis)
  lead_balances(inertia, drag + loss, easing.duration)
  easing_leads(motion, easing, lead, time)
  prove identical(curve.before_end(axis, easing, lead).state, leader)
  limits_leave_room(curve, axis, motion.profile, state)
  limits_leave_room(curve, axis, motion.profile, leader)
  is_no_harder(state.acceleration.abs(), motion.profile.top_acceleration(), leader.acceleration)
  leader_decides(curve, axis, state, leader, lead)
}

proof fn least_spare_decides(curve: TorqueCurve, axis: Axis, motion: Motion, easing: Segment) {
  spec is_met = curve.before_end(axis, easing, curve.lead_of_least_spare(axis, easing)).is_met()

  require motion.is_easing(easing) and curve.reaches(axis.rpm(motion.profile.top_speed()))

  claim if is_met { curve.covers(axis, motion) }

  if is_met {
    prove every time: F64 {
      not (0.0 <= time < motion.duration) or curve.allows(axis, motion.state_at(time))
    } by {
      if 0.0 <= time < motion.duration { moment_is_allowed(curve, axis, motion, easing, time) }
    }
  }
}

proof fn moment_keeps_to_limits(motion: Motion, state: State) {
  require any segment in motion.segments { passes_through(segment, state) }
  claim state.keeps_to(motion.profile)

  prove every index in 0..motion.segments.size {
    every elapsed: F64 {
      not (0.0 <= elapsed <= motion.segments[index].duration)
        or motion.segments[index].entry.after(elapsed).keeps_to(motion.profile)
    }
  } by {
    if 0.0 <= elapsed <= motion.segments[index].duration {
      segment_is_gentle(motion, index, elapsed)
    }
  }
}

proof fn unmet_is_short(curve: TorqueCurve, axis: Axis, profile: Profile, state: State) {
  require state.keeps_to(profile) and curve.reaches(axis.rpm(profile.top_speed()))

  spec (torque, rpm) = (axis.torque(state), axis.rpm(state.speed))
  claim torque <= curve.torque_at(rpm) or curve.is_short_for(axis, state)

  rates_are_in_range(curve, axis)
  limits_leave_room(curve, axis, profile, state)
  speed_is_reached(state.speed, profile.top_speed(), axis.travel_per_turn, curve.highest_rpm)
  torque_splits(
    axis.effective_mass(),
    axis.friction,
    axis.drag,
    axis.radius(),
    state.speed,
    state.acceleration,
  )
  prove 0.0 <= curve.line_at(rpm) <= 1e30
  if curve.line_at(rpm) < torque {
    unmet_is_over_line(torque, rpm, curve.last_torque, curve.slope(), curve.highest_rpm)
  }
}
