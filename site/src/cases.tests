import ./helpers { AnyMove }

test "each phase appears just where the page says that it will" (move: AnyMove) {
  limits = move.limits()
  expect profile.quickest(distance_to_cruise(limits) * 0.999999, limits).cruise == 0.0
  expect profile.quickest(distance_to_cruise(limits) * 1.000001, limits).cruise > 0.0

  slower = Limits { ..limits, speed: speed_of_two_ramps(limits) * 0.999999 }
  faster = Limits { ..limits, speed: speed_of_two_ramps(limits) * 1.000001 }

  // The planner takes no distance over 1e9 mm, which is far beyond what the form accepts.
  threshold = distance_to_hold(limits)
  if threshold > 1e8 { return }
  expect profile.quickest(threshold * 0.999999, faster).hold == 0.0
  expect profile.quickest(threshold * 1.000001, faster).hold > 0.0
  expect profile.quickest(threshold * 2.0, slower).hold == 0.0
}
