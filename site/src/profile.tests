import ./helpers { AnyMove, is_close, round_limits, spread }

fn has_times(found: Profile, ramp: F64, hold: F64, cruise: F64) -> Bool {
  is_close(found.ramp, ramp) and is_close(found.hold, hold) and is_close(found.cruise, cruise)
}

test "a long move has all seven phases" {
  found = quickest(300.0, round_limits)
  expect found.shape() == :full and has_times(found, 0.05, 0.05, 0.45)
  expect is_close(found.duration(), 0.75)
}

test "a shorter move drops the cruise" {
  found = quickest(52.0, round_limits)
  expect found.shape() == :no_cruise and has_times(found, 0.05, 0.03, 0.0)
  expect is_close(found.top_speed(), 400.0)
}

test "a very short move drops the holds too" {
  found = quickest(12.8, round_limits)
  expect found.shape() == :ramps_only and has_times(found, 0.04, 0.0, 0.0)
  expect is_close(found.top_acceleration(), 4000.0)
}

test "a low speed limit drops the holds but keeps the cruise" {
  found = quickest(300.0, Limits { ..round_limits, speed: 160.0 })
  expect found.shape() == :no_hold and has_times(found, 0.04, 0.0, 1.795)
}

test "a phase with exactly no room is dropped, and isn't left as a sliver" {
  expect quickest(75.0, round_limits).shape() == :no_cruise
  expect quickest(25.0, round_limits).shape() == :ramps_only
  expect quickest(300.0, Limits { ..round_limits, speed: 250.0 }).shape() == :no_hold
  expect quickest(25.0, Limits { ..round_limits, speed: 250.0 }).shape() == :ramps_only
  expect quickest(75.001, round_limits).shape() == :full
  expect quickest(25.001, round_limits).shape() == :no_cruise
}

test "a hold that's dropped as a sliver doesn't come back as a cruise" {
  expect quickest(25.000000000003, round_limits).shape() == :ramps_only
}

test "the move arrives at every extreme of the distance and the limits" {
  sizes = [1e-9, 1e-3, 1.0, 1e9]
  distance = each(sizes)
  limits = Limits { speed: each(sizes), acceleration: each(sizes), jerk: each(sizes) }
  expect is_close(quickest(distance, limits).distance(), distance, within: 1e-12)
}

test "the cube root passes its check at any distance and jerk" (distance: u8, jerk: u8) {
  (length, limit) = (spread(distance, 1.1e-9, 0.9e9), spread(jerk, 1.1e-9, 0.9e9))
  expect is_close(ramp_to_cover(length, limit), (length / limit / 2.0).pow(1.0 / 3.0))
}

// A slow model, which tries top speeds and top accelerations on a grid of 2% steps.
fn quickest_by_search(distance: F64, limits: Limits) -> F64 {
  var best = F64.infinity()
  var speed = limits.speed
  while distance / speed < best {
    var acceleration = limits.acceleration
    while speed * speed / acceleration <= distance {
      ramp = acceleration / limits.jerk
      time_to_speed = speed / acceleration + ramp
      if acceleration * ramp <= speed and speed * time_to_speed <= distance {
        best = min(best, distance / speed + time_to_speed)
      }

      acceleration *= 0.98
    }

    speed *= 0.98
  }

  best
}

test "a search finds no quicker move, and comes close" (move: AnyMove) {
  time = move.profile().duration()
  searched = quickest_by_search(move.length(), move.limits())
  expect time <= searched * (1.0 + 1e-12)
  expect searched <= time * 1.03
}
