// Turns a distance into whole encoder counts. One that's exactly halfway goes to the higher count.
import ./motion { is_near }

pub data Encoder { counts_per_turn: F64, travel_per_turn: F64 }
  where 1.0 <= counts_per_turn <= 1e8 and 0.01 <= travel_per_turn <= 1e4

pub fn Encoder.counts_per_mm(self) -> F64 {
  claim 1e-5 <= result <= 2e10

  @counts_per_turn / @travel_per_turn
}

// In floats, 1.005 × 100 is less than 100.5. The product can be out by 4.5 parts in 10¹⁶, so where
// that could put it on the wrong side of a half, the digits decide.
pub fn Encoder.count_nearest_to(self, distance: F64) -> Int {
  require 0.001 <= distance <= 1e5
  claim 0 <= result <= 4_000_000_000_000_000 and is_nearest(result, distance, @counts_per_mm())
  claim never panics

  counts = distance * @counts_per_mm()
  below = counts.floor().to_int_clamped()
  prove 0 <= below <= 3_000_000_000_000_000
  if (counts - F64(below) - 0.5).abs() <= counts * 6e-16
      and @reaches_half(below, distance) is some(reaches) {
    prove F64(below + 1) == F64(below) + 1.0
    return if reaches { below + 1 } else { below }
  }

  counts.round().to_int_clamped()
}

// Whether the distance is at least half a count past this one, exactly. A float's digits are the
// ones that were typed, if those were no more than 15. Only an infinity or a NaN has none.
fn Encoder.reaches_half(self, count: Int, distance: F64) -> Bool? {
  require 0 <= count <= 4_000_000_000_000_000
  claim never panics

  (distance_digits, distance_power) = try distance.decimal_digits()
  (travel_digits, travel_power) = try @travel_per_turn.decimal_digits()
  var reached = i128(distance_digits) * 2 * @counts_per_turn.to_int_clamped()
  var needed = i128(travel_digits) * (2 * count + 1)

  // The side with more places drops them, and is rounded the way that can't change the answer.
  for _ in distance_power..travel_power { reached = reached.div_round(10, :floor) else never }
  for _ in travel_power..distance_power { needed = needed.div_round(10, :ceiling) else never }
  reached >= needed
}

pub spec fn is_nearest(count: Int, distance: F64, counts_per_mm: F64) -> Bool {
  is_near(F64(count), distance * counts_per_mm, 0.5 + F64(count) * 1e-15 + 1e-15)
}
