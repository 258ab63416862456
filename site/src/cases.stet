// Says in words which of the four cases a move falls in, and what would change that.
import ./figures
import ./profile { Limits, Shape }
import ./setup { Setup }

pub table title(shape: Shape) -> Str {
  :full       => "All seven phases"
  :no_cruise  => "Six phases, with no cruise"
  :no_hold    => "Five phases, with no steady acceleration"
  :ramps_only => "Four phases, all of them ramps"
}

pub fn reason(shape: Shape, setup: Setup) -> Text {
  limits = setup.limits
  cruise = "{longest_move_within(distance_to_cruise(limits), setup)} mm"
  hold = "{longest_move_within(distance_to_hold(limits), setup)} mm"
  speed = "{figures.rounded_down(speed_of_two_ramps(limits))} mm/s"
  match shape {
    :full if counts_within(distance_to_cruise(limits), setup) == 0.0 =>
      "There's room to stay at both limits, even in a move of one count."
    :full =>
      "There's room to stay at both limits. At {cruise} or less, the cruise would be dropped."
    :no_cruise => "It has to brake as soon as it has sped up. A cruise needs more than {cruise}."
    :no_hold => "The speed limit leaves no time for it. That needs a speed limit above {speed}."
    :ramps_only if limits.speed > speed_of_two_ramps(limits) => {
      "It's too short to stay at either limit. Steady acceleration needs more than {hold}."
    }
    :ramps_only => "It's too short to stay at either limit. A cruise needs more than {cruise}."
  }
}

// A distance that's typed goes to the nearest count, so a threshold is named as the last whole
// count that's within it.
fn longest_move_within(distance: F64, setup: Setup) -> Text {
  counts = counts_within(distance, setup)
  figures.plain(counts / setup.counts_per_mm, figures.digits_to_resolve(counts))
}

fn counts_within(distance: F64, setup: Setup) -> F64 {
  figures.whole_part(distance * setup.counts_per_mm)
}

// The speed that's gained by ramping up to the acceleration limit and straight back down.
fn speed_of_two_ramps(limits: Limits) -> F64 { limits.acceleration.powi(2) / limits.jerk }

fn distance_to_hold(limits: Limits) -> F64 {
  2.0 * limits.acceleration.powi(3) / limits.jerk.powi(2)
}

fn distance_to_cruise(limits: Limits) -> F64 {
  if limits.speed > speed_of_two_ramps(limits) {
    limits.speed * (limits.speed / limits.acceleration + limits.acceleration / limits.jerk)
  } else {
    2.0 * limits.speed * (limits.speed / limits.jerk).sqrt()
  }
}
