import ./field { Field }
import ./form { Form }
import ./helpers { AnyMove, any_form }

test "each phase appears just where the page says that it will" (move: AnyMove) {
  limits = move.limits()
  expect profile.quickest(distance_to_cruise(limits) * 0.999999, limits).cruise == 0.0
  expect profile.quickest(distance_to_cruise(limits) * 1.000001, limits).cruise > 0.0

  slower = Limits { ..limits, speed: speed_of_two_ramps(limits) * 0.999999 }
  faster = Limits { ..limits, speed: speed_of_two_ramps(limits) * 1.000001 }

  // The planner takes no distance over 1e9 mm, which is far beyond what the form accepts.
  threshold = distance_to_hold(limits)
  if threshold > 1e8 { return }
  expect profile.quickest(threshold * 0.999999, faster).hold == 0.0
  expect profile.quickest(threshold * 1.000001, faster).hold > 0.0
  expect profile.quickest(threshold * 2.0, slower).hold == 0.0
}

fn shape_of(setup: Setup) -> Shape { setup.plan_move().profile.shape() }

// This is none if the form refuses the text.
fn setup_with(typed: Form, field: Field, text: Str) -> Setup? {
  var changed = typed
  changed.set(field, text)
  changed.setup()
}

test "in any form, the case turns at the figure in its reason, once that's typed in" (seed: u32) {
  typed = any_form(seed)
  setup = try typed.setup()
  sentence = reason(shape_of(setup), setup)
  figure = sentence.words().list().first_where(word => word[0].is_digit()) else {
    expect shape_of(Setup { ..setup, target: 1 }) == :full
    return
  }

  if sentence.contains("speed limit above") {
    // The move is made long enough that only the speed limit can leave out the hold.
    named = (setup_with(typed, :speed, figure) else return).limits
    faster = Limits { ..named, speed: named.speed * 1.00002 }
    expect profile.quickest(1e9, named).hold == 0.0
    expect distance_to_hold(faster) > 1e8 or profile.quickest(1e9, faster).hold > 0.0
    return
  }

  named = setup_with(typed, :distance, figure) else {
    expect not (0.001 <= (try figure.to_float()) <= 1e5)
    return
  }

  // The next count can be so little past the threshold that the planner drops its phase as a
  // sliver.
  next = F64(named.target + 1) / named.counts_per_mm
  further = profile.quickest(next * (1.0 + 1e-12), named.limits).shape()
  if sentence.contains("cruise") {
    expect shape_of(named) is :no_cruise | :ramps_only and further is :full | :no_hold
  } else {
    expect shape_of(named) == :ramps_only and further is :no_cruise | :full
  }
}
