import ./examples { Example, belt_with }
import ./helpers { any_form, curve_of }

fn pick_and_place(rest: Str) -> Form {
  var typed = Example.pick_and_place.form()
  typed.set(:rest, rest)
  typed
}

fn is_three_digits(text: Str) -> Bool {
  var digits = text.replace(".", "")
  while digits.starts_with("0") { digits = digits[1..] }
  while digits.ends_with("0") { digits.truncate(digits.size - 1) }
  digits.size <= 3
}

// Each limit is as typed, or lower with three significant digits, and both verdicts pass. The rest
// is the planned one or the rest needed, whichever is longer.
fn expect_sound(typed: Form, offer: Offer) {
  for field in [Field.speed, Field.acceleration] {
    expect offer.form.text(field) == typed.text(field)
      or (is_three_digits(offer.form.text(field))
        and (offer.form.number(field) else 1e30) < (typed.number(field) else 0.0))
  }

  answers = Report(offer.form.setup() else panic("the offer is unusable"))
  expect answers.is_peak_within_rating() and answers.heat_verdict() == :stays_cool
  needed = F64(report.whole_milliseconds(answers.rest_needed else panic("no rest helps")))
  expect offer.form.number(:rest) == max(needed, typed.number(:rest) else 1e30)
}

test "an offer is no longer than a bound that was worked out separately, and keeps the planned rest" {
  (typed, longest, least_rest) = each(
    (belt_with(curve_of("600", "2000", "0.2")), 0.9755, 0.4),
    (pick_and_place("120"), 0.2662, 0.12),
    (pick_and_place("0"), 0.1665, 0.0),
    (belt_with([(:friction, "60"), (:rest, "0")]), 1.362, 0.001),
    (belt_with([(:time_constant, "0.1")]), 1.092, 0.4),
  )

  offer = try best_offer(typed)
  expect offer.cycle() <= longest and offer.rest >= least_rest
  expect_sound(typed, offer)
}

expect best_offer(belt_with([(:friction, "200"), (:rest, "0")])) is none

test "a limit that makes no difference is left as it was typed, and so is a rest that's long enough" {
  typed =
    belt_with([(:distance, "100"), (:speed, "1234.5"), (:peak_torque, "0.5"), (:rest, "4.005e2")])
  offer = try best_offer(typed)
  expect settings.map(field => offer.form.text(field)) == ["1234.5", "6520", "4.005e2"]
}

// A panic would leave the claims true, and the page without an offer.
test "any form's offer keeps to the rules" (seed: u32) {
  set_time_limit(300s)
  typed = any_form(seed)
  if best_offer(typed) is some(offer) { expect_sound(typed, offer) }
}
