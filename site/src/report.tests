import ./examples { belt_with }
import ./helpers { AnyCurve, PlainMove, any_setup, curve_of, plain_torque, spread }

fn report_with(changes: [(Field, Str)]) -> Report {
  Report(belt_with(changes).setup() else panic("the form has a problem"))
}

expect [0.0, 1e-9, 0.007, 0.0071, 2.5].map(whole_milliseconds) == [0, 1, 7, 8, 2500]

test "each verdict can fail while the other passes" {
  for (peak, continuous, is_peak_fine, heat) in [
    ("0.95", "0.32", true, HeatVerdict.stays_cool),
    ("0.7", "0.32", false, HeatVerdict.stays_cool),
    ("0.95", "0.2", true, HeatVerdict.needs_more_rest),
    ("0.7", "0.02", false, HeatVerdict.overheats_in_one_move),
  ] {
    found = report_with([(:peak_torque, peak), (:continuous_torque, continuous)])
    expect found.is_peak_within_rating() == is_peak_fine and found.heat_verdict() == heat
  }
}

test "the rest that's shown passes when it's typed in, and a millisecond less fails" (mass: u8) {
  load = (Field.mass, "{Int(mass) / 4 + 9}")
  shown = whole_milliseconds(try report_with([(load.0, load.1)]).rest_needed)
  expect report_with([(load.0, load.1), (:rest, "{shown}")]).heat_verdict() == :stays_cool
  expect report_with([(load.0, load.1), (:rest, "{shown - 1}")]).heat_verdict() == :needs_more_rest
}

type Extreme = lowest | usual | highest

test "any mix of the fields' extremes gives a sound report" (extremes: [Extreme; 18]) {
  var typed = belt_with([])
  for i, field in Field.all {
    if extremes[i] == :lowest { typed.set(field, "{field.low}") }
    if extremes[i] == :highest { typed.set(field, "{field.high}") }
  }

  // Most mixes aren't a curve, and are tried without one.
  if Field.all.any(field => field.is_of_curve() and typed.problem(field) is not none) {
    for (field, blank) in curve_of("", "", "") { typed.set(field, blank) }
  }

  setup = typed.setup() else {
    expect typed.problem(:distance) is not none
    return
  }

  found = Report(setup)
  hottest = found.heating.hottest_ever(setup.rest)
  expect [found.motion.duration, found.peak.torque, found.effort, hottest].all(
    x => x.is_finite() and x > 0.0
  )
  expect (found.heat_verdict() == :stays_cool) == (hottest <= 1.0)
  expect (found.heat_verdict() == :stays_cool)
    == (found.heating.first_move_too_hot(setup.rest) is none)
  expect (found.rest_needed else 0.0) <= Field.rest.high / 1000.0
}

// A panic would leave the claims true and the page blank, and so would refusing every table.
test "any form gets a report, and a table unless that would be too long" (seed: u32) {
  set_time_limit(120s)
  setup = any_setup(seed)
  ticks = PlainMove(setup).duration / setup.period
  expect (Report(setup).positions() is none) == (ticks > 1_000_000.000001)
  expect (Report(setup).shown_positions() is none) == (ticks > 50_000.000001)
}

test "in any form, the verdict on heating turns at the rest that's shown" (seed: u32, rating: u8) {
  drawn = any_setup(seed)

  // Most ratings are either far too small or need no rest, so this one is chosen to be close.
  one_move = drawn.continuous_torque * Report(drawn).heating.hottest_from(0.0).sqrt()
  setup = Setup { ..drawn, continuous_torque: one_move * spread(rating, 1.0 + 1e-12, 3.0) }
  shown = whole_milliseconds(try Report(setup).rest_needed)
  for milliseconds in [0, max(shown - 1, 0), shown, shown + 1, shown * 2, 10_000_000_000] {
    found = Report(Setup { ..setup, rest: F64(milliseconds) / 1000.0 })
    expect (found.heat_verdict() == :stays_cool) == (milliseconds >= shown)
  }
}

// With these limits, a ramp takes a tenth of a nanosecond. Easing off starts at 50 s, and braking
// after 2 ms for each count, so on a 1 ms tick both start just on a row, and so does settling.
test "a row on the start of a very short ramp has that moment's acceleration" (extra: u16) {
  counts = 30_000 + Int(extra)
  distance = "{counts / 100}.{(counts % 100).zero_pad(2)}"
  typed = belt_with([(:distance, distance), (:speed, "5"), (:acceleration, "0.1"), (:jerk, "1e9")])
  answers = Report(try typed.setup())
  braking = 2 * counts
  for (tick, acceleration) in [
    (50_000, 0.1),
    (50_001, 0.0),
    (braking, 0.0),
    (braking + 1, -0.1),
    (braking + 49_999, -0.1),
  ] {
    expect (answers.feedforward(tick).1 - acceleration).abs() <= 0.1 * 1e-8
  }
}

test "a speed limit at exactly the highest speed is never too fast" (
  speed: u16,
  travel: u8,
  jerk: u8,
) {
  // The travel is in tenths of a millimeter, and the speed limit is a whole number of turns a
  // second.
  (turns, tenths) = (Int(speed) % 400 + 1, Int(travel) + 1)
  limit = "{turns * tenths / 10}.{turns * tenths % 10}"
  changes: List<(Field, Str)> = [
    (:distance, "100000"),
    (:speed, limit),
    (:jerk, "{spread(jerk, 1e3, 1e7)}"),
    (:travel_per_turn, "{tenths / 10}.{tenths % 10}"),
  ]

  expect report_with(changes + curve_of("0", "{turns * 60}", "0.5")).peak_verdict() != :too_fast
  expect report_with(changes + curve_of("0", "{turns * 60 - 1}.99999", "0.5")).peak_verdict()
    == :too_fast
}

// The largest share of the motor's torque in the textbook's move, from samples of every phase.
fn plain_share(setup: Setup, curve: TorqueCurve) -> F64 {
  move = PlainMove(setup)
  ends = [0.0, move.ramp, move.push - move.ramp, move.push]
  var largest = 0.0
  for phase in 0..3 {
    for i in 0..=2000 {
      time = ends[phase] + (ends[phase + 1] - ends[phase]) * F64(i) / 2000.0
      speed = move.speed(time)
      available = plain_torque(curve, speed / setup.axis.travel_per_turn * 60.0)
      for acceleration in [move.acceleration(time), -move.acceleration(time)] {
        largest = max(largest, setup.axis.torque(State { speed, acceleration }).abs() / available)
      }
    }
  }

  largest
}

test "in any form, the peak verdict and the tightest moment are the textbook's" (
  seed: u32,
  motor: AnyCurve,
) {
  set_time_limit(120s)
  setup = motor.fitted_to(any_setup(seed))
  (answers, curve, move) = (Report(setup), try setup.torque_curve, PlainMove(setup))
  top_rpm = move.speed(move.push) / setup.axis.travel_per_turn * 60.0
  expect (answers.peak_verdict() == :too_fast) == (top_rpm > curve.highest_rpm * (1.0 + 2e-12))
  :tightest(tightest) = (try answers.curve_fit()).worst else return

  // Samples can miss the top of a sharp maximum, but can't pass it.
  sampled = plain_share(setup, curve)
  expect tightest.share() * 0.99 <= sampled <= tightest.share() * (1.0 + 1e-9)
  expect answers.is_peak_within_rating() == (tightest.share() <= 1.0)
}
