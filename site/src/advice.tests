import ./figures
import ./helpers { AnyAxis, AnyCurve, AnyMove, any_form, any_setup }

test "the advice passes once it's typed in, and 1% more wouldn't" (move: AnyMove, load: AnyAxis) {
  usual = Setup { ..try form.filled([]).setup(), limits: move.limits(), axis: load.axis() }
  friction = usual.axis.friction * usual.axis.radius()
  setup = Setup { ..usual, peak_torque: (friction + Report(usual).peak.torque) / 2.0 }
  typed = try figures.plain(try gentler(setup, :acceleration)).to_float()
  for (acceleration, passes) in [(typed, true), (typed * 1.0101, false)] {
    tried = Setup { ..setup, limits: Limits { ..setup.limits, acceleration } }
    expect Report(tried).is_peak_within_rating() == passes
  }
}

test "each choice is read back exactly from the text that its button types in" {
  limit = each(Limit.all)
  expect limit.choice(0) == limit.field.low and limit.choice(last_choice) >= limit.field.high
  for index in 0..=last_choice {
    if limit.choice(index) > limit.field.high { break }
    typed = form.filled([(limit.field, figures.plain(limit.choice(index)))])
    expect typed.number(limit.field) == limit.choice(index)
  }
}

test "in any form, advice is given unless the lowest acceleration limit fails too" (
  seed: u32,
  share: u8,
) {
  drawn = any_setup(seed)
  setup = Setup {
    ..drawn,
    torque_curve: none,
    peak_torque: Report(drawn).peak.torque * (F64(share) + 0.5) / 256.0,
  }

  lowest = Limits { ..setup.limits, acceleration: Field.acceleration.low }
  expect (gentler(setup, :acceleration) is not none)
    == Report(Setup { ..setup, limits: lowest }).is_peak_within_rating()
}

test "in any form, each limit that's offered passes, and no higher choice does" (
  seed: u32,
  motor: AnyCurve,
  has_curve: Bool,
  limit: Limit,
) {
  set_time_limit(120s)
  fitted = motor.fitted_to(any_setup(seed))
  setup = if has_curve { fitted } else { Setup { ..fitted, torque_curve: none } }
  if Report(setup).is_peak_within_rating() { return }
  offered = gentler(setup, limit)
  if offered is some(value) {
    expect Report(limit.changed(setup, value)).is_peak_within_rating()
  }

  // This tries the choices one by one, where the advice relies on their order.
  for index in 0..last_choice {
    value = limit.choice(index)
    if value <= (offered else 0.0) { continue }
    if value >= limit.value_in(setup.limits) { break }
    if index % 90 == 0 or value < (offered else 0.0) * 1.1 {
      tried = limit.changed(setup, value)
      move = Motion(profile.quickest(tried.travel(), tried.limits))
      expect report.judge_peak(tried, move) != :within_rating
    }
  }
}

test "with no offer, a gentler move is advised just when the lowest limits leave a rest that helps" (
  seed: u32,
) {
  var typed = any_form(seed)
  answers = Report(try typed.setup())
  if answers.rest_needed is not none { return }
  for field in [Field.speed, Field.acceleration, Field.jerk] { typed.set(field, "{field.low}") }

  expect when_no_rest_helps(answers.setup, :no_settings).contains("gentler")
    == (Report(try typed.setup()).rest_needed is not none)
}
