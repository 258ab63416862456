import ./figures
import ./helpers { AnyAxis, AnyMove, any_form, any_setup }

test "the advice passes once it's typed in, and 1% more wouldn't" (move: AnyMove, load: AnyAxis) {
  usual = Setup { ..try form.filled([]).setup(), limits: move.limits(), axis: load.axis() }
  friction = usual.axis.friction * usual.axis.radius()
  setup = Setup { ..usual, peak_torque: (friction + Report(usual).peak.torque) / 2.0 }
  typed = try figures.plain(try gentler_acceleration(setup)).to_float()
  for (acceleration, passes) in [(typed, true), (typed * 1.0101, false)] {
    tried = Setup { ..setup, limits: Limits { ..setup.limits, acceleration } }
    expect Report(tried).is_peak_within_rating() == passes
  }
}

test "each choice is read back exactly from the text that its button types in" {
  for index in 0..choices {
    typed = form.filled([(:acceleration, figures.plain(choice(index)))])
    expect typed.number(:acceleration) == choice(index)
  }
}

test "in any form, advice is given unless the lowest acceleration limit fails too" (
  seed: u32,
  share: u8,
) {
  drawn = any_setup(seed)
  setup = Setup {
    ..drawn,
    torque_curve: none,
    peak_torque: Report(drawn).peak.torque * (F64(share) + 0.5) / 256.0,
  }

  lowest = Limits { ..setup.limits, acceleration: Field.acceleration.low }
  expect (gentler_acceleration(setup) is not none)
    == Report(Setup { ..setup, limits: lowest }).is_peak_within_rating()
}

test "in any form, a gentler move is advised just when the lowest limits leave a rest that helps" (
  seed: u32,
) {
  var typed = any_form(seed)
  answers = Report(try typed.setup())
  if answers.rest_needed is not none { return }
  for field in [Field.speed, Field.acceleration, Field.jerk] { typed.set(field, "{field.low}") }

  expect when_no_rest_helps(answers.setup).contains("gentler")
    == (Report(try typed.setup()).rest_needed is not none)
}
