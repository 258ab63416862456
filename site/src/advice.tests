import ./figures
import ./helpers { AnyAxis, AnyMove }
import ./report { Report }

test "the advice passes once it's typed in, and 1% more wouldn't" (move: AnyMove, load: AnyAxis) {
  usual = Setup { ..try form.filled([]).setup(), limits: move.limits(), axis: load.axis() }
  friction = usual.axis.friction * usual.axis.radius()
  setup = Setup { ..usual, peak_torque: (friction + Report(usual).peak.torque) / 2.0 }
  typed = try figures.plain(try gentler_acceleration(setup)).to_float()
  for (acceleration, passes) in [(typed, true), (typed * 1.0101, false)] {
    tried = Setup { ..setup, limits: Limits { ..setup.limits, acceleration } }
    expect Report(tried).is_peak_within_rating() == passes
  }
}
