import ./examples { belt_with }
import ./helpers { AnyAxis, AnyCurve, AnyMove }
import ./setup { Setup }

test "every equation gives the value that's shown beside it" (
  move: AnyMove,
  load: AnyAxis,
  motor: AnyCurve,
) {
  setup = Setup {
    ..try belt_with([(:distance, "{move.length()}")]).setup(),
    limits: move.limits(),
    axis: load.axis(),
  }

  answers = Report(motor.fitted_to(setup))
  on_curve = against_curve(answers, try answers.curve_fit())
  for equation in timing(answers) + torque(answers) + on_curve + heat(answers) {
    shown = equation.subject.value()
    expect equation.formula.value().is_near(shown, shown.abs() * 1e-9 + 1e-12)
  }
}
