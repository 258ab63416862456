// The panel with the equations for the move's case.
import ./cases
import ./equations
import ./figures
import ./formula_view { Equations }
import ./pieces_view { Pieces }
import ./report { CurveFit, Report }

pub view EquationsPanel(answers: Report) {
  <section id="equations" class="panel">
    <header>
      <hgroup>
        <h2>"Equations for this case"</h2>
        <p>"{cases.title(answers.profile.shape())}, worked through with your numbers."</p>
      </hgroup>
    </header>
    <div id="timing">
      <h3>"Timing"</h3>
      <p class="key">
        <var>"D"</var>
        " is the distance, and "
        <var>"V"</var> ", "
        <var>"A"</var>
        " and "
        <var>"J"</var>
        " are the limits on speed, acceleration and jerk, in millimeters and seconds."
      </p>
      <Equations equations={equations.timing(answers)}/>
    </div>
    <Pieces answers={answers}/>
    <div id="torque">
      <h3>"Torque"</h3>
      <p class="key">
        <var>"L"</var> " is the travel per turn, " <var>"m"</var> " the moving mass, "
        <var>"I"</var> " the rotor's inertia, " <var>"F"</var> " the friction and " <var>"b"</var>
        " the drag, in SI units. The peak comes at {figures.time(answers.peak.time)}."
      </p>
      <Equations equations={equations.torque(answers)}/>
    </div>
    if answers.curve_fit() is some(fit) { <AgainstCurve answers={answers} fit={fit}/> }
  </section>
}

view AgainstCurve(answers: Report, fit: CurveFit) {
  <div id="tightest">
    <h3>"Against the torque curve"</h3>
    <p class="key">
      match fit.worst {
        :tightest(moment) => {
          "The motor has its peak rating "
          <var>"τ"<sub>"p"</sub></var>
          " up to "
          <var>"n"<sub>"f"</sub></var>
          " rpm, and "
          <var>"τ"<sub>"h"</sub></var>
          " at its highest speed, "
          <var>"n"<sub>"h"</sub></var>
          ". The tightest moment comes at {figures.time(moment.time)}."
        }
        :too_fast(
          _, _,
        ) => "The move goes past the motor's highest speed, where it has no torque to give."
      }
    </p>
    <Equations equations={equations.against_curve(answers, fit)}/>
  </div>
}
