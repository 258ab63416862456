// The panel that shows the move against the motor's torque curve.
import ./figures
import ./plot
import ./report { CurveFit, Report, WorstMoment }
import ./torque_curve { TorqueCurve }
import ./torque_speed { TorqueSpeed }

pub view TorqueSpeedPanel(answers: Report, fit: CurveFit) {
  <section id="torque-speed" class="panel">
    <header>
      <hgroup>
        <h2>"Torque against speed"</h2>
        <p>
          "The move has to stay inside the motor's curve. Pushing is above zero, and braking is below."
        </p>
      </hgroup>
    </header>
    <figure class="framed" class.fails={not answers.is_peak_within_rating()}>
      <Drawing answers={answers} curve={fit.curve} worst={fit.worst}/>
      <figcaption>
        <span>"Torque in N·m, against rpm"</span>
        <span class="swatch for-move">"The move"</span>
        <span class="swatch for-motor">"The motor's curve"</span>
        <span class="swatch for-marker">{mark_title(fit.worst)}</span>
      </figcaption>
    </figure>
  </section>
}

fn mark_title(worst: WorstMoment) -> Text {
  match worst {
    :tightest(moment) =>
      "Tightest moment: {figures.plain(moment.torque)} N·m at {figures.plain(moment.rpm)} rpm"
    :too_fast(rpm, _) => "Top speed: {figures.plain(rpm)} rpm"
  }
}

view Drawing(answers: Report, curve: TorqueCurve, worst: WorstMoment) {
  live drawn = TorqueSpeed(answers, curve)
  live mark = @drawn.mark(worst)
  live levels = @drawn.scale.spaced(
    [0.0, curve.peak_torque, -curve.peak_torque, answers.peak.torque, curve.last_torque],
    gap: 6.0,
  )

  <div class="drawing">
    <svg
      viewBox="0 0 100 100"
      preserveAspectRatio="none"
      role="img"
      aria-label="Torque against rpm, for the move and for the motor. {mark_title(worst)}"
    >
      <polygon points={plot.points_text(@drawn.outline(curve))}/>
      <line class="zero" x2="100" y1="50" y2="50"/>
      <polyline points={plot.points_text(@drawn.path(answers))}/>
    </svg>
    for i, level in @levels key i {
      <span class="level" style.top="{@drawn.scale.y(level)}%">{figures.signed(level)}</span>
    }
    for i, rpm in plot.ticks(@drawn.end_rpm) key i {
      <span class="tick" style.left="{@drawn.x(rpm)}%">{figures.plain(rpm)}</span>
    }
    <span class="marker" style.left="{@mark.x}%" style.top="{@mark.y}%"></span>
  </div>
}
