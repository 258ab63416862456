// The panel that shows what repeating the move does to the motor.
import ./equations
import ./figures
import ./formula_view { Equations }
import ./plot
import ./report { Report }
import ./warm_up { WarmUp }

pub view HeatingPanel(answers: Report) {
  <section id="heating" class="panel">
    <header>
      <hgroup>
        <h2>"Heating over repeats"</h2>
        <p>{outlook(answers)}</p>
      </hgroup>
    </header>
    <WarmUpPlot answers={answers}/>
    <div>
      <h3>"Working out the rest"</h3>
      <p class="key">
        "The usual RMS rule only limits the average heat. "
        "The rest needed limits the hottest moment, so it's never shorter."
      </p>
      <p class="key">
        <var>"E"</var> " is " <var>"∫τ²dt"</var> " over the move, "
        <var>"t"<sub>"p"</sub></var> " the planned rest, "
        <var>"τ"<sub>"c"</sub></var> " the continuous rating and "
        <var>"t"<sub>"w"</sub></var> " the thermal time constant. As shares of the rated heat, "
        <var>"q"</var> " is what one move adds, and "
        <var>"h"</var> " is the most that it can start with."
      </p>
      <Equations equations={equations.heat(answers)}/>
    </div>
  </section>
}

fn outlook(answers: Report) -> Text {
  rest = answers.setup.rest
  match answers.heating.first_move_too_hot(rest) {
    none => "With the planned rest, the motor never overheats, however often it repeats the move."
    some(1) => "Even a cold motor overheats during the first move."
    some(first) => {
      elapsed = figures.time(F64(first - 1) * (answers.motion.duration + rest), 3)
      "From cold, the motor overheats in move {first.with_commas()}, which starts after {elapsed}."
    }
  }
}

view WarmUpPlot(answers: Report) {
  live drawn = WarmUp(answers)
  live points = plot.points_text(@drawn.points)
  live rated = @drawn.scale.y(1.0)
  live hottest = answers.heating.hottest_ever(answers.setup.rest)
  live overheats = answers.heat_verdict() != :stays_cool

  <figure class="framed" class.fails={@overheats}>
    <div class="drawing">
      <svg
        viewBox="0 0 100 100"
        preserveAspectRatio="none"
        role="img"
        aria-label="The heat in each move, rising toward {figures.percent(@hottest)} of the rating"
      >
        <rect width="100" height={@rated}/>
        <polygon class="area" points="{@points} 100,100"/>
        <line x2="100" y1={@rated} y2={@rated}/>
        <polyline points={@points}/>
      </svg>
      for i, label in @drawn.labels(@hottest) key i {
        <span class="level" style.top="{label.y}%">{label.text}</span>
      }
      if @overheats
          and answers.heating.first_move_too_hot(answers.setup.rest) is some(first)
          and first > 1 {
        <span class="marker" style.left="{@drawn.x(F64(first))}%" style.top="{@rated}%"></span>
      }
      for i, move in plot.ticks(F64(@drawn.moves), least_step: 1.0) key i {
        <span class="tick" style.left="{@drawn.x(move)}%">{figures.plain(move)}</span>
      }
    </div>
    <figcaption>
      "The hottest moment of each move, against moves from cold. The continuous rating would hold the winding at 100%."
    </figcaption>
  </figure>
}
