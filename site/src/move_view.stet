// The panel that says which phases the move has, and shows it.
import ./carriage_view { PlayButton, Rail }
import ./cases
import ./figures
import ./motion { Phase }
import ./playhead
import ./plots_view { Plots }
import ./report { Report }

pub view MovePanel(answers: Report) {
  live shape = answers.profile.shape()

  <section id="move" class="panel">
    <header>
      <hgroup>
        <h2>{cases.title(@shape)}</h2>
        <p>{cases.reason(@shape, answers.setup)}</p>
      </hgroup>
      <PlayButton duration={answers.motion.duration}/>
    </header>
    <PhaseList answers={answers}/>
    <Rail answers={answers}/>
    <Plots answers={answers}/>
  </section>
}

view PhaseList(answers: Report) {
  live current = answers.motion.segment_at(playhead.time)?.phase

  <ol class="phases" aria-label="Phases">
    for phase in Phase.all {
      duration = phase.duration_in(answers.profile)
      <li
        class="phase-{phase.number()}"
        class.dropped={duration == 0.0}
        aria-current={if @current == phase { "step" }}
      >
        <span class="name"><b>"{phase.number()}"</b> " {phase.label}"</span>
        <span class="length">
          if duration == 0.0 { "dropped" } else { {figures.time(duration)} }
        </span>
      </li>
    }
  </ol>
}
