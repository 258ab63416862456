// Position through torque, stacked on one time axis.
import ./figures
import ./motion { Motion }
import ./playhead
import ./plot { Guide, Plot, Quantity, Scale }
import ./report { Report }

pub view Plots(answers: Report) {
  <div class="plots">
    <div class="lane">
      <p id="now" class="now">"t = {figures.time(playhead.time, 4)}"</p>
      <PhaseNumbers motion={answers.motion}/>
    </div>
    for quantity in Quantity.all { <Lane quantity={quantity} answers={answers}/> }
    <div class="lane"><TimeAxis duration={answers.motion.duration}/></div>
    <div class="lane"><Scrubber/></div>
  </div>
}

// This is how the keyboard moves through the plots.
view Scrubber() {
  <input
    class="track"
    type="range"
    aria-label="Time in the move"
    aria-valuetext={figures.time(playhead.time, 4)}
    min="0"
    max="500"
    value={(playhead.share * 500.0).round().to_int_clamped()}
    on.input={playhead.move_to(F64(value) / 500.0)}
  />
}

view PhaseNumbers(motion: Motion) {
  <div class="track numbers" aria-hidden="true">
    for segment in motion.segments {
      width = segment.duration / motion.duration * 100.0
      <span class="phase-{segment.phase.number()}" style.width="{width}%">
        if width >= 2.5 { "{segment.phase.number()}" }
      </span>
    }
  </div>
}

view Lane(quantity: Quantity, answers: Report) {
  live drawn = Plot(quantity, answers)
  live reading = quantity.at(answers, playhead.time)
  live highest = figures.plain(@drawn.highest)

  <div id="plot-{quantity.name}" class="lane {quantity.name}">
    <div class="caption">
      <h3>{quantity.label}</h3>
      <p class="reading">
        {figures.at_scale(@reading, @drawn.highest)} " " <small>{quantity.unit}</small>
      </p>
      for guide in @drawn.guides {
        <p class="legend swatch" class.dotted={guide.mark == :continuous}>
          {guide.legend()}
          if not @drawn.scale.has(guide.level) {
            tip = "Above the top of the plot"
            <span tabindex="0" role="img" aria-label={tip} data-tip={tip}>" ↑"</span>
          }
        </p>
      }
    </div>
    <div
      class="track drawing"
      on.pointerdown={playhead.move_to(event.x / event.width)}
      on.pointermove={playhead.hover_at(event.x / event.width)}
    >
      <Curve
        drawn={@drawn}
        motion={answers.motion}
        label="{quantity.label} against time, peaking at {@highest} {quantity.unit}"
      />
      for i, level in @drawn.labeled_levels() key i {
        <span class="level" style.top="{@drawn.scale.y(level)}%">
          {figures.at_scale(level, @drawn.highest)}
        </span>
      }
      <span class="playhead" style.left="{playhead.share * 100.0}%">
        <span class="marker" style.top="{@drawn.scale.y(@reading)}%"></span>
      </span>
    </div>
  </div>
}

view Curve(drawn: Plot, motion: Motion, label: Str) {
  live points = plot.points_text(drawn.points)
  live zero = drawn.scale.y(0.0)

  <svg viewBox="0 0 100 100" preserveAspectRatio="none" role="img" aria-label={label}>
    for segment in motion.segments {
      <rect
        class="phase-{segment.phase.number()}"
        x={segment.start / motion.duration * 100.0}
        width={segment.duration / motion.duration * 100.0}
        y="-8"
        height="116"
      />
    }
    <line class="zero" x2="100" y1={@zero} y2={@zero}/>
    for guide in drawn.guides { <GuideLines guide={guide} scale={drawn.scale}/> }
    <polygon class="area" points="{@points} 100,{@zero}"/>
    <polyline points={@points}/>
  </svg>
}

// A guide is drawn on both sides of zero.
view GuideLines(guide: Guide, scale: Scale) {
  match guide.course {
    :flat => for i, level in [guide.level, -guide.level] key i {
      if not scale.has(level) { continue }
      y = scale.y(level)
      <line class="guide" class.dotted={guide.mark == :continuous} x2="100" y1={y} y2={y}/>
    }
    :varying(values) => {
      <polyline class="guide pushing" points={plot.points_text(scale.guide_points(values, 1.0))}/>
      <polyline class="guide braking" points={plot.points_text(scale.guide_points(values, -1.0))}/>
    }
  }
}

view TimeAxis(duration: F64) {
  <div class="track times" aria-hidden="true">
    for i, time in plot.ticks(duration) key i {
      <span class="tick" style.left="{time / duration * 100.0}%">
        if duration < 1.0 { {figures.time(time)} } else { "{figures.plain(time)} s" }
      </span>
    }
  </div>
}
