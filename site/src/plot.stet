// The geometry of the plots. Each is drawn in a box 100 by 100, with y downward, and then
// stretched.
import ./figures
import ./motion { State }
import ./report { Report }

const steps_per_phase = 32

pub table Quantity | label: Str     | unit: Str {
  position         | "Position"     | "mm"
  speed            | "Speed"        | "mm/s"
  acceleration     | "Acceleration" | "mm/s²"
  jerk             | "Jerk"         | "mm/s³"
  torque           | "Torque"       | "N·m"
}

fn Quantity.under_way(self, answers: Report, state: State) -> F64 {
  match self {
    :position => state.position
    :speed => state.speed
    :acceleration => state.acceleration
    :jerk => state.jerk
    :torque => answers.setup.axis.torque(state)
  }
}

pub fn Quantity.at(self, answers: Report, time: F64) -> F64 {
  if self == :torque { return answers.setup.axis.torque_at(answers.motion, time) }
  @under_way(answers, answers.motion.state_at(time))
}

pub type Mark = target | limit | peak | continuous

// A level that's marked across a plot.
pub data Guide { key mark: Mark, level: F64 }

fn Quantity.guides(self, answers: Report) -> List<Guide> {
  setup = answers.setup
  match self {
    :position => [Guide { mark: :target, level: setup.travel() }]
    :speed => [Guide { mark: :limit, level: setup.limits.speed }]
    :acceleration => [Guide { mark: :limit, level: setup.limits.acceleration }]
    :jerk => [Guide { mark: :limit, level: setup.limits.jerk }]
    :torque => [
      Guide { mark: :peak, level: setup.peak_torque },
      Guide { mark: :continuous, level: setup.continuous_torque },
    ]
  }
}

pub data Point { x: F64, y: F64 }

pub fn points_text(points: [Point]) -> Text {
  points.map(point => "{point.x.to_fixed(3)},{point.y.to_fixed(2)}").join(" ")
}

pub data Scale { bottom: F64, top: F64 }

pub fn Scale.y(self, value: F64) -> F64 { (@top - value) / (@top - @bottom) * 100.0 }

pub fn Scale.has(self, value: F64) -> Bool { @bottom <= value <= @top }

pub data Plot { points: List<Point>, scale: Scale, lowest: F64, highest: F64, guides: List<Guide> }

pub fn Plot.new(quantity: Quantity, answers: Report) -> Plot {
  samples = sample(quantity, answers)
  var lowest = 0.0, highest = if quantity == :torque { answers.peak.torque } else { 0.0 }
  for (_, value) in samples {
    (lowest, highest) = (min(lowest, value), max(highest, value))
  }

  // A limit far above the curve would flatten it, so that one is left off the scale.
  guides = quantity.guides(answers)
  var top = highest
  for guide in guides {
    if guide.level <= highest * 3.0 { top = max(top, guide.level) }
  }

  scale = Scale { bottom: if quantity is :position | :speed { 0.0 } else { -top }, top }
  points = samples.map(((time, value)) => Point {
    x: time / answers.motion.duration * 100.0,
    y: scale.y(value),
  })

  Plot { points, scale, lowest, highest, guides }
}

// Each phase is sampled at both of its ends, so that the steps in jerk and torque are upright.
fn sample(quantity: Quantity, answers: Report) -> List<(F64, F64)> {
  var samples: List<(F64, F64)> = [(0.0, 0.0)]
  for segment in answers.motion.segments {
    for step in 0..=steps_per_phase {
      elapsed = segment.duration * F64(step) / F64(steps_per_phase)
      samples.push(
        (segment.start + elapsed, quantity.under_way(answers, segment.entry.after(elapsed)))
      )
    }
  }

  end = answers.motion.duration
  samples.push((end, quantity.at(answers, end)))
  samples
}

// The values to label: the curve's extremes and zero, leaving out any that would overlap.
pub fn Plot.labeled_levels(self) -> List<F64> {
  var levels = List<F64>()
  for level in [@highest, @lowest, 0.0] {
    if levels.all(other => (@scale.y(other) - @scale.y(level)).abs() >= 15.0) { levels.push(level) }
  }

  levels
}

// Round numbers from zero up to `end`, for the labels along an axis.
pub fn ticks(end: F64, least_step: F64 = 0.0) -> List<F64> {
  step = figures.round_step(max(end / 6.0, least_step))
  count = (end / step * (1.0 + 1e-12)).floor().to_int_clamped(0, 6)
  List.filled_by(count + 1, i => F64(i) * step)
}

expect ticks(503.3) == [0.0, 100.0, 200.0, 300.0, 400.0, 500.0]
expect ticks(2.0, least_step: 1.0) == [0.0, 1.0, 2.0]
