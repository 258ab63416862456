// The geometry of the plots. Each is drawn in a box 100 by 100, with y downward, and then
// stretched.
import ./figures
import ./motion { Motion, State }
import ./report { Report }
import ./torque_curve { TorqueCurve }

const steps_per_phase = 32

pub table Quantity | label: Str     | unit: Str {
  position         | "Position"     | "mm"
  speed            | "Speed"        | "mm/s"
  acceleration     | "Acceleration" | "mm/s²"
  jerk             | "Jerk"         | "mm/s³"
  torque           | "Torque"       | "N·m"
}

fn Quantity.under_way(self, answers: Report, state: State) -> F64 {
  match self {
    :position => state.position
    :speed => state.speed
    :acceleration => state.acceleration
    :jerk => state.jerk
    :torque => answers.setup.axis.torque(state)
  }
}

pub fn Quantity.at(self, answers: Report, time: F64) -> F64 {
  if self == :torque { return answers.setup.axis.torque_at(answers.motion, time) }
  @under_way(answers, answers.motion.state_at(time))
}

pub type Mark = target | limit | peak | continuous

// A guide that varies has its value at each `x`.
pub type Course = flat | varying(List<(F64, F64)>)

// A line that's marked across a plot, which is never above its level or below its lowest.
pub data Guide { key mark: Mark, level: F64, lowest: F64, course: Course }

fn flat_guide(mark: Mark, level: F64) -> Guide {
  Guide { mark, level, lowest: level, course: :flat }
}

// With a torque curve, this follows what the motor has at each moment.
fn peak_guide(answers: Report) -> Guide {
  rating = answers.setup.peak_torque
  curve = answers.setup.torque_curve else return flat_guide(:peak, rating)
  available = available_torque(answers, curve)
  lowest = available.map(((_, torque)) => torque).min() else panic("a move has samples")
  Guide { mark: :peak, level: rating, lowest, course: :varying(available) }
}

// A legend gives a guide's lowest to three digits, which can't show a dip of under a thousandth.
const visible_below = 0.999

pub fn Guide.legend(self) -> Text {
  level = "{@mark.name} {figures.plain(@level, 6)}"
  if @lowest < @level * visible_below { "{level} to {figures.plain(@lowest, 3)}" } else { level }
}

fn Quantity.guides(self, answers: Report) -> List<Guide> {
  setup = answers.setup
  match self {
    :position => [flat_guide(:target, setup.travel())]
    :speed => [flat_guide(:limit, setup.limits.speed)]
    :acceleration => [flat_guide(:limit, setup.limits.acceleration)]
    :jerk => [flat_guide(:limit, setup.limits.jerk)]
    :torque => [peak_guide(answers), flat_guide(:continuous, setup.continuous_torque)]
  }
}

pub data Point { x: F64, y: F64 }

pub fn points_text(points: [Point]) -> Text {
  points.map(point => "{point.x.to_fixed(3)},{point.y.to_fixed(2)}").join(" ")
}

pub data Scale { bottom: F64, top: F64 }

pub fn Scale.y(self, value: F64) -> F64 { (@top - value) / (@top - @bottom) * 100.0 }

pub fn Scale.has(self, value: F64) -> Bool { @bottom <= value <= @top }

pub data Plot { points: List<Point>, scale: Scale, lowest: F64, highest: F64, guides: List<Guide> }

pub fn Plot.new(quantity: Quantity, answers: Report) -> Plot {
  samples = sample(quantity, answers)
  var lowest = 0.0, highest = if quantity == :torque { answers.peak.torque } else { 0.0 }
  for (_, value) in samples {
    (lowest, highest) = (min(lowest, value), max(highest, value))
  }

  // A limit far above the curve would flatten it, so that one is left off the scale.
  guides = quantity.guides(answers)
  var top = highest
  for level in guides.flat_map(guide => [guide.level, guide.lowest]) {
    if level <= highest * 3.0 { top = max(top, level) }
  }

  scale = Scale { bottom: if quantity is :position | :speed { 0.0 } else { -top }, top }
  points = samples.map(((time, value)) => Point {
    x: time / answers.motion.duration * 100.0,
    y: scale.y(value),
  })

  Plot { points, scale, lowest, highest, guides }
}

// Where the speed passes a corner of the torque curve between two samples, that's drawn too.
fn available_torque(answers: Report, curve: TorqueCurve) -> List<(F64, F64)> {
  var line = List<(F64, F64)>(), last = (0.0, 0.0)
  for (time, speed) in sample(:speed, answers) {
    x = time / answers.motion.duration * 100.0
    rpm = answers.setup.axis.rpm(speed).clamp(0.0, answers.top_rpm())
    (last_x, last_rpm) = last
    corners = if rpm > last_rpm { curve.corners() } else { curve.corners().reversed() }
    for (corner, torque) in corners {
      if min(rpm, last_rpm) <= corner < max(rpm, last_rpm)
          and (torque > 0.0 or not curve.reaches(max(rpm, last_rpm))) {
        line.push((last_x + (x - last_x) * (corner - last_rpm) / (rpm - last_rpm), torque))
      }
    }

    line.push((x, if curve.reaches(rpm) { curve.torque_at(rpm) } else { 0.0 }))
    last = (x, rpm)
  }

  line
}

// The sign is 1 for pushing and −1 for braking. What's above the scale is cut off as it's drawn,
// and is kept from going so far that its dashes would be slow to draw.
pub fn Scale.guide_points(self, values: [(F64, F64)], sign: F64) -> List<Point> {
  values.map(((x, value)) => Point { x, y: @y(sign * min(value, @top * 20.0)) })
}

// Each phase is sampled at both of its ends, so that the steps in jerk and torque are upright.
pub fn states(move: Motion) -> List<(F64, State)> {
  var samples = List<(F64, State)>()
  for segment in move.segments {
    for step in 0..=steps_per_phase {
      elapsed = segment.duration * F64(step) / F64(steps_per_phase)
      samples.push((segment.start + elapsed, segment.entry.after(elapsed)))
    }
  }

  samples
}

fn sample(quantity: Quantity, answers: Report) -> List<(F64, F64)> {
  var samples: List<(F64, F64)> = [(0.0, 0.0)]
  for (time, state) in states(answers.motion) {
    samples.push((time, quantity.under_way(answers, state)))
  }

  end = answers.motion.duration
  samples.push((end, quantity.at(answers, end)))
  samples
}

// The values to label are the curve's extremes and zero.
pub fn Plot.labeled_levels(self) -> List<F64> { @scale.spaced([@highest, @lowest, 0.0]) }

// Leaves out each level whose label would overlap an earlier one's.
pub fn Scale.spaced(self, wanted: [F64], gap: F64 = 15.0) -> List<F64> {
  var levels = List<F64>()
  for level in wanted {
    if levels.all(other => (@y(other) - @y(level)).abs() >= gap) { levels.push(level) }
  }

  levels
}

// Round numbers from zero up to `end`, for the labels along an axis.
pub fn ticks(end: F64, least_step: F64 = 0.0) -> List<F64> {
  step = figures.round_step(max(end / 6.0, least_step))
  count = (end / step * (1.0 + 1e-12)).floor().to_int_clamped(0, 6)
  List.filled_by(count + 1, i => F64(i) * step)
}

expect ticks(503.3) == [0.0, 100.0, 200.0, 300.0, 400.0, 500.0]
expect ticks(2.0, least_step: 1.0) == [0.0, 1.0, 2.0]
