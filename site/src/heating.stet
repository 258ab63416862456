// Whether the motor can repeat a move. Its winding is one body, warmed by the square of the torque,
// that cools with one time constant. A heat of 0 is cold, and 1 is where the winding would settle
// under its continuous torque, which is as hot as it may get.
import ./motion { Motion }
import ./torque { Axis }

const steps_per_phase = 200

// One moment of a move: the heat that the move has added, and the share of older heat that's left.
data Sample { added: F64, kept: F64 }

pub type Heating {
  samples: List<Sample>,
  pub readonly added: F64,
  duration: F64,
  time_constant: F64,
}

pub fn Heating.new(
  motion: Motion,
  axis: Axis,
  continuous_torque: F64,
  time_constant: F64,
) -> Heating {
  var samples = [Sample { added: 0.0, kept: 1.0 }].list(), added = 0.0
  for segment in motion.segments {
    for i in 0..steps_per_phase {
      (from, to) = (share_after(i) * segment.duration, share_after(i + 1) * segment.duration)
      settling = -(-(to - from) / time_constant).expm1()
      load = axis.mean_square(segment, from, to) / continuous_torque.powi(2)
      added += (load - added) * settling
      samples.push(Sample { added, kept: (-(segment.start + to) / time_constant).exp() })
    }
  }

  Heating { samples, added, duration: motion.duration, time_constant }
}

// The steps are shortest at a phase's ends, where the load turns sharply. A winding that's quick to
// warm follows it there, and even steps would pass over its hottest moment.
fn share_after(steps: Int) -> F64 {
  even = F64(steps) / F64(steps_per_phase)
  even * even * (3.0 - 2.0 * even)
}

// The hottest moment of a move that begins with this much heat.
pub fn Heating.hottest_from(self, start: F64) -> F64 {
  var hottest = 0.0
  for sample in @samples { hottest = max(hottest, sample.added + start * sample.kept) }
  hottest
}

// The most heat that a move can begin with. It's none if the move overheats even a cold motor.
pub fn Heating.warmest_safe_start(self) -> F64? {
  var warmest = 1.0
  for sample in @samples {
    if sample.added >= 1.0 { return none }
    if sample.kept > 0.0 { warmest = min(warmest, (1.0 - sample.added) / sample.kept) }
  }

  warmest
}

// The shortest rest with which the move can be repeated forever, or none if no rest is enough.
pub fn Heating.rest_needed(self) -> F64? {
  start = try @warmest_safe_start()

  // The rest has to bring the heat at the end of the move back down to what it began with.
  growth = (-@duration / @time_constant).expm1() + @added / start
  if growth > 0.0 { @time_constant * growth.log1p() } else { 0.0 }
}

// The heat that each move begins with, once it has stopped rising from one move to the next.
fn Heating.settled_start(self, rest: F64) -> F64 {
  @added * (-rest / @time_constant).exp() / -(-@cycle_in_time_constants(rest)).expm1()
}

pub fn Heating.cycle_in_time_constants(self, rest: F64) -> F64 {
  (@duration + rest) / @time_constant
}

pub fn Heating.hottest_ever(self, rest: F64) -> F64 { @hottest_from(@settled_start(rest)) }

// Move 1 is made from cold.
pub fn Heating.hottest_in_move(self, number: Int, rest: F64) -> F64 {
  warmed_up = -(-F64(number - 1) * @cycle_in_time_constants(rest)).expm1()
  @hottest_from(@settled_start(rest) * warmed_up)
}

// Counts from a cold start, and is none if the motor never overheats.
pub fn Heating.first_move_too_hot(self, rest: F64) -> Int? {
  safe_start = @warmest_safe_start() else return 1
  share = safe_start / @settled_start(rest)
  if share >= 1.0 { return none }
  cycles = -(-share).log1p() / @cycle_in_time_constants(rest)
  (cycles.floor() + 2.0).to_int_clamped()
}

// The usual rule of thumb keeps the cycle's RMS torque within the rating. It ignores how the heat
// rises and falls inside a cycle, so it's only right if a cycle is far shorter than the time
// constant.
pub fn rest_by_rms(effort: F64, duration: F64, continuous_torque: F64) -> F64 {
  max(0.0, effort / continuous_torque.powi(2) - duration)
}

pub fn rms_torque(effort: F64, cycle: F64) -> F64 { (effort / cycle).sqrt() }
