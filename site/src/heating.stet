// Whether the motor can repeat a move. Its winding is one body, warmed by the square of the torque,
// that cools with one time constant. A heat of 0 is cold, and 1 is where the winding would settle
// under its continuous torque, which is as hot as it may get.
import ./motion { Motion }
import ./torque { Axis }

part proofs/heating

const steps_per_phase = 200

// One moment of a move: the heat that the move has added, and the share of older heat that's left.
// The prover can't follow `exp`, so their ranges are checked as they're made.
data Sample { added: F64, kept: F64 } where 0.0 <= added <= 1e50 and 0.0 <= kept <= 1.0

// In seconds. No rest that's needed comes to 40 time constants, and the form takes one this long.
pub type Rest = F64 where 0.0 <= it <= 1e7

spec fn Sample.heat(self, start: F64) -> F64 { @added + start * @kept }

pub type Heating {
  samples: List<Sample>,
  pub readonly added: F64,
  duration: F64,
  time_constant: F64,
}
  claim @samples.first() == Sample { added: 0.0, kept: 1.0 }

  // The heat that's carried into the rest is the heat at the move's last moment.
  claim @added == @samples[@samples.size - 1].added

pub fn Heating.new(
  motion: Motion,
  axis: Axis,
  continuous_torque: F64,
  time_constant: F64,
) -> Heating {
  claim identical((result.duration, result.time_constant), (motion.duration, time_constant))

  var samples = [Sample { added: 0.0, kept: 1.0 }].list(), added = 0.0
  for segment in motion.segments {
    for i in 0..steps_per_phase {
      (from, to) = (share_after(i) * segment.duration, share_after(i + 1) * segment.duration)
      settling = -(-(to - from) / time_constant).expm1()
      load = axis.mean_square(segment, from, to) / continuous_torque.powi(2)
      added += (load - added) * settling
      samples.push(Sample { added, kept: (-(segment.start + to) / time_constant).exp() })
    }
  }

  Heating { samples, added, duration: motion.duration, time_constant }
}

// The steps are shortest at a phase's ends, where the load turns sharply. A winding that's quick to
// warm follows it there, and even steps would pass over its hottest moment.
fn share_after(steps: Int) -> F64 {
  even = F64(steps) / F64(steps_per_phase)
  even * even * (3.0 - 2.0 * even)
}

// The hottest moment of a move that begins with this much heat.
pub fn Heating.hottest_from(self, start: F64) -> F64 {
  require 0.0 <= start <= 1e55
  claim every sample in @samples { sample.heat(start) <= result }
  claim result == 0.0 or any sample in @samples { sample.heat(start) == result }

  var hottest = 0.0
  for done, sample in @samples {
    invariant 0.0 <= hottest <= 1e56
      and every earlier in @samples[..done] { earlier.heat(start) <= hottest }
    invariant hottest == 0.0 or any earlier in @samples[..done] { earlier.heat(start) == hottest }

    hottest = max(hottest, sample.added + start * sample.kept)
  }

  hottest
}

// The most heat that a move can begin with. It's none if the move overheats even a cold motor.
pub fn Heating.warmest_safe_start(self) -> F64? {
  claim (result is none) == any sample in @samples { sample.added >= 1.0 }
  claim if result is some(start) { just_allow(@samples, start) }

  var warmest = 1.0
  for done, sample in @samples {
    invariant just_allow(@samples[..done], warmest)

    if sample.added >= 1.0 { return none }
    if sample.added + warmest * sample.kept > 1.0 {
      spec before = warmest
      warmest = min(warmest, (1.0 - sample.added) / sample.kept)
      proof start_is_lowered(sample, before)
      prove every earlier in @samples[..done] { earlier.heat(warmest) <= earlier.heat(before) } by {
        warmer_start_is_hotter(earlier, warmest, before)
      }
    }
  }

  warmest
}

// From this start, no moment is too hot, and either one is at the rating or the start itself is.
spec fn just_allow(samples: [Sample], start: F64) -> Bool {
  0.0 <= start <= 1.0
    and (every sample in samples { sample.heat(start) <= 1.0 + 1e-14 })
    and (start == 1.0 or any sample in samples { sample.heat(start) >= 1.0 - 1e-14 })
}

// The shortest rest with which the move can be repeated forever, or none if no rest is enough.
pub fn Heating.rest_needed(self) -> Rest? {
  claim (result is none) == (@hottest_from(0.0) >= 1.0)

  // With that rest, no repeat is too hot, and there's nothing to spare.
  claim if result is some(rest) { @hottest_ever(rest) <= 1.0 + 1e-9 }
  claim if result is some(rest) { rest == 0.0 or @hottest_ever(rest) >= 1.0 - 1e-9 }

  proof cold_start_adds_nothing(self)
  start = try @warmest_safe_start()

  // The rest has to bring the heat at the end of the move back down to what it began with.
  growth = (-@duration / @time_constant).expm1() + @added / start
  rest = if growth > 0.0 { @time_constant * growth.log1p() } else { 0.0 }

  // The prover can't follow the logarithm, so its answer is checked on every call.
  settled = @settled_start(rest)
  least = if rest == 0.0 { 0.0 } else { start * (1.0 - 1e-10) }
  if not (least <= settled <= start * (1.0 + 1e-10)) { panic("the rest is wrong") }
  proof close_start_is_as_hot(self, start, settled)
  rest
}

// The heat that each move begins with, once it has stopped rising from one move to the next.
fn Heating.settled_start(self, rest: F64) -> F64 {
  @added * (-rest / @time_constant).exp() / -(-@cycle_in_time_constants(rest)).expm1()
}

pub fn Heating.cycle_in_time_constants(self, rest: F64) -> F64 {
  (@duration + rest) / @time_constant
}

pub fn Heating.hottest_ever(self, rest: F64) -> F64 { @hottest_from(@settled_start(rest)) }

// Move 1 is made from cold.
pub fn Heating.hottest_in_move(self, number: Int, rest: F64) -> F64 {
  warmed_up = -(-F64(number - 1) * @cycle_in_time_constants(rest)).expm1()
  @hottest_from(@settled_start(rest) * warmed_up)
}

// Counts from a cold start, and is none if the motor never overheats.
pub fn Heating.first_move_too_hot(self, rest: F64) -> Int? {
  safe_start = @warmest_safe_start() else return 1
  share = safe_start / @settled_start(rest)
  if share >= 1.0 { return none }
  cycles = -(-share).log1p() / @cycle_in_time_constants(rest)
  (cycles.floor() + 2.0).to_int_clamped()
}

// The usual rule of thumb keeps the cycle's RMS torque within the rating. It ignores how the heat
// rises and falls inside a cycle, so it's only right if a cycle is far shorter than the time
// constant.
pub fn rest_by_rms(effort: F64, duration: F64, continuous_torque: F64) -> F64 {
  max(0.0, effort / continuous_torque.powi(2) - duration)
}

pub fn rms_torque(effort: F64, cycle: F64) -> F64 { (effort / cycle).sqrt() }
