// The table of positions that firmware plays back, one row for each tick of its control loop.
import ./motion {
  Motion, averages_half_its_top_speed, is_near, never_jumps, starts_at_zero, stays_between_stops,
}

part proofs/positions

// The longest table that can be downloaded.
pub const max_ticks = 1_000_000

// A longer table is more than the page can redraw as someone types.
pub const max_shown_ticks = 50_000

// A float holds each of these exactly, and the form's ranges reach a quarter of the way.
pub type Target = Int where 1 <= it <= 4_000_000_000_000_000

// Row 0 is the start. Other files can't write the rows, so every table keeps these rules.
pub type Positions { pub readonly target: Target, pub readonly counts: List<Int> }
  claim @counts.size >= 2 and @counts[0] == 0
  claim @counts[@counts.size - 1] == @target
  claim every row in 1..@counts.size { @counts[row - 1] <= @counts[row] }
  claim every count in @counts { 0 <= count <= @target }

// Floating point proposes the rows between the ends, and whole numbers have the last word.
pub fn Positions.new(target: Target, proposed: [Int]) -> Positions {
  claim result.target == target and result.counts.size == proposed.size + 2

  // A proposal is only changed if it would go backward or overshoot.
  claim every row, count in proposed {
    if result.counts[row] <= count <= target { result.counts[row + 1] == count }
  }

  claim every row, count in proposed {
    min(count, target) <= result.counts[row + 1] <= max(count, result.counts[row])
  }

  var counts: List<Int> = [0]
  for count in proposed { counts.push(count.clamp(counts[counts.size - 1], target)) }
  counts.push(target)
  Positions { target, counts }
}

pub fn Positions.last_tick(self) -> Int { @counts.size - 1 }

// How many counts the carriage moves in the tick that ends at this row.
pub fn Positions.step_to(self, tick: Int) -> Int {
  require 0 <= tick < @counts.size
  claim result >= 0

  if tick == 0 { 0 } else { @counts[tick] - @counts[tick - 1] }
}

// The first tick at which the move is over. One that ends on a tick, but for rounding, needs no
// more.
pub fn ticks_needed(motion: Motion, period: F64) -> Int {
  require 1e-9 <= period <= 1e20
  claim result >= 1 and F64(result - 1) * period < motion.duration
  claim if result <= max_ticks { motion.duration * (1.0 - 2e-12) <= F64(result) * period }

  (motion.duration / period * (1.0 - 1e-12)).ceil().to_int_clamped(low: 1)
}

// Where the curve is at a tick, in counts and their fractions.
pub spec fn exact_count(motion: Motion, target: Target, period: F64, tick: Int) -> F64 {
  motion.state_at(F64(tick) * period).position / motion.distance * F64(target)
}

// No row is further from the curve than rounding to a whole count takes it.
pub spec fn Positions.follows(self, motion: Motion, period: F64) -> Bool {
  every tick, count in @counts {
    is_near(F64(count), exact_count(motion, @target, period, tick), 0.5 + F64(@target) * 4e-11)
  }
}

// What the top speed covers in a tick, and a count more, since the rows at both ends are rounded.
pub spec fn longest_step(motion: Motion, target: Target, period: F64) -> F64 {
  motion.profile.top_speed() * period / motion.distance * F64(target) + 1.0 + F64(target) * 2e-10
}

pub spec fn Positions.steps_at_most(self, longest: F64) -> Bool {
  every tick in 1..@counts.size { F64(@counts[tick] - @counts[tick - 1]) <= longest }
}

// Each row is the nearest count to the true position. There's no table if it would be too long.
pub fn sample(motion: Motion, target: Target, period: F64) -> Positions? {
  require 1e-9 <= period <= 1e20
  claim (result is none) == (ticks_needed(motion, period) > max_ticks)
  claim if result is some(table) {
    table.target == target and table.last_tick() == ticks_needed(motion, period)
  }

  // These cover the last row too, so the table can't make up for a curve that falls short.
  claim if result is some(table) { table.follows(motion, period) }
  claim if result is some(table) { table.steps_at_most(longest_step(motion, target, period)) }

  ticks = ticks_needed(motion, period)
  if ticks > max_ticks { return none }
  var proposed = List<Int>()
  for tick in 1..ticks {
    invariant proposed.size == tick - 1
    invariant every row, count in proposed {
      count == nearest(exact_count(motion, target, period, row + 1))
    }

    share = motion.state_at(F64(tick) * period).position / motion.distance
    proposed.push((share * F64(target)).round().to_int_clamped())
  }

  table = Positions(target, proposed)
  proof sampled_table_is_true(table, motion, period)
  table
}
