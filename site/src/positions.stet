// The table of positions that firmware plays back, one row for each tick of its control loop.
import ./motion { Motion }

// A longer table is more than the page can redraw as someone types.
pub const max_ticks = 50_000

pub type Target = Int where it >= 1

// Row 0 is the start. Other files can't write the rows, so every table keeps these rules.
pub type Positions { pub readonly target: Target, pub readonly counts: List<Int> }
  claim @counts.size >= 2 and @counts[0] == 0
  claim @counts[@counts.size - 1] == @target
  claim every row in 1..@counts.size { @counts[row - 1] <= @counts[row] }
  claim every count in @counts { 0 <= count <= @target }

// Floating point proposes the rows between the ends, and whole numbers have the last word.
pub fn Positions.new(target: Target, proposed: [Int]) -> Positions {
  claim result.target == target and result.counts.size == proposed.size + 2

  // A proposal is only changed if it would go backward or overshoot.
  claim every row, count in proposed {
    if result.counts[row] <= count <= target { result.counts[row + 1] == count }
  }

  var counts: List<Int> = [0]
  for count in proposed { counts.push(count.clamp(counts[counts.size - 1], target)) }
  counts.push(target)
  Positions { target, counts }
}

pub fn Positions.last_tick(self) -> Int { @counts.size - 1 }

// How many counts the carriage moves in the tick that ends at this row.
pub fn Positions.step_to(self, tick: Int) -> Int {
  require 0 <= tick < @counts.size
  claim result >= 0

  if tick == 0 { 0 } else { @counts[tick] - @counts[tick - 1] }
}

// The first tick at which the move is over. One that ends on a tick, but for rounding, needs no
// more.
pub fn ticks_needed(motion: Motion, period: F64) -> Int {
  (motion.duration / period * (1.0 - 1e-12)).ceil().to_int_clamped(low: 1)
}

// Each row is the nearest count to the true position. There's no table if it would be too long.
pub fn sample(motion: Motion, target: Target, period: F64) -> Positions? {
  claim (result is none) == (ticks_needed(motion, period) > max_ticks)
  claim if result is some(positions) { positions.target == target }

  ticks = ticks_needed(motion, period)
  if ticks > max_ticks { return none }
  var proposed = List<Int>()
  for tick in 1..ticks {
    share = motion.state_at(F64(tick) * period).position / motion.distance
    proposed.push((share * F64(target)).round().to_int_clamped())
  }

  Positions(target, proposed)
}
