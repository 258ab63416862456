// Shows that keeping the rows in order, and ending on the target, never takes one off the curve.
part of positions

spec fn nearest(count: F64) -> Int { count.round().to_int_clamped() }

spec fn is_sampled(table: Positions, motion: Motion, period: F64) -> Bool {
  1e-9 <= period <= 1e20
    and table.last_tick() == ticks_needed(motion, period)
    and table.last_tick() <= max_ticks
    and every tick in 1..table.last_tick() {
      proposed = nearest(exact_count(motion, table.target, period, tick))
      min(proposed, table.target) <= table.counts[tick] <= max(proposed, table.counts[tick - 1])
    }
}

proof fn sampled_table_is_true(table: Positions, motion: Motion, period: F64) {
  require is_sampled(table, motion, period)

  spec (target, counts) = (table.target, table.counts)
  claim table.follows(motion, period) and table.steps_at_most(longest_step(motion, target, period))

  prove every tick, count in counts {
    is_near(F64(count), exact_count(motion, target, period, tick), 0.5 + F64(target) * 4e-11)
  } by {
    row_is_near(table, motion, period, tick)
  }

  prove every tick in 1..counts.size {
    F64(counts[tick] - counts[tick - 1]) <= longest_step(motion, target, period)
  } by {
    step_is_within(table, motion, period, tick)
  }
}

proof fn row_is_near(table: Positions, motion: Motion, period: F64, tick: Int) {
  require is_sampled(table, motion, period) and 0 <= tick <= table.last_tick()

  spec (target, exact) = (table.target, exact_count(motion, table.target, period, tick))
  claim is_near(F64(table.counts[tick]), exact, 0.5 + F64(target) * 4e-11)

  count_is_in_range(motion, target, period, tick)
  if tick == table.last_tick() {
    last_tick_arrives(motion, target, period)
    end_is_near(exact, target)
  } else if tick == 0 {
    first_tick_is_at_zero(motion, target, period)
  } else {
    row_is_not_ahead(table, motion, period, tick, tick)
    rounds_within(table.counts[tick], exact, exact, target)
  }
}

proof fn end_is_near(exact: F64, target: Target) {
  require F64(target) * (1.0 - 3e-11) <= exact <= F64(target) * (1.0 + 3e-11)
  claim is_near(F64(target), exact, 0.5 + F64(target) * 4e-11)
}

proof fn first_tick_is_at_zero(motion: Motion, target: Target, period: F64) {
  require 1e-9 <= period <= 1e20
  claim is_near(0.0, exact_count(motion, target, period, 0), 0.5 + F64(target) * 4e-11)

  prove identical(F64(0) * period, 0.0)

  starts_at_zero(motion)
}

// A row that was held up to the one before is still no further on than any later point of the
// curve.
proof fn row_is_not_ahead(table: Positions, motion: Motion, period: F64, tick: Int, later: Int) {
  require is_sampled(table, motion, period) and 0 <= tick <= later < table.last_tick()

  spec (target, limit) = (table.target, exact_count(motion, table.target, period, later))
  claim F64(table.counts[tick]) <= limit + (0.5 + F64(target) * 4e-11)

  decreases tick

  count_is_in_range(motion, target, period, tick)
  counts_rise(motion, target, period, tick, later)
  rounds_within(table.counts[tick], exact_count(motion, target, period, tick), limit, target)
  if tick > 0 { row_is_not_ahead(table, motion, period, tick - 1, later) }
}

spec fn is_in_range(exact: F64, target: Target) -> Bool {
  -F64(target) * 3e-11 <= exact <= F64(target) * (1.0 + 3e-11)
}

proof fn rounds_within(count: Int, exact: F64, later: F64, target: Target) {
  require 0 <= count <= target and is_in_range(exact, target) and is_in_range(later, target)
  require exact <= later + F64(target) * 3e-11 or exact == later

  spec slack = 0.5 + F64(target) * 4e-11
  claim if count == 0 or count <= nearest(exact) { F64(count) <= later + slack }
  claim if count >= min(nearest(exact), target) { exact - slack <= F64(count) }

  prove exact.abs() <= 2.0 * F64(target)
  prove later.abs() <= 2.0 * F64(target)
  rounds_by_half(count, exact, target)
}

proof fn rounds_by_half(count: Int, exact: F64, target: Target) {
  require 0 <= count <= target and -1e6 <= exact <= 5e15 and exact.abs() <= 2.0 * F64(target)
  claim if count <= nearest(exact) { F64(count) <= exact + (0.5 + F64(target) * 1e-12) }
  claim if count >= nearest(exact) { F64(count) >= exact - (0.5 + F64(target) * 1e-12) }
}

proof fn count_is_in_range(motion: Motion, target: Target, period: F64, tick: Int) {
  require 1e-9 <= period <= 1e20 and 0 <= tick <= max_ticks
  claim is_in_range(exact_count(motion, target, period, tick), target)

  stays_between_stops(motion, F64(tick) * period)
  share_is_in_range(motion.state_at(F64(tick) * period).position, motion.distance, target)
}

proof fn share_is_in_range(position: F64, distance: F64, target: Target) {
  require 1e-10 <= distance <= 2e9 and -distance * 2.1e-11 <= position <= distance * (1.0 + 2.1e-11)
  claim is_in_range(position / distance * F64(target), target)
  claim if position >= distance * (1.0 - 2.8e-11) {
    position / distance * F64(target) >= F64(target) * (1.0 - 3e-11)
  }
}

proof fn counts_rise(motion: Motion, target: Target, period: F64, tick: Int, later: Int) {
  require 1e-9 <= period <= 1e20 and 0 <= tick <= later <= max_ticks
  claim exact_count(motion, target, period, tick)
    <= exact_count(motion, target, period, later) + F64(target) * 3e-11

  spec (from, to) = (F64(tick) * period, F64(later) * period)
  never_jumps(motion, from, to)
  stays_between_stops(motion, from)
  stays_between_stops(motion, to)
  shares_rise(
    motion.state_at(from).position,
    motion.state_at(to).position,
    motion.distance,
    F64(target),
  )
}

proof fn shares_rise(early: F64, late: F64, distance: F64, target: F64) {
  require 1e-10 <= distance <= 2e9 and 1.0 <= target <= 4e15 and -(distance * 2e-11) <= late - early
  require -distance * 2.1e-11 <= early <= distance * (1.0 + 2.1e-11)
  require -distance * 2.1e-11 <= late <= distance * (1.0 + 2.1e-11)
  claim early / distance * target <= late / distance * target + target * 3e-11

  prove early.abs() <= 2.0 * distance and late.abs() <= 2.0 * distance
  prove (early / distance).abs() <= 3.0 and (late / distance).abs() <= 3.0
  prove early / distance <= late / distance + 2.5e-11
}

proof fn last_tick_arrives(motion: Motion, target: Target, period: F64) {
  spec ticks = ticks_needed(motion, period)

  require 1e-9 <= period <= 1e20 and ticks <= max_ticks

  claim exact_count(motion, target, period, ticks) >= F64(target) * (1.0 - 3e-11)

  spec time = F64(ticks) * period
  stays_between_stops(motion, time)
  share_is_in_range(motion.state_at(time).position, motion.distance, target)
}

proof fn step_is_within(table: Positions, motion: Motion, period: F64, tick: Int) {
  require is_sampled(table, motion, period) and 1 <= tick <= table.last_tick()

  spec (target, before, after) = (table.target, table.counts[tick - 1], table.counts[tick])
  claim F64(after - before) <= longest_step(motion, target, period)

  spec (from, to) = (F64(tick - 1) * period, F64(tick) * period)
  spec (early, late) = (motion.state_at(from).position, motion.state_at(to).position)
  spec (top, distance) = (motion.profile.top_speed(), motion.distance)
  row_is_near(table, motion, period, tick - 1)
  row_is_near(table, motion, period, tick)
  count_is_in_range(motion, target, period, tick - 1)
  count_is_in_range(motion, target, period, tick)
  tick_takes_a_period(tick, period)
  never_jumps(motion, from, to)
  stays_between_stops(motion, from)
  stays_between_stops(motion, to)
  prove from <= F64(table.last_tick() - 1) * period
  averages_half_its_top_speed(motion)
  tick_limits_reach(top, from, to - from, period, motion.duration)
  reach_limits_travel(early, late, top * (to - from), top * period, top * motion.duration, distance)
  shares_step(early, late, top * period, distance, F64(target))
  rows_step(
    before,
    after,
    early / distance * F64(target),
    late / distance * F64(target),
    top * period / distance * F64(target),
    target,
  )
}

proof fn tick_takes_a_period(tick: Int, period: F64) {
  require 1e-9 <= period <= 1e20 and 1 <= tick <= max_ticks

  spec (from, to) = (F64(tick - 1) * period, F64(tick) * period)
  claim 0.0 <= from <= to <= 1e30 and 0.0 <= to - from <= period + (from + period) * 1e-15
}

// A late tick's times are rounded by a larger share of the period, but by no more of the move.
proof fn tick_limits_reach(top: F64, from: F64, span: F64, period: F64, duration: F64) {
  require 1e-29 <= top <= 2e9 and 1e-9 <= period <= 1e20 and 1e-19 <= duration <= 1e21
  require 0.0 <= from <= duration and 0.0 <= span <= period + (from + period) * 1e-15
  claim 0.0 <= top * span <= top * period + (top * duration + top * period) * 4e-15
}

proof fn reach_limits_travel(
  early: F64,
  late: F64,
  found: F64,
  ideal: F64,
  whole: F64,
  distance: F64,
) {
  require 1e-10 <= distance <= 2e9 and 0.0 <= ideal <= 1e30 and 0.0 <= whole <= 2.01 * distance
  require -distance * 2.1e-11 <= early <= distance * (1.0 + 2.1e-11)
  require -distance * 2.1e-11 <= late <= distance * (1.0 + 2.1e-11)
  require 0.0 <= found <= ideal + (whole + ideal) * 4e-15
    and late - early <= found + distance * 2e-11
  claim late - early <= ideal + distance * 2.1e-11
}

proof fn shares_step(early: F64, late: F64, reach: F64, distance: F64, target: F64) {
  require 1e-10 <= distance <= 2e9 and 1.0 <= target <= 4e15 and 0.0 <= reach <= 1e30
  require -distance * 2.1e-11 <= early <= distance * (1.0 + 2.1e-11)
  require -distance * 2.1e-11 <= late <= distance * (1.0 + 2.1e-11)
  require late - early <= reach + distance * 2.1e-11
  claim late / distance * target
      <= early / distance * target + reach / distance * target + target * 3e-11 by {
    cases reach <= 4.0 * distance
  }

  prove early.abs() <= 2.0 * distance and late.abs() <= 2.0 * distance
  prove (early / distance).abs() <= 3.0 and (late / distance).abs() <= 3.0
  prove late / distance <= early / distance + reach / distance + 2.5e-11 by {
    cases reach <= 4.0 * distance
  }
}

proof fn rows_step(before: Int, after: Int, early: F64, late: F64, reach: F64, target: Target) {
  require 0 <= before <= after <= target
    and is_in_range(early, target)
    and is_in_range(late, target)
  require 0.0 <= reach <= 1e57 and late <= early + reach + F64(target) * 3e-11
  require is_near(F64(before), early, 0.5 + F64(target) * 4e-11)
  require is_near(F64(after), late, 0.5 + F64(target) * 4e-11)
  claim F64(after - before) <= reach + 1.0 + F64(target) * 2e-10 by { cases reach <= F64(target) }

  prove early.abs() <= 2.0 * F64(target) and late.abs() <= 2.0 * F64(target)
}
