// Everything that the page says about one setup, and the two verdicts.
import ./field { Field }
import ./heating { Heating, Rest }
import ./motion { Motion, State, is_near }
import ./positions { Positions }
import ./profile { Limits, Profile }
import ./setup { Rating, Setup, starts_at }
import ./torque { Axis, Peak, passes_through }
import ./torque_curve { Demand, TorqueCurve }

part proofs/report

// Other files can't put a report together, so its parts are always about the same setup.
pub type Report {
  pub readonly setup: Setup,
  pub readonly profile: Profile,
  pub readonly motion: Motion,
  pub readonly peak: Peak,
  pub readonly effort: F64,
  pub readonly heating: Heating,
  pub readonly rest_needed: Rest?,
}
  claim @profile.is_plan_for(@setup.travel(), @setup.limits)
    and identical(@motion.profile, @profile)
  claim identical(@motion, Motion(profile.quickest(@setup.travel(), @setup.limits)))
  claim identical(@peak, @setup.axis.peak(@motion))
  claim identical(
    @heating,
    Heating(@motion, @setup.axis, @setup.continuous_torque, @setup.time_constant),
  )
  claim identical(@rest_needed, @heating.rest_needed())
  claim (@rest_needed is none) == (@heating.hottest_from(0.0) >= 1.0)

pub fn Report.new(setup: Setup) -> Report {
  claim identical(result.setup, setup)

  move = setup.plan_move()
  winding = Heating(move, setup.axis, setup.continuous_torque, setup.time_constant)
  Report {
    setup,
    profile: move.profile,
    motion: move,
    peak: setup.axis.peak(move),
    effort: setup.axis.effort(move),
    heating: winding,
    rest_needed: winding.rest_needed(),
  }
}

// At no moment does the carriage go backward, or break a limit that was typed.
pub proof fn keeps_to_limits(report: Report, time: F64) {
  spec (state, limits) = (report.motion.state_at(time), report.setup.limits)
  claim -limits.speed * 3e-12 <= state.speed <= limits.speed * (1.0 + 3e-12)
  claim state.acceleration.abs() <= limits.acceleration * (1.0 + 3e-12)
  claim state.jerk.abs() <= limits.jerk

  tops_are_within_limits(state, report.profile, limits)
}

pub fn Report.last_tick(self) -> Int { positions.ticks_needed(@motion, @setup.period) }

// The table that the page shows and downloads. It's none if it would be too long.
pub fn Report.positions(self) -> Positions? {
  spec target = @setup.target
  spec period = @setup.period
  spec counts_a_tick = @setup.limits.speed * period * @setup.counts_per_mm
  claim (result is none) == (@last_tick() > positions.max_ticks)
  claim if result is some(table) { table.last_tick() == @last_tick() }
  claim if result is some(table) { table.target == target and table.follows(@motion, period) }
  claim if result is some(table) {
    table.steps_at_most(counts_a_tick + 1.0 + F64(target) * 1e-9)
  }

  table = try positions.sample(@motion, @setup.target, @setup.period)
  proof steps_are_within_limit(self, table)
  table
}

// This runs at every keystroke, so it mustn't even make a table that's too long to show.
pub fn Report.shown_positions(self) -> Positions? {
  claim if @last_tick() > positions.max_shown_ticks {
    result is none and positions.sample never called
  } else {
    identical(result, @positions())
  }

  if @last_tick() > positions.max_shown_ticks { none } else { @positions() }
}

// The speed and the acceleration that go with a row of the table.
pub fn Report.feedforward(self, tick: Int) -> (F64, F64) {
  spec speed = result.0
  spec acceleration = result.1
  spec curve = @motion.state_at_tick(F64(tick) * @setup.period)
  claim if 0 < tick < @last_tick() {
    speed == max(curve.speed, 0.0) and acceleration == curve.acceleration
  } else {
    speed == 0.0 and acceleration == 0.0
  }

  // Firmware that follows them never backs up, or breaks a limit that was typed.
  claim 0.0 <= speed <= @setup.limits.speed * (1.0 + 3e-12)
  claim acceleration.abs() <= @setup.limits.acceleration * (1.0 + 3e-12)

  // The last tick can come a rounding error early, and a speed can be one below zero.
  if not (0 < tick < @last_tick()) { return (0.0, 0.0) }
  state = @motion.state_at_tick(F64(tick) * @setup.period)
  proof tops_are_within_limits(state, @profile, @setup.limits)
  (max(state.speed, 0.0), state.acceleration)
}

pub type PeakVerdict = within_rating | over_rating | too_fast

// No moment of the move needs more torque or speed than the motor has.
spec fn has_enough(setup: Setup, move: Motion) -> Bool {
  setup.axis.needs_at_most(move, setup.peak_torque)
    and if setup.torque_curve is some(curve) { curve.covers(setup.axis, move) }
}

// Some moment of the move needs more torque than the motor has then.
spec fn runs_short(setup: Setup, move: Motion) -> Bool {
  any state: State {
    (any segment in move.segments { passes_through(segment, state) })
      and (setup.axis.torque(state) > setup.peak_torque
        or (setup.torque_curve is some(curve) and curve.is_short_for(setup.axis, state)))
  }
}

// This needs no model of the heat, so it's quick enough to try on many moves.
pub fn judge_peak(setup: Setup, move: Motion) -> PeakVerdict {
  claim (result == :too_fast)
    == (setup.torque_curve is some(curve)
      and setup.axis.rpm(move.profile.top_speed()) > curve.highest_rpm * (1.0 + 2e-12))
  claim if result == :within_rating { has_enough(setup, move) }
  claim if result == :over_rating { runs_short(setup, move) }

  (axis, peak) = (setup.axis, setup.axis.peak(move))
  if setup.torque_curve is some(curve) {
    if not curve.reaches(axis.rpm(move.profile.top_speed())) { return :too_fast }
    if not curve.tightest(axis, move, peak).is_met() { return :over_rating }
  }

  proof rating_has_room(axis, move, peak.torque, setup.peak_torque)
  if peak.torque <= setup.peak_torque { :within_rating } else { :over_rating }
}

pub fn Report.peak_verdict(self) -> PeakVerdict {
  // A speed limit that's no more than the highest speed is never too fast, even if it's exactly
  // that.
  claim if result == :too_fast {
    @setup.torque_curve is some(curve) and @setup.axis.rpm(@setup.limits.speed) > curve.highest_rpm
  }

  if @setup.torque_curve is some(curve) {
    proof limit_is_reached(
      @profile.top_speed(),
      @setup.limits.speed,
      @setup.axis.travel_per_turn,
      curve.highest_rpm,
    )
  }

  judge_peak(@setup, @motion)
}

pub fn Report.top_rpm(self) -> F64 { @setup.axis.rpm(@profile.top_speed()) }

// How a move stands against the motor's torque curve.
pub data CurveFit { curve: TorqueCurve, worst: WorstMoment }

// A move that's too fast has no tightest moment, so its worst is at its top speed.
pub type WorstMoment = tightest(Demand) | too_fast(rpm: F64, torque: F64)

pub fn Report.curve_fit(self) -> CurveFit? {
  claim (result is none) == (@setup.torque_curve is none)
  claim if result is some(fit) {
    (fit.worst is :too_fast(_, _)) == (@peak_verdict() == :too_fast)
  }

  curve = try @setup.torque_curve
  if curve.reaches(@top_rpm()) {
    return CurveFit { curve, worst: :tightest(curve.tightest(@setup.axis, @motion, @peak)) }
  }

  torque = @setup.axis.torque(State { speed: @profile.top_speed() })
  CurveFit { curve, worst: :too_fast(@top_rpm(), torque) }
}

pub fn Report.is_peak_within_rating(self) -> Bool {
  // A motor that passes is never asked for more than its rating, and one that fails really is.
  claim if result { has_enough(@setup, @motion) }
  claim result or @peak_verdict() == :too_fast or runs_short(@setup, @motion)
  claim result
    or @setup.torque_curve is not none
    or (@setup.axis.torque(@peak.state) > @setup.peak_torque
      and any segment in @motion.segments { passes_through(segment, @peak.state) })

  @peak_verdict() == :within_rating
}

pub type HeatVerdict = stays_cool | needs_more_rest | overheats_in_one_move

pub fn Report.heat_verdict(self) -> HeatVerdict {
  // A motor passes just when some rest is enough for it, and it's given that much.
  claim (result == :stays_cool) == (@rest_needed is some(needed) and @setup.rest >= needed)

  // It's only told that no rest helps if one move from cold reaches its rating.
  claim (result == :overheats_in_one_move) == (@heating.hottest_from(0.0) >= 1.0)

  // The rest needed is proved to be enough, but that a longer one is never hotter rests on `exp`.
  tested claim result != :stays_cool or @heating.hottest_ever(@setup.rest) <= 1.0 + 1e-9
  tested claim result == :stays_cool or @heating.hottest_ever(@setup.rest) >= 1.0 - 1e-9

  match @rest_needed {
    none => :overheats_in_one_move
    some(rest) if @setup.rest >= rest => :stays_cool
    some(_) => :needs_more_rest
  }
}

pub fn Report.passes_both(self) -> Bool {
  @is_peak_within_rating() and @heat_verdict() == :stays_cool
}

// The verdicts are separate: neither changes with the numbers that belong to the other.
pub proof fn peak_verdict_ignores_heat(
  setup: Setup,
  rest: F64,
  continuous_torque: Rating,
  time_constant: F64,
) {
  spec changed = Setup { ..setup, rest, continuous_torque, time_constant }
  claim if Report(setup) returns before and Report(changed) returns after {
    after.peak_verdict() == before.peak_verdict()
  }
}

pub proof fn heat_verdict_ignores_peak(
  setup: Setup,
  peak_torque: Rating,
  torque_curve: TorqueCurve?,
) {
  require starts_at(torque_curve, peak_torque)

  spec changed = Setup { ..setup, peak_torque, torque_curve }
  claim if Report(setup) returns before and Report(changed) returns after {
    after.heat_verdict() == before.heat_verdict()
      and identical(after.rest_needed, before.rest_needed)
  }
}

// The motor's torque has no say in the move or its table.
pub proof fn move_ignores_peak(
  setup: Setup,
  peak_torque: Rating,
  torque_curve: TorqueCurve?,
  tick: Int,
) {
  require starts_at(torque_curve, peak_torque)

  spec changed = Setup { ..setup, peak_torque, torque_curve }
  claim if Report(setup) returns before and Report(changed) returns after {
    identical(after.motion, before.motion)
      and identical(after.feedforward(tick), before.feedforward(tick))
      and if before.positions() returns table and after.positions() returns same {
        identical(same, table)
      }
  }
}

pub fn Report.rms_torque(self) -> F64 {
  heating.rms_torque(@effort, @motion.duration + @setup.rest)
}

// A rest is shown in whole milliseconds. It's rounded up, so that it's safe to copy.
pub fn whole_milliseconds(seconds: Rest) -> Int {
  claim F64(result - 1) / 1000.0 < seconds <= F64(result) / 1000.0
  claim Field.rest.low <= F64(result) <= Field.rest.high

  nearest = (seconds * 1000.0).round().to_int_clamped(0, 1_000_000_000_000)
  if F64(nearest) / 1000.0 >= seconds { nearest } else { nearest + 1 }
}

// So the rest that's shown passes when it's typed in, and a millisecond less doesn't.
pub proof fn shown_rest_passes(setup: Setup, milliseconds: Int) {
  spec changed = Setup { ..setup, rest: F64(milliseconds) / 1000.0 }
  claim if Report(setup) returns before
      and before.rest_needed is some(needed)
      and Report(changed) returns after {
    (milliseconds != whole_milliseconds(needed) or after.heat_verdict() == :stays_cool)
      and (milliseconds != whole_milliseconds(needed) - 1
        or after.heat_verdict() == :needs_more_rest)
  }
}
