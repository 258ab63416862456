// The equations that the page shows for a move, written as a textbook would have them.
import ./formula { Equation, Formula, named }
import ./heating
import ./motion { State }
import ./report { CurveFit, Report }
import ./torque { Axis }
import ./torque_curve { Demand, TorqueCurve }

pub fn timing(answers: Report) -> List<Equation> {
  (found, limits) = (answers.profile, answers.setup.limits)
  distance = named("D", "", answers.setup.travel())
  speed = named("V", "", limits.speed)
  acceleration = named("A", "", limits.acceleration)
  jerk = named("J", "", limits.jerk)
  ramp = named("t", "j", found.ramp)
  hold = named("t", "a", found.hold)
  cruise = named("t", "v", found.cruise)

  each_ramp = Equation("Each ramp", ramp, _, "s")
  each_hold = Equation("Steady acceleration", hold, _, "s")
  the_cruise = Equation("Cruise", cruise, _, "s")
  total = Equation("Move time", named("T", "", found.duration()), _, "s")
  top_speed = Equation("Top speed", named("v", "max", found.top_speed()), _, "mm/s")
  top_acceleration = Equation(
    "Top acceleration",
    named("a", "max", found.top_acceleration()),
    jerk.times(ramp),
    "mm/s²",
  )

  match found.shape() {
    :full => [
      each_ramp(acceleration.over(jerk)),
      each_hold(speed.over(acceleration).minus(ramp)),
      the_cruise(distance.over(speed).minus(ramp.scaled(2.0)).minus(hold)),
      total(ramp.scaled(4.0).plus(hold.scaled(2.0)).plus(cruise)),
    ]
    :no_cruise => {
      root = Formula.square_root(Formula.square(ramp).plus(distance.scaled(4.0).over(acceleration)))
      [
        each_ramp(acceleration.over(jerk)),
        each_hold(root.minus(ramp.scaled(3.0)).over(:constant(2.0))),
        top_speed(acceleration.times(ramp.plus(hold))),
        total(ramp.scaled(4.0).plus(hold.scaled(2.0))),
      ]
    }
    :no_hold => [
      each_ramp(:square_root(speed.over(jerk))),
      top_acceleration,
      the_cruise(distance.over(speed).minus(ramp.scaled(2.0))),
      total(ramp.scaled(4.0).plus(cruise)),
    ]
    :ramps_only => [
      each_ramp(:cube_root(distance.over(jerk.scaled(2.0)))),
      top_acceleration,
      top_speed(jerk.times(:square(ramp))),
      total(ramp.scaled(4.0)),
    ]
  }
}

// These are in meters and not millimeters, so that they give newton meters.
pub fn torque(answers: Report) -> List<Equation> {
  (axis, peak) = (answers.setup.axis, answers.peak)
  radius = named("r", "", axis.radius())
  mass = named("M", "", axis.effective_mass())
  travel = named("L", "", axis.travel_per_turn / 1000.0)
  rotor = named("I", "", axis.rotor_inertia * 1e-4).over(:square(radius))
  [
    Equation("Lever arm", radius, travel.over(named("π", "", 3.141592653589793).scaled(2.0)), "m"),
    Equation("Mass with the rotor", mass, named("m", "", axis.mass).plus(rotor), "kg"),
    Equation("Peak torque", named("τ", "", peak.torque), torque_for(axis, peak.state), "N·m"),
  ]
}

fn torque_for(axis: Axis, state: State) -> Formula {
  inertia = named("M", "", axis.effective_mass()).times(named("a", "", state.acceleration / 1000.0))
  drag = named("b", "", axis.drag).times(named("v", "", state.speed / 1000.0))
  named("r", "", axis.radius()).times(inertia.plus(named("F", "", axis.friction)).plus(drag))
}

pub fn against_curve(answers: Report, fit: CurveFit) -> List<Equation> {
  axis = answers.setup.axis
  match fit.worst {
    :tightest(moment) => tightest(axis, fit.curve, moment)
    :too_fast(rpm, _) => {
      turning = rpm_for(axis, named("v", "max", answers.profile.top_speed() / 1000.0))
      [Equation("Top motor speed", named("n", "max", rpm), turning, "rpm")]
    }
  }
}

fn rpm_for(axis: Axis, speed: Formula) -> Formula {
  speed.scaled(60.0).over(named("L", "", axis.travel_per_turn / 1000.0))
}

fn tightest(axis: Axis, curve: TorqueCurve, moment: Demand) -> List<Equation> {
  rpm = named("n", "", moment.rpm)
  needed = named("τ", "", moment.torque)
  available = named("τ", "m", moment.available)
  (peak, last) = (named("τ", "p", curve.peak_torque), named("τ", "h", curve.last_torque))
  (full, highest) = (named("n", "f", curve.full_rpm), named("n", "h", curve.highest_rpm))
  line = last.plus(peak.minus(last).times(highest.minus(rpm).over(highest.minus(full))))
  [
    Equation("Motor speed", rpm, rpm_for(axis, named("v", "", moment.state.speed / 1000.0)), "rpm"),
    Equation("Torque needed", needed, torque_for(axis, moment.state), "N·m"),
    Equation(
      "Torque available",
      available,
      if moment.rpm <= curve.full_rpm { peak } else { line },
      "N·m",
    ),
    Equation(
      "Share needed",
      named("s", "", moment.share() * 100.0),
      needed.scaled(100.0).over(available),
      "%",
    ),
  ]
}

// A rest is only worked out if one is needed, since the formulas would otherwise give less than
// zero.
pub fn heat(answers: Report) -> List<Equation> {
  setup = answers.setup
  effort = named("E", "", answers.effort)
  duration = named("T", "", answers.motion.duration)
  rms = Formula.square_root(effort.over(duration.plus(named("t", "p", setup.rest))))
  var shown: List<Equation> = [
    Equation("RMS torque", named("τ", "rms", answers.rms_torque()), rms, "N·m"),
  ]

  by_rms = heating.rest_by_rms(answers.effort, answers.motion.duration, setup.continuous_torque)
  if by_rms > 0.0 {
    rule = effort.over(:square(named("τ", "c", setup.continuous_torque))).minus(duration)
    shown.push(Equation("Rest by the RMS rule", named("t", "rms", by_rms), rule, "s"))
  }

  if answers.rest_needed is some(rest)
      and rest > 0.0
      and answers.heating.warmest_safe_start() is some(start) {
    lag = named("t", "w", setup.time_constant)
    added = named("q", "", answers.heating.added).over(named("h", "", start))
    cooling = lag.times(:logarithm(Formula.decay(duration.over(lag)).plus(added)))
    shown.push(Equation("Rest needed", named("t", "r", rest), cooling, "s"))
  }

  shown
}
