// What to change when a move asks for too much of the motor.
import ./form { Field, Setup }
import ./motion { Motion }
import ./profile { Limits }
import ./report { Report }

// The choices are the numbers with three significant digits, from 0.01 up to 10,000,000.
const choices = 9 * 900

fn choice(index: Int) -> F64 { F64.from_decimal(100 + index % 900, index / 900 - 4) }

fn is_gentle_enough(setup: Setup, acceleration: F64) -> Bool {
  move = Motion(profile.quickest(setup.travel(), Limits { ..setup.limits, acceleration }))
  acceleration < setup.limits.acceleration and report.judge_peak(setup, move) == :within_rating
}

spec fn passes_with(setup: Setup, acceleration: F64) -> Bool {
  1e-9 <= acceleration <= 1e9
    and if Report(Setup {
      ..setup,
      limits: Limits { ..setup.limits, acceleration },
    }) returns answers {
      answers.is_peak_within_rating()
    }
}

// The highest acceleration limit that the motor can manage. It's none if even a crawl is too much.
pub fn gentler_acceleration(setup: Setup) -> F64? {
  // It's lower than the limit that was typed, and the peak verdict passes with it.
  claim if result is some(acceleration) {
    acceleration < setup.limits.acceleration and passes_with(setup, acceleration)
  }

  if not is_gentle_enough(setup, choice(0)) { return none }
  var enough = 0, too_much = choices
  while too_much - enough > 1 {
    invariant is_gentle_enough(setup, choice(enough))

    middle = (enough + too_much) / 2
    if is_gentle_enough(setup, choice(middle)) { enough = middle } else { too_much = middle }
  }

  choice(enough)
}

const crawl = Limits {
  speed: Field.speed.low,
  acceleration: Field.acceleration.low,
  jerk: Field.jerk.low,
}

// For a move that overheats a cold motor. Friction heats it for as long as the move lasts, so a
// gentler move isn't always a cooler one.
pub fn when_no_rest_helps(setup: Setup) -> Str {
  if Report(Setup { ..setup, limits: crawl }).rest_needed is none {
    "A crawl would overheat it too, so slower may be hotter. Try less friction or a larger motor."
  } else {
    "It takes a gentler move or a larger motor."
  }
}
