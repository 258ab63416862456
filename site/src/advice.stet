// What to change when a move asks for too much of the motor.
import ./cycle { Outcome }
import ./field { Field }
import ./limit { Limit, last_choice }
import ./motion { Motion }
import ./profile { Limits }
import ./report { Report }
import ./setup { Setup }

fn is_gentle_enough(setup: Setup, limit: Limit, value: F64) -> Bool {
  changed = limit.changed(setup, value)
  verdict = report.judge_peak(changed, changed.plan_move())
  value < limit.value_in(setup.limits) and verdict == :within_rating
}

spec fn passes_with(setup: Setup, limit: Limit, value: F64) -> Bool {
  1e-9 <= value <= 1e9
    and if Report(limit.changed(setup, value)) returns answers { answers.is_peak_within_rating() }
}

// The highest value of one limit that the motor can manage. It's none if even a crawl is too much.
// Lowering either limit never raises the top speed or acceleration, so all below it pass too.
pub fn gentler(setup: Setup, limit: Limit) -> F64? {
  // It's lower than the limit that was typed, and the peak verdict passes with it.
  claim if result is some(value) {
    value < limit.value_in(setup.limits) and passes_with(setup, limit, value)
  }

  if not is_gentle_enough(setup, limit, limit.choice(0)) { return none }
  var enough = 0, too_much = last_choice
  while too_much - enough > 1 {
    invariant is_gentle_enough(setup, limit, limit.choice(enough))

    middle = (enough + too_much) / 2
    if is_gentle_enough(setup, limit, limit.choice(middle)) {
      enough = middle
    } else {
      too_much = middle
    }
  }

  limit.choice(enough)
}

const crawl = Limits {
  speed: Field.speed.low,
  acceleration: Field.acceleration.low,
  jerk: Field.jerk.low,
}

// For a move that overheats a cold motor. Friction heats it for as long as the move lasts, so a
// gentler move isn't always a cooler one. Even if a crawl overheats it, a move in between may not,
// and only the search for the best cycle can tell.
pub fn when_no_rest_helps(setup: Setup, search: Outcome) -> Str {
  match search {
    :unknown => "Even a cold motor overheats in one move."
    :offered(_) => "A gentler move will do, such as the best cycle below."
    :no_settings if Report(Setup { ..setup, limits: crawl }).rest_needed is none =>
      "A crawl would overheat it too, so slower may be hotter. Try less friction or a larger motor."
    :no_settings => "It takes a gentler move or a larger motor."
  }
}
