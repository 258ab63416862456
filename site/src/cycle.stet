// The settings that are offered when a verdict fails: the ones that pass both with the shortest
// cycle.
import ./cycle_search
import ./field { Field }
import ./figures
import ./form { Form }
import ./profile { Limits }
import ./report { Report }
import ./setup { Setup }

pub const settings = [Field.speed, Field.acceleration, Field.rest]

// The form is the whole of what the offer's button loads. Times are in seconds.
pub data Offer { form: Form, move_time: F64, rest: F64 }

pub fn Offer.cycle(self) -> F64 { @move_time + @rest }

// What the search has found for the form, if it has finished.
pub type Outcome = unknown | offered(Offer) | no_settings

// It's none if the search finds no settings that pass.
pub fn best_offer(typed: Form) -> Offer? {
  claim if result is some(offer) {
    every field: Field {
      settings.has(field) or offer.form.text(field) == typed.text(field)
    }
  }

  // It passes both verdicts once it's applied, raises no limit, and doesn't shorten the rest.
  claim if result is some(offer) {
    typed.setup() is some(before)
      and offer.form.setup() is some(after)
      and after.limits.speed <= before.limits.speed
      and after.limits.acceleration <= before.limits.acceleration
      and after.rest >= before.rest
      and offer.rest == after.rest
      and if Report(after) returns answers {
        answers.is_peak_within_rating()
          and answers.heat_verdict() == :stays_cool
          and identical(offer.move_time, answers.motion.duration)
      }
  }

  before = try typed.setup()
  offered = with_limits(typed, before, try cycle_search.best_limits(before))

  // Neither the search nor the writing of numbers is proved, so the form is checked on every call.
  after = offered.setup() else panic("the offer can't be typed in")
  answers = Report(after)
  is_gentler = after.limits.speed <= before.limits.speed
    and after.limits.acceleration <= before.limits.acceleration
    and after.rest >= before.rest

  if not (is_gentler and answers.passes_both()) { panic("the offer is wrong") }
  Offer { form: offered, move_time: answers.motion.duration, rest: after.rest }
}

// A setting that stays the same keeps its text.
fn with_limits(typed: Form, before: Setup, limits: Limits) -> Form {
  claim every field: Field {
    settings.has(field) or result.text(field) == typed.text(field)
  }

  var offered = typed
  if limits.speed != before.limits.speed { offered.set(:speed, figures.plain(limits.speed)) }
  if limits.acceleration != before.limits.acceleration {
    offered.set(:acceleration, figures.plain(limits.acceleration))
  }

  needed = Report(Setup { ..before, limits }).rest_needed else panic("no rest helps the offer")
  if cycle_search.rest_to_offer(before.rest, needed) > before.rest {
    offered.set(:rest, "{report.whole_milliseconds(needed)}")
  }

  offered
}
