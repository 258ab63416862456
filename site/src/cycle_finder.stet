// The search for the best cycle, which runs while either verdict fails.
import worker
import ./calculator
import ./cycle { Offer, Outcome }
import ./form { Form }

const pause = 250ms

data Finding { typed: Form, offer: Offer? }

var finding: Finding? = none

// A finding only counts while the form is the one that it was found for.
pub live outcome: Outcome = if @finding is some(finding) and finding.typed == calculator.typed {
  if finding.offer is some(offer) { :offered(offer) } else { :no_settings }
} else {
  :unknown
}

// It waits for a pause in the typing, and then runs on another thread, where the next key stops it.
task search {
  run while not calculator.is_stale and not calculator.answers.passes_both()
  restart on calculator.typed

  await sleep(pause)
  typed = calculator.typed
  @finding = await worker.run(() => find(typed)) else find(typed)
}

fn find(typed: Form) -> Finding { Finding { typed, offer: cycle.best_offer(typed) } }
