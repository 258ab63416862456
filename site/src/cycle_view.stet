// The offer of the best cycle, which is shown while either verdict fails.
import widgets/toasts
import ./calculator
import ./cycle { Offer }
import ./cycle_finder
import ./figures
import ./form { Form }

pub view BestCycle() {
  <section id="best-cycle" aria-label="Best cycle">
    <h2>"Best cycle"</h2>
    <div class="outcome" role="status">
      match cycle_finder.outcome {
        :offered(offer) => <Settings offer={offer}/>
        :no_settings => <p>
          "No settings of the speed limit, acceleration limit and rest pass both verdicts. Try less friction or a larger motor."
        </p>
        :unknown if calculator.is_stale => <p class="muted">
          "This waits until every field can be used."
        </p>
        :unknown => <p class="muted">
          "Looking for the quickest settings that pass both verdicts…"
        </p>
      }
    </div>
  </section>
}

view Settings(offer: Offer) {
  <dl>
    for field in cycle.settings {
      number = offer.form.number(field) else panic("the offer is unusable")
      <div>
        <dt>{field.label}</dt>
        <dd>"{figures.plain(number, 12)} {field.unit}"</dd>
      </div>
    }
    <div><dt>"Move time"</dt><dd>{figures.time(offer.move_time)}</dd></div>
    <div><dt>"Cycle"</dt><dd>{figures.time(offer.cycle())}</dd></div>
    <div><dt>"Moves a minute"</dt><dd>{figures.plain(60.0 / offer.cycle(), 3)}</dd></div>
  </dl>
  <button class="small primary" on.click={apply(offer.form)}>"Use these settings"</button>
}

// Undo only restores the three settings, so it keeps whatever else has been typed since.
action apply(offered: Form) {
  overlap if running

  before = calculator.typed
  use_settings_of(offered)
  if await toasts.show_with_button("Applied the best cycle.", "Undo") { use_settings_of(before) }
}

fn use_settings_of(source: Form) {
  var next = calculator.typed
  for field in cycle.settings { next.set(field, source.text(field)) }
  calculator.change(:cycle_settings, next)
}

// Those three settings mustn't reach another machine. Stopping the action takes its toast away.
task withdraw_undo {
  restart on calculator.cycle_undo_withdrawals

  apply.stop()
}
