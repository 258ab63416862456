import widgets/tooltips
import ./calculator
import ./equations_view { EquationsPanel }
import ./form_view { Inputs }
import ./heating_view { HeatingPanel }
import ./move_view { MovePanel }
import ./summary_view { Summary }
import ./table_view { TablePanel }

view Page() {
  <div class="page">
    <Masthead/>
    <main>
      <div class="answers" inert={calculator.is_stale}><Summary answers={calculator.answers}/></div>
      <div class="inputs"><Inputs/></div>
      <div class="details" inert={calculator.is_stale}>
        <MovePanel answers={calculator.answers}/>
        <EquationsPanel answers={calculator.answers}/>
        <HeatingPanel answers={calculator.answers}/>
        <TablePanel answers={calculator.answers}/>
      </div>
      if calculator.is_stale { <StaleNotice/> }
    </main>
    <tooltips.Tooltips/>
  </div>
}

view Masthead() {
  <header class="masthead">
    <svg viewBox="0 0 32 32" aria-hidden="true">
      <rect width="32" height="32" rx="7"/>
      <path d="M5 24C18 24 14 8 27 8"/>
    </svg>
    <hgroup>
      <h1>"Shortest Smooth Move"</h1>
      <p>"The quickest move within your limits, and whether the motor can keep it up."</p>
    </hgroup>
  </header>
}

view StaleNotice() {
  live names = calculator.unusable_fields.map(field => field.label).join(", ")

  <p class="stale" role="alert">"These answers are out of date. Check: {@names}."</p>
}
