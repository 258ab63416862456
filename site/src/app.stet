import widgets/toasts
import widgets/tooltips
import ./calculator
import ./equations_view { EquationsPanel }
import ./form_view { Inputs }
import ./heating_view { HeatingPanel }
import ./masthead_view { Masthead }
import ./move_view { MovePanel }
import ./summary_view { Summary }
import ./table_view { TablePanel }

view Page() {
  <div class="page">
    <Masthead/>
    <main>
      <div class="answers" inert={calculator.is_stale}><Summary answers={calculator.answers}/></div>
      <div class="inputs"><Inputs/></div>
      <div class="details" inert={calculator.is_stale}>
        <MovePanel answers={calculator.answers}/>
        <EquationsPanel answers={calculator.answers}/>
        <HeatingPanel answers={calculator.answers}/>
        <TablePanel answers={calculator.answers}/>
      </div>
      if calculator.is_stale { <StaleNotice/> }
    </main>
    <toasts.ToastList/>
    <tooltips.Tooltips/>
  </div>
}

view StaleNotice() {
  live names = calculator.unusable_fields.map(field => field.label).join(", ")

  <p class="stale" role="alert">"These answers are out of date. Check: {@names}."</p>
}
