import widgets/toasts
import widgets/tooltips
import ./calculator
import ./cycle_view { BestCycle }
import ./equations_view { EquationsPanel }
import ./form_view { Inputs }
import ./heating_view { HeatingPanel }
import ./masthead_view { Masthead }
import ./move_view { MovePanel }
import ./positions
import ./report
import ./summary_view { Summary }
import ./table_view { TablePanel }
import ./torque_speed_view { TorqueSpeedPanel }

// The page and its files get their table from a report, which vouches for it.
claim never uses positions.Positions.new except [report.Report.positions]

view Page() {
  <div class="page">
    <Masthead/>
    <main>
      <div class="answers" inert={calculator.is_stale}>
        <Summary answers={calculator.answers}/>
        if not calculator.answers.passes_both() { <BestCycle/> }
      </div>
      <div class="inputs"><Inputs/></div>
      <div class="details" inert={calculator.is_stale}>
        <MovePanel answers={calculator.answers}/>
        if calculator.answers.curve_fit() is some(fit) {
          <TorqueSpeedPanel answers={calculator.answers} fit={fit}/>
        }
        <EquationsPanel answers={calculator.answers}/>
        <HeatingPanel answers={calculator.answers}/>
        <TablePanel answers={calculator.answers}/>
        <Assumptions/>
      </div>
      if calculator.is_stale { <StaleNotice/> }
    </main>
    <toasts.ToastList/>
    <tooltips.Tooltips popup_class="hint"/>
  </div>
}

view StaleNotice() {
  live names = calculator.unusable_fields.map(field => field.label).join(", ")

  <p class="stale" role="alert">"These answers are out of date. Check: {@names}."</p>
}

view Assumptions() {
  <section class="assumptions">
    <h2>"What this assumes"</h2>
    <ul>
      <li>
        "The rail is level, the drive is rigid, and the motor gives no torque while it rests."
      </li>
      <li>
        if calculator.answers.setup.torque_curve is none {
          "The peak rating holds at the move's top speed. Check that against the motor's torque curve."
        } else {
          "The torque curve holds for pushing and braking alike, and the continuous rating is the same at every speed."
        }
      </li>
      <li>
        "Heat comes only from the square of the torque, as in a servo, and the winding cools with one time constant."
      </li>
      <li>
        "The limits hold for the exact curve. Each row of the table is its nearest count, so a step can be a count more or less."
      </li>
    </ul>
  </section>
}
