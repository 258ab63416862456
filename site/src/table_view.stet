// The panel with the position table.
import browser
import icons { Icon }
import extra/code_view
import extra/data_table
import widgets/tabs
import widgets/toasts
import ./calculator
import ./figures
import ./listing
import ./positions { Positions }
import ./report { Report }

table Layout | label: Str {
  rows       | "Rows"
  c_array    | "C array"
}

pub view TablePanel(answers: Report) {
  var layout = Layout.rows
  live setup = answers.setup
  live has_table = answers.last_tick() <= positions.max_ticks
  live shown = answers.shown_positions()

  <section id="positions" class="panel">
    <header>
      <hgroup>
        <h2>"Position table"</h2>
        if @has_table { <p>{ending(answers)}</p> }
      </hgroup>
      if @has_table { <Downloads answers={answers}/> }
    </header>
    if @shown is some(table) {
      <tabs.Tabs
        id="layouts"
        aria-label="Show the table as"
        items={Layout.all}
        selected={@layout}
        on.select={@layout = value}
      >
        view label(choice) { {choice.label} }
      </tabs.Tabs>
      <tabs.Panel id="layouts">
        match @layout {
          :rows => <Rows table={table} answers={answers}/>
          :c_array => <code_view.Code
            text={listing.c_header(table, @setup)}
            title="move.h"
            language="c"
          />
        }
      </tabs.Panel>
    } else {
      <TooLong answers={answers} has_table={@has_table}/>
    }
  </section>
}

fn ending(answers: Report) -> Text {
  target = answers.setup.target.with_noun("count", "counts")
  "It ends on exactly {target}, at tick {answers.last_tick().with_commas()}, and never steps backward."
}

// A long table would hold up typing, so each file makes its own when it's asked for.
view Downloads(answers: Report) {
  fn whole_table() -> Positions {
    answers.positions() else panic("the table is too long to offer")
  }

  fn download_steps() {
    steps = listing.Steps(whole_table())
    Files.download(File([listing.steps_header(steps, answers.setup)], "move_steps.h"))
    if steps.warning() is some(warning) { toasts.show(warning, kind: :warning, duration: 15s) }
  }

  <div class="downloads">
    <button
      class="small"
      on.click={Files.download(File([listing.csv(whole_table(), answers)], "move.csv"))}
    >
      <Icon name={icons.download}/>"Download CSV"
    </button>
    <button
      class="small"
      on.click={Files.download(File([listing.c_header(whole_table(), answers.setup)], "move.h"))}
    >
      <Icon name={icons.download}/>"Download C header"
    </button>
    <button class="small" on.click={download_steps()}>
      <Icon name={icons.download}/>"Download steps"
    </button>
  </div>
}

const columns = [
  data_table.column("tick", "Tick", sortable: false),
  data_table.column("time", "Time (ms)", numeric: true, has_data: false),
  data_table.column("counts", "Position (counts)", sortable: false),
  data_table.column("step", "Step (counts)", sortable: false),
  data_table.column("phase", "Phase", has_data: false),
]

view Rows(table: Positions, answers: Report) {
  var query = data_table.Query { page_size: 10 }
  live rows = data_table.table(
    listing.rows(table),
    row => "{row.tick}",
    columns,
    @query,
    on.query: @query = value,
  )

  <data_table.Table table={@rows} label="Positions" cards={false}>
    view cell(row, field) {
      match field {
        "time" => "{row.milliseconds(answers.setup)}"
        "phase" => "{phase_name(row, table, answers)}"
        else => "{@rows.cell_text(row, field)}"
      }
    }
  </data_table.Table>
  <data_table.Footer table={@rows} label="Pages of positions" class="pages"/>
}

fn phase_name(row: listing.Row, table: Positions, answers: Report) -> Text {
  segment = answers.motion.segment_at(F64(row.tick) * answers.setup.period)
  if row.tick < table.last_tick() and segment is some(current) { return current.phase.title() }

  "Arrived"
}

view TooLong(answers: Report, has_table: Bool) {
  live longer = figures.plain(
    figures.round_step(answers.motion.duration * 1000.0 / F64(positions.max_shown_ticks))
  )

  <div class="empty">
    <p>
      if has_table {
        "A table of over {positions.max_shown_ticks.with_commas()} ticks is too long to show, but the downloads have all of it."
      } else {
        "This move takes {answers.last_tick().with_commas()} ticks, and a table can have {positions.max_ticks.with_commas()}."
      }
    </p>
    <button on.click={calculator.change_one_field(:period, @longer)}>
      "Use a tick of {@longer} ms"
    </button>
  </div>
}
