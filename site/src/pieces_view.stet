// The cubic that each phase follows, for firmware that works out positions as it goes.
import fields
import extra/data_table
import ./figures
import ./report { Report }

data Piece { phase: Text, start: Text, position: Text, speed: Text, acceleration: Text, jerk: Text }
Piece is fields.Fields

// The figures have to place the carriage within a count, and each start well within a ramp.
fn digits_needed(answers: Report) -> Int {
  counts = F64(answers.setup.target)
  ramps = answers.motion.duration / answers.profile.ramp
  max(7, figures.digits_to_resolve(max(counts, ramps * 1000.0)))
}

fn pieces(answers: Report) -> List<Piece> {
  digits = digits_needed(answers)
  exact = figures.signed(_, digits)
  answers.motion.segments.map(segment => Piece {
    phase: segment.phase.title(),
    start: exact(segment.start),
    position: exact(segment.entry.position),
    speed: exact(segment.entry.speed),
    acceleration: exact(segment.entry.acceleration),
    jerk: exact(segment.entry.jerk),
  })
}

const columns = [
  data_table.column("phase", "Phase", sortable: false),
  data_table.column("start", "t₀ (s)", sortable: false, numeric: true),
  data_table.column("position", "x₀ (mm)", sortable: false, numeric: true),
  data_table.column("speed", "v₀ (mm/s)", sortable: false, numeric: true),
  data_table.column("acceleration", "a₀ (mm/s²)", sortable: false, numeric: true),
  data_table.column("jerk", "j (mm/s³)", sortable: false, numeric: true),
]

pub view Pieces(answers: Report) {
  live rows = data_table.table(pieces(answers), piece => piece.phase, columns)

  <div id="pieces">
    <h3>"Within each phase"</h3>
    <p class="key">
      "With " <var>"u = t − t₀"</var> ", the position is "
      <var>"x = x₀ + v₀u + a₀u²/2 + ju³/6"</var> ", the speed is "
      <var>"v = v₀ + a₀u + ju²/2"</var> " and the acceleration is " <var>"a = a₀ + ju"</var> "."
    </p>
    <data_table.Table table={@rows} label="The state at the start of each phase" cards={false}/>
  </div>
}
