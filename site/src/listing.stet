// The position table as rows to read, and as files to take into a project.
import fields
import ./figures
import ./form { Setup }
import ./positions { Positions }
import ./report { Report }

const counts_per_line = 10

pub data Row { tick: Int, counts: Int, step: Int }
pub Row is fields.Fields

pub fn rows(table: Positions) -> List<Row> {
  claim result.size == table.counts.size
  claim every tick, row in result {
    row.tick == tick and row.counts == table.counts[tick] and row.step >= 0
  }

  // Firmware that adds up the steps gets to the same places.
  claim every tick, row in result {
    row.counts == row.step + if tick == 0 { 0 } else { result[tick - 1].counts }
  }

  List.filled_by(table.counts.size, tick => Row {
    tick,
    counts: table.counts[tick],
    step: table.step_to(tick),
  })
}

pub fn Row.milliseconds(self, setup: Setup) -> Text {
  figures.plain(F64(@tick) * setup.period * 1000.0, 12)
}

pub fn csv(table: Positions, answers: Report) -> Text {
  speed_places = figures.places_for(answers.profile.top_speed())
  acceleration_places = figures.places_for(answers.profile.top_acceleration())
  var text = "tick,time_ms,position_counts,step_counts,speed_mm_s,acceleration_mm_s2\n"
  for row in rows(table) {
    (speed, acceleration) = answers.feedforward(row.tick)
    text.add("{row.tick},{row.milliseconds(answers.setup)},{row.counts},{row.step},")
    text.add("{figures.to_places(speed, speed_places)},")
    text.add("{figures.to_places(acceleration, acceleration_places)}\n")
  }

  text
}

pub fn c_header(table: Positions, setup: Setup) -> Text {
  exact = figures.plain(_, 12)
  limits = setup.limits
  count_type = if table.target <= Int(i32.max_value()) { "int32_t" } else { "int64_t" }
  lines =
    table.counts.chunks(counts_per_line).map(line => "  " + line.map(count => "{count},").join(" "))
  """
    // A move of {exact(setup.travel())} mm, at {exact(setup.counts_per_mm)} counts/mm, with a position every {exact(setup.period * 1000.0)} ms.
    // Limits: {exact(limits.speed)} mm/s, {exact(limits.acceleration)} mm/s^2, {exact(limits.jerk)} mm/s^3.
    #pragma once
    #include <stdint.h>

    #define MOVE_LENGTH {table.counts.size}

    static const {count_type} move_counts[MOVE_LENGTH] = \{
    {lines.join("\n")}
    };

    """
}
