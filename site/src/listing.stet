// The position table as rows to read, and as files to take into a project.
import fields
import ./figures
import ./positions { Positions }
import ./report { Report }
import ./setup { Setup }

const counts_per_line = 10

pub data Row { tick: Int, counts: Int, step: Int }
pub Row is fields.Fields

pub fn rows(table: Positions) -> List<Row> {
  claim result.size == table.counts.size
  claim every tick, row in result {
    row.tick == tick and row.counts == table.counts[tick] and row.step >= 0
  }

  // Firmware that adds up the steps gets to the same places.
  claim every tick, row in result {
    row.counts == row.step + if tick == 0 { 0 } else { result[tick - 1].counts }
  }

  List.filled_by(table.counts.size, tick => Row {
    tick,
    counts: table.counts[tick],
    step: table.step_to(tick),
  })
}

pub fn Row.milliseconds(self, setup: Setup) -> Text {
  figures.plain(F64(@tick) * setup.period * 1000.0, 12)
}

pub fn csv(table: Positions, answers: Report) -> Text {
  speed_places = figures.places_for(answers.profile.top_speed())
  acceleration_places = figures.places_for(answers.profile.top_acceleration())
  var text = "tick,time_ms,position_counts,step_counts,speed_mm_s,acceleration_mm_s2\n"
  for row in rows(table) {
    (speed, acceleration) = answers.feedforward(row.tick)
    text.add("{row.tick},{row.milliseconds(answers.setup)},{row.counts},{row.step},")
    text.add("{figures.to_places(speed, speed_places)},")
    text.add("{figures.to_places(acceleration, acceleration_places)}\n")
  }

  text
}

pub fn c_header(table: Positions, setup: Setup) -> Text {
  count_type = if table.target <= Int(i32.max_value()) { "int32_t" } else { "int64_t" }
  """
    {opening_comment(setup, "position")}
    #pragma once
    #include <stdint.h>

    #define MOVE_LENGTH {table.counts.size}

    static const {count_type} move_counts[MOVE_LENGTH] = \{
    {array_lines(table.counts)}
    };

    """
}

// The C types that a step can be kept in.
pub table StepType | bytes: Int {
  uint8_t          | 1
  uint16_t         | 2
  uint32_t         | 4
  uint64_t         | 8
}

// C keeps this number in this type without cutting it.
spec fn StepType.holds(self, number: Int) -> Bool { 0 <= number < 1 << (8 * @bytes) }

// How far to go in each tick from the first, and the type to keep that in. A step that was cut to
// fit would leave the carriage short, so an entry is only a byte if every step fits in one.
pub type Steps { entries: List<Int>, entry_type: StepType }
  claim every step in @entries { @entry_type.holds(step) }

pub fn Steps.new(table: Positions) -> Steps {
  claim result.entries.size == table.last_tick()
  claim every before, step in result.entries {
    step == table.counts[before + 1] - table.counts[before]
  }

  // Firmware that plays them all stops on the target.
  claim result.entries.sum() == table.target

  // No narrower type would do.
  claim every other: StepType {
    other.bytes >= result.entry_type.bytes or any step in result.entries { not other.holds(step) }
  }

  var entries = List<Int>()
  for tick in 1..table.counts.size {
    invariant entries.sum() == table.counts[tick - 1]

    entries.push(table.step_to(tick))
  }

  largest = entries.max() else panic("a table has at least one tick")
  Steps { entries, entry_type: narrowest_type(largest) }
}

table narrowest_type(step: Int) -> StepType {
  0..=255           => :uint8_t
  0..=65_535        => :uint16_t
  0..=4_294_967_295 => :uint32_t
  else              => :uint64_t
}

// Firmware that expects bytes has to be told if it isn't getting them.
pub fn Steps.warning(self) -> Text? {
  claim (result is none) == (@entry_type.bytes == 1)

  if @entry_type == :uint8_t { return none }
  "A step is over 255 counts, so each entry is a {@entry_type.name} of {@entry_type.bytes} bytes. A shorter tick makes smaller steps."
}

pub fn steps_header(steps: Steps, setup: Setup) -> Text {
  warning_line = if steps.warning() is some(warning) { "\n// {warning}" } else { "" }
  """
    {opening_comment(setup, "step")}{warning_line}
    #pragma once
    #include <stdint.h>

    #define MOVE_STEP_COUNT {steps.entries.size}

    static const {steps.entry_type.name} move_steps[MOVE_STEP_COUNT] = \{
    {array_lines(steps.entries)}
    };

    """
}

fn opening_comment(setup: Setup, entry: Str) -> Text {
  exact = figures.plain(_, 12)
  limits = setup.limits
  """
    // A move of {exact(setup.travel())} mm, at {exact(setup.counts_per_mm)} counts/mm, with a {entry} every {exact(setup.period * 1000.0)} ms.
    // Limits: {exact(limits.speed)} mm/s, {exact(limits.acceleration)} mm/s^2, {exact(limits.jerk)} mm/s^3.
    """
}

fn array_lines(counts: [Int]) -> Text {
  counts.chunks(counts_per_line)
    .map(line => "  " + line.map(count => "{count},").join(" "))
    .join("\n")
}
