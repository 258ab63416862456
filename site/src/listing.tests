import ./examples { Example, belt_with }
import ./form { Form }
import ./helpers { PlainMove, any_setup, array_in }

test "in any form, all three files read back as the table, row for row" (seed: u32, ticks: u8) {
  drawn = any_setup(seed)
  period = (Report(drawn).motion.duration / (F64(ticks) + 0.5)).clamp(1e-6, 1e5)
  setup = Setup { ..drawn, period }
  table = try Report(setup).positions()

  lines = csv(table, Report(setup)).lines()
  expect lines.size == table.counts.size + 1
  var position = 0, step_column = List<Int>()
  for tick, line in lines[1..] {
    cells = line.split(',').list()
    step_column.push(try cells[3].to_int())
    position += step_column[tick]
    expect cells[0] == "{tick}" and cells[2] == "{table.counts[tick]}" and cells[2] == "{position}"
    expect helpers.is_close(try cells[1].to_float(), F64(tick) * period * 1000.0, within: 1e-11)
  }

  header = c_header(table, setup)
  expect array_in(header) == table.counts
  expect header.contains("#define MOVE_LENGTH {lines.size - 1}\n")

  of_steps = steps_header(Steps(table), setup)
  expect array_in(of_steps) == step_column[1..]
  expect of_steps.contains("#define MOVE_STEP_COUNT {lines.size - 2}\n")
  bits = [8, 16, 32].first_where(width => step_column.all(step => step >> width == 0)) else 64
  expect of_steps.contains("static const uint{bits}_t move_steps[")
}

// Digits, with perhaps a point among them, and a minus sign only if the number is below zero.
fn decimal_in(cell: Str) -> F64 {
  number = cell.to_float() else panic("that isn't a number")
  digits = if number < 0.0 { cell[1..] } else { cell }
  if not digits.bytes.all(c => c.is_digit() or c == '.') { panic("that isn't a plain decimal") }
  number
}

test "in any form, the CSV has the textbook's speed and acceleration, within the typed limits" (
  seed: u32,
  ticks: u8,
) {
  compare_with_textbook(seed, ticks)
}

test "so does a CSV with a row in the last tenth of a second of a three-year move" {
  compare_with_textbook(each(4_172_137_522, 828_414_915), 0)
}

fn is_among(found: F64, expected: [F64], slack: F64) -> Bool {
  expected.any(low => low - slack <= found) and expected.any(high => found <= high + slack)
}

fn compare_with_textbook(seed: u32, ticks: u8) {
  drawn = any_setup(seed)
  plain = PlainMove(drawn)
  setup = Setup { ..drawn, period: (plain.duration / (F64(ticks) + 0.5)).clamp(1e-6, 1e5) }
  answers = Report(setup)
  lines = csv(answers.positions() else panic("there's no table"), answers).lines()[1..]

  // The last row is at rest even if its tick comes a trillionth of the move early.
  expect lines[0] == "0,0,0,0,0,0" and lines[lines.size - 1].split(',').list()[4..] == ["0", "0"]

  (top_speed, top_acceleration) = (plain.speed(plain.push), plain.jerk * plain.ramp)
  for tick, line in lines[..lines.size - 1] {
    cells = line.split(',').list()
    expect cells.size == 6
    (time, speed, acceleration) =
      (F64(tick) * setup.period, decimal_in(cells[4]), decimal_in(cells[5]))

    // Only where the ramps are this short does it matter that a time has just 16 digits.
    blur = if plain.ramp < plain.duration * 1e-6 { time * 4e-15 } else { 0.0 }
    moments = [time - blur, time, time + blur]
    expect is_among(speed, moments.map(at => plain.speed(at)), top_speed * 1e-8)
    expect is_among(
      acceleration,
      moments.map(at => plain.acceleration(at)),
      top_acceleration * 1e-8,
    )
    expect 0.0 <= speed <= setup.limits.speed + top_speed * 1e-8
    expect acceleration.abs() <= setup.limits.acceleration + top_acceleration * 1e-8
  }
}

test "a row on the start of braking, three years in, has no acceleration yet" {
  typed = belt_with([(:distance, "100000"), (:speed, "0.001"), (:jerk, "157"), (:period, "1e7")])
  answers = Report(try typed.setup())
  expect csv(try answers.positions(), answers).lines()[1 + 10_000].ends_with(",0.001,0")
}

test "the last row is at rest, even if its tick is a rounding error before the end" {
  // The last ramp starts at 1,100 s, and takes a hundredth of a nanosecond.
  typed = belt_with([
    (:distance, "1000"), (:speed, "1"), (:acceleration, "0.01"), (:jerk, "1e9"),
    (:period, "100000"),
  ])
  answers = Report(try typed.setup())
  expect csv(try answers.positions(), answers).ends_with("\n11,1100000,100000,5000,0,0\n")
}

test "the C array is 32 bits wide just as long as its target fits" {
  setup = try belt_with([]).setup()
  expect c_header(Positions(2_147_483_647, []), setup).contains("const int32_t")
  expect c_header(Positions(2_147_483_648, []), setup).contains("const int64_t")
}

fn steps_file(typed: Form) -> Text {
  setup = typed.setup() else panic("the form has a problem")
  steps_header(Steps(Report(setup).positions() else panic("there's no table")), setup)
}

const byte_array = "\nstatic const uint8_t move_steps[MOVE_STEP_COUNT] = \{\n"

test "the belt example has a byte for each of its 504 ticks, and keeps its steps of 0" {
  header = steps_file(Example.belt.form())
  expect header.contains("\n#define MOVE_STEP_COUNT 504\n{byte_array}")
  entries = array_in(header)
  expect entries.size == 504 and entries.max() == 120
  expect entries[..12] == [0, 0, 0, 0, 0, 1, 0, 1, 0, 1, 1, 2]
}

test "a short move keeps its last step of 0, and a move of one tick has one entry" {
  expect steps_file(belt_with([(:distance, "1"), (:period, "10")])) == """
    // A move of 1 mm, at 100 counts/mm, with a step every 10 ms.
    // Limits: 1200 mm/s, 10000 mm/s^2, 200000 mm/s^3.
    #pragma once
    #include <stdint.h>

    #define MOVE_STEP_COUNT 6

    static const uint8_t move_steps[MOVE_STEP_COUNT] = \{
      3, 22, 35, 30, 10, 0,
    };

    """
  expect array_in(steps_file(belt_with([(:distance, "1"), (:period, "100")]))) == [100]
}

test "the liquid handler has 340 steps, of up to 64 counts" {
  header = steps_file(Example.liquid_handler.form())
  expect array_in(header).size == 340 and array_in(header).max() == 64
  expect header.contains(byte_array)
}

test "the steps are only as wide as the largest one needs, wherever it comes" {
  (largest, entry_type) = each(
    (255, "uint8_t"),
    (256, "uint16_t"),
    (65_535, "uint16_t"),
    (65_536, "uint32_t"),
    (4_294_967_295, "uint32_t"),
    (4_294_967_296, "uint64_t"),
  )

  steps = each([largest, 1, 1], [1, largest, 1], [1, 1, largest])
  table = Positions(largest + 2, [steps[0], steps[0] + steps[1]])
  header = steps_header(Steps(table), try belt_with([]).setup())
  expect array_in(header) == steps and header.contains("static const {entry_type} move_steps[")
  expect header.contains("// A step is over 255 counts, so each entry is a {entry_type} ")
    == (largest > 255)
}
