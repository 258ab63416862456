import ./helpers { PlainMove, any_setup }

fn array_in(header: Str) -> List<Int> {
  body = header.cut('{').1?.cut('}').0 else ""
  body.words().map(word => word.strip_suffix(",")?.to_int() else panic("that isn't a count"))
}

test "in any form, both files read back as the table, row for row" (seed: u32, ticks: u8) {
  drawn = any_setup(seed)
  period = (Report(drawn).motion.duration / (F64(ticks) + 0.5)).clamp(1e-6, 1e5)
  setup = Setup { ..drawn, period }
  table = try Report(setup).positions()

  lines = csv(table, Report(setup)).lines()
  expect lines.size == table.counts.size + 1
  var position = 0
  for tick, line in lines[1..] {
    cells = line.split(',').list()
    position += try cells[3].to_int()
    expect cells[0] == "{tick}" and cells[2] == "{table.counts[tick]}" and cells[2] == "{position}"
    expect helpers.is_close(try cells[1].to_float(), F64(tick) * period * 1000.0, within: 1e-11)
  }

  header = c_header(table, setup)
  expect array_in(header) == table.counts
  expect header.contains("#define MOVE_LENGTH {lines.size - 1}\n")
}

// Digits, with perhaps a point among them, and a minus sign only if the number is below zero.
fn decimal_in(cell: Str) -> F64 {
  number = cell.to_float() else panic("that isn't a number")
  digits = if number < 0.0 { cell[1..] } else { cell }
  if not digits.bytes.all(c => c.is_digit() or c == '.') { panic("that isn't a plain decimal") }
  number
}

test "in any form, the CSV has the textbook's speed and acceleration, within the typed limits" (
  seed: u32,
  ticks: u8,
) {
  compare_with_textbook(seed, ticks)
}

test "so does a CSV with a row in the last tenth of a second of a three-year move" {
  compare_with_textbook(each(4_172_137_522, 828_414_915), 0)
}

fn is_among(found: F64, expected: [F64], slack: F64) -> Bool {
  expected.any(low => low - slack <= found) and expected.any(high => found <= high + slack)
}

fn compare_with_textbook(seed: u32, ticks: u8) {
  drawn = any_setup(seed)
  plain = PlainMove(drawn)
  setup = Setup { ..drawn, period: (plain.duration / (F64(ticks) + 0.5)).clamp(1e-6, 1e5) }
  answers = Report(setup)
  lines = csv(answers.positions() else panic("there's no table"), answers).lines()[1..]

  // The last row is at rest even if its tick comes a trillionth of the move early.
  expect lines[0] == "0,0,0,0,0,0" and lines[lines.size - 1].split(',').list()[4..] == ["0", "0"]

  (top_speed, top_acceleration) = (plain.speed(plain.push), plain.jerk * plain.ramp)
  for tick, line in lines[..lines.size - 1] {
    cells = line.split(',').list()
    expect cells.size == 6
    (time, speed, acceleration) =
      (F64(tick) * setup.period, decimal_in(cells[4]), decimal_in(cells[5]))

    // Only where the ramps are this short does it matter that a time has just 16 digits.
    blur = if plain.ramp < plain.duration * 1e-6 { time * 4e-15 } else { 0.0 }
    moments = [time - blur, time, time + blur]
    expect is_among(speed, moments.map(at => plain.speed(at)), top_speed * 1e-8)
    expect is_among(
      acceleration,
      moments.map(at => plain.acceleration(at)),
      top_acceleration * 1e-8,
    )
    expect 0.0 <= speed <= setup.limits.speed + top_speed * 1e-8
    expect acceleration.abs() <= setup.limits.acceleration + top_acceleration * 1e-8
  }
}

test "a row on the start of braking, three years in, has no acceleration yet" {
  typed = form.filled([(:distance, "100000"), (:speed, "0.001"), (:jerk, "157"), (:period, "1e7")])
  answers = Report(try typed.setup())
  expect csv(try answers.positions(), answers).lines()[1 + 10_000].ends_with(",0.001,0")
}

test "the last row is at rest, even if its tick is a rounding error before the end" {
  // The last ramp starts at 1,100 s, and takes a hundredth of a nanosecond.
  typed = form.filled([
    (:distance, "1000"), (:speed, "1"), (:acceleration, "0.01"), (:jerk, "1e9"),
    (:period, "100000"),
  ])
  answers = Report(try typed.setup())
  expect csv(try answers.positions(), answers).ends_with("\n11,1100000,100000,5000,0,0\n")
}

test "the C array is 32 bits wide just as long as its target fits" {
  setup = try form.filled([]).setup()
  expect c_header(Positions(2_147_483_647, []), setup).contains("const int32_t")
  expect c_header(Positions(2_147_483_648, []), setup).contains("const int64_t")
}
