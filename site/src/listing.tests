import ./helpers { any_setup }
import ./report { Report }

fn array_in(header: Str) -> List<Int> {
  body = header.cut('{').1?.cut('}').0 else ""
  body.words().map(word => word.strip_suffix(",")?.to_int() else panic("that isn't a count"))
}

test "in any form, both files read back as the table, row for row" (seed: u32, ticks: u8) {
  drawn = any_setup(seed)
  period = (Report(drawn).motion.duration / (F64(ticks) + 0.5)).clamp(1e-6, 1e5)
  setup = Setup { ..drawn, period }
  table = try Report(setup).positions()

  lines = csv(table, setup).lines()
  expect lines.size == table.counts.size + 1
  var position = 0
  for tick, line in lines[1..] {
    cells = line.split(',').list()
    position += try cells[3].to_int()
    expect cells[0] == "{tick}" and cells[2] == "{table.counts[tick]}" and cells[2] == "{position}"
    expect helpers.is_close(try cells[1].to_float(), F64(tick) * period * 1000.0, within: 1e-11)
  }

  header = c_header(table, setup)
  expect array_in(header) == table.counts
  expect header.contains("#define MOVE_LENGTH {lines.size - 1}\n")
}

test "the C array is 32 bits wide just as long as its target fits" {
  setup = try form.filled([]).setup()
  expect c_header(Positions(2_147_483_647, []), setup).contains("const int32_t")
  expect c_header(Positions(2_147_483_648, []), setup).contains("const int64_t")
}
