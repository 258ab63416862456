import test_tabs { css, open_tab }
import ./helpers { PlainMove, any_setup, number_in }
import ./page_helpers { open_belt }

with test_tabs

test "each phase that's kept has a row, with the state that it starts from" {
  tab = open_tab("/")
  tab.type("Speed limit", "320")
  expect tab.texts(css("#pieces tbody td")).chunks(6).map(row => row.join(" | ")) == [
    "1 Ramp up | 0 | 0 | 0 | 0 | 200000",
    "3 Ease off | 0.04 | 2.133333 | 160 | 8000 | −200000",
    "4 Cruise | 0.08 | 12.8 | 320 | 0 | 0",
    "5 Ramp brake | 1.25 | 387.2 | 320 | 0 | −200000",
    "7 Settle | 1.29 | 397.8667 | 160 | −8000 | 200000",
  ]
}

test "with a 23-bit encoder, the last cubic still ends on the target's count" {
  // The target is 1,035,630,532 counts, at 838,860.8 to the millimeter. A ramp takes 50 ms.
  tab = open_belt([
    (:distance, "1234.5678"), (:counts_per_turn, "8388608"), (:travel_per_turn, "10"),
  ])
  start = try tab.texts(css("#pieces tbody tr:last-child td"))[2].to_float()
  end = start + 250.0 * 0.05 - 10_000.0 * 0.05 * 0.05 / 2.0 + 200_000.0 * (0.05).powi(3) / 6.0
  expect (end * 838_860.8).round() == 1_035_630_532.0
}

test "short ramps at the end of a long move start at different times" {
  tab = open_belt([(:distance, "1000"), (:speed, "0.1"), (:jerk, "1e7")])
  expect tab.texts(css("#pieces tbody td:nth-child(2)"))
    == ["0", "0.0001", "0.0002", "10000", "10000.0001"]
}

test "in any form, the cubics as they're printed are within half a count of the curve" (seed: u32) {
  setup = any_setup(seed)
  (answers, plain) = (Report(setup), PlainMove(setup))
  for i, piece in pieces(answers) {
    segment = answers.motion.segments[i]
    printed = [piece.start, piece.position, piece.speed, piece.acceleration, piece.jerk]
    [start, x0, v0, a0, j] = printed.map(cell => number_in(cell.replace("−", "-"))) else never
    late = segment.start - start

    // Fifteen digits can't place a ramp that's under a trillionth of the move.
    if plain.ramp < plain.duration * 1e-12 and late != 0.0 { continue }
    expect late.abs() <= plain.ramp * 0.01
    for elapsed in [0.0, segment.duration / 2.0, segment.duration] {
      u = late + elapsed
      position = x0 + v0 * u + a0 * u * u / 2.0 + j * u * u * u / 6.0
      expect (position - plain.position(segment.start + elapsed)).abs()
        <= 0.5 / setup.counts_per_mm + plain.distance * 1e-12
    }
  }
}
