import random
import test_tabs { css, open_tab }
import ./examples { belt_with }
import ./helpers { any_form }
import ./page_helpers { open_belt }

test "the distance goes to the nearest whole count" {
  setup = try belt_with([(:distance, "12.3456")]).setup()
  expect setup.target == 1235 and setup.travel() == 12.35
  expect (try belt_with([(:distance, "0.006")]).setup()).target == 1
}

// A whole number with anything from one digit to `most` of them.
fn any_digits(edit rng: random.Rng, most: Int) -> Int {
  rng.below(10.pow(rng.below(most) + 1) - 1) + 1
}

// The texts are built from whole numbers, so the answer is known without any rounding.
test "on any drive, a tie goes up, and a change in its fifteenth digit goes to the nearest" (
  seed: u32,
) {
  var rng = random.new(seed), tried = 0
  while tried < 20 {
    (half_count, exponent) = (any_digits(edit rng, 6), -rng.below(16))
    (counts_per_turn, below) = (any_digits(edit rng, 8), any_digits(edit rng, 14) - 1)
    tie = half_count.checked_mul(2 * below + 1) else continue
    padding = 15 - "{tie}".size
    if padding < 0 { continue }
    for (nudge, expected) in [(-1, below), (0, below + 1), (1, below + 1)] {
      typed = belt_with([
        (:distance, "{tie * 10.pow(padding) + nudge}e{exponent - padding}"),
        (:travel_per_turn, "{2 * half_count * counts_per_turn}e{exponent}"),
        (:counts_per_turn, "{counts_per_turn}"),
      ])

      if typed.number(:distance) is none or typed.number(:travel_per_turn) is none { continue }
      expect (typed.setup()?.target else 0) == expected
      tried += 1
    }
  }
}

// A number as it prints, in units of 10⁻¹⁹, which holds all 17 digits of the shortest length.
fn exact_length(number: F64) -> i128 {
  (whole, places) = number.without_exponent().cut('.')
  i128.parse(whole + (places else "").pad_end(19, '0'))
}

// These come closest to where the floats are trusted, on drives from anywhere in the ranges.
test "the floats around any tie go to the count that exact division gives" (seed: u32) {
  var typed = any_form(seed)
  setup = try typed.setup()
  drive = Encoder {
    counts_per_turn: try typed.number(:counts_per_turn),
    travel_per_turn: setup.axis.travel_per_turn,
  }

  (counts_per_turn, travel) =
    (try drive.counts_per_turn.to_int(), exact_length(drive.travel_per_turn))
  for below in [0, 1, setup.target - 1] {
    var distance = (F64(below) + 0.5) / setup.counts_per_mm
    for _ in 0..10 { distance = distance.nextafter(0.0) }
    for _ in 0..20 {
      distance = distance.nextafter(1e9)
      typed.set(:distance, "{distance}")
      count = drive.count_nearest_to(typed.number(:distance) else continue)
      expect count == (2 * exact_length(distance) * counts_per_turn + travel) / (2 * travel)
    }
  }
}

test "a distance that's just halfway between two counts ends on the higher" with test_tabs {
  tab = open_tab("/")
  for (distance, counts) in [("1.005", 101), ("0.145", 15), ("8.345", 835), ("1.00499999", 100)] {
    tab.type("Distance", distance)
    expect tab.has_text(css("#positions"), "ends on exactly {counts} counts")
  }
}

test "a tie that's typed with a comma goes up in the table and the header, and after a reload"
    with test_tabs {
  tab = open_tab("/")
  tab.type("Distance", "0,145")
  expect tab.has_text(css("#positions"), "ends on exactly 15 counts, at tick 29,")
  tab.click("Download C header")
  expect tab.downloads()[0].text().starts_with("// A move of 0.15 mm,")
  tab.reload()
  expect tab.value("Distance") == "0.145"
  expect tab.has_text(css("#positions"), "ends on exactly 15 counts,")
}

test "exactly half a count is a move of one count, and less is refused" with test_tabs {
  tab = open_belt([(:travel_per_turn, "22"), (:counts_per_turn, "1000"), (:distance, "0.011")])
  expect tab.count(css(".stale")) == 0
    and tab.has_text(css("#positions"), "ends on exactly 1 count,")
  tab.type("Distance", "0.0109")
  expect tab.texts(css(".note")) == ["That's under half an encoder count. One count is 0.022 mm."]
}
