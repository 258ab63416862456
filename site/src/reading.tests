import test_tabs { css, open_tab }
import ./examples { belt_with }
import ./link
import ./page_helpers { expect_grayed }

test "a comma is read as a point, unless it could be marking thousands" {
  expect to_number("1,5") == 1.5 and to_number("0,125") == 0.125
  expect to_number(each("1,500", "1,000,000", "1,2.5")) is none
}

test "however its thousands are marked, counts per turn is never taken for another number" (
  thousands: u16,
  is_round: Bool,
) {
  leading = Int(thousands) % 10.pow(each(1..=5)) + 1
  counts = leading * 1000 + if is_round { 0 } else { Int(thousands) % 1000 }
  digits = counts.with_commas().replace(",", each("", ",", ".", " ", "'", "_"))
  typed = belt_with([(:counts_per_turn, each("{digits}", " {digits} ", "+{digits}"))])
  expect typed.number(:counts_per_turn) == F64(counts) or typed.setup() is none
  expect digits != "{counts}" or typed.problem(:counts_per_turn) is none
}

fn problem_with(field: Field, text: Str) -> Text? { belt_with([(field, text)]).problem(field) }

test problem_with {
  :jerk, " 2e5 "               => none
  :friction, "0"               => none
  :rest, ".5"                  => none
  :speed, "0"                  => "Enter a number from 0.001 to 100000."
  :speed, ""                   => "Enter a number from 0.001 to 100000."
  :speed, "NaN"                => "Enter a number from 0.001 to 100000."
  :speed, "1e999"              => "Enter a number from 0.001 to 100000."
  :friction, "-1"              => "Enter a number from 0 to 1000000."
  :mass, "1,500"               => "Leave out commas, and use a point for decimals."
  :counts_per_turn, "100.5"    => "Enter a whole number from 1 to 100000000."
  :counts_per_turn, "1.024"    => "Leave out separators, as in 4000."
  :counts_per_turn, "500.000"  => "Leave out separators, as in 4000."
  :counts_per_turn, "4000.000" => none
  :counts_per_turn, "40.00"    => none
  :counts_per_turn, "40.0000"  => none
  :counts_per_turn, "4.0e3"    => none
  :counts_per_turn, "4.096e3"  => none
  :distance, "1.005"           => none
  :distance, "0.004"           => "That's under half an encoder count. One count is 0.01 mm."
}

test "a point between thousands of counts is refused, whether it's typed or in a link"
    with test_tabs {
  text = each("4.000", "20.000")
  tab = if each(false, true) {
    open_tab("/{link.address(belt_with([]))}".replace("per_turn=4000", "per_turn={text}"))
  } else {
    typed_in = open_tab("/")
    typed_in.type("Counts per turn", text)
    typed_in
  }

  for _ in 0..2 {
    expect_grayed(tab, "Counts per turn")
    expect tab.texts(css(".note")) == ["Leave out separators, as in 4000."]
    expect tab.value("Counts per turn") == text
    tab.reload()
  }
}

test "counts per turn says which separator to leave out, and takes a decimal comma" with test_tabs {
  tab = open_tab("/")
  tab.type("Counts per turn", "4,000")
  expect tab.texts(css(".note")) == ["Leave out commas, and use a point for decimals."]
  tab.type("Counts per turn", "+4.000")
  expect tab.texts(css(".note")) == ["Leave out separators, as in 4000."]
  tab.type("Counts per turn", "4000,0")
  expect tab.count(css(".stale, .note, [inert]")) == 0
  expect tab.has_text(css("#positions"), "ends on exactly 40,000 counts,")
}

test "any other point is a decimal point" with test_tabs {
  tab = open_tab("/")
  tab.type("Counts per turn", each("4000", "4000.0", "4e3"))
  expect tab.has_text(css("#positions"), "ends on exactly 40,000 counts")
    and tab.count(css(".stale")) == 0
  tab.type("Jerk limit", "200.000")
  expect tab.texts(css("#move-time .figure")) == ["4 s"] and tab.count(css(".stale")) == 0
}
