// Each offer here is within 1% of the shortest cycle, and its move time is D/V + V/A + A/J.
import test_tabs { css, wait }
import ./examples { Example }
import ./helpers { curve_of }
import ./page_helpers { offer_in, open_belt, open_form, settings_in }

with test_tabs

const button = "Use these settings"

test "no cycle is offered while both verdicts pass" {
  tab = open_belt(curve_of("3000", "5000", "0.5"))
  expect offer_in(tab) == [] and tab.count(css("#best-cycle")) == 0
}

test "one button applies all three settings, and one Undo or Back restores them" {
  tab = open_belt(curve_of("600", "2000", "0.2"))
  expect offer_in(tab) == ["985 mm/s", "8350 mm/s²", "400 ms", "565.81 ms", "965.81 ms", "62.1"]
  expect tab.texts(css("#best-cycle dt"))
    == ["Speed limit", "Acceleration limit", "Planned rest", "Move time", "Cycle", "Moves a minute"]

  tab.click(button)
  expect settings_in(tab) == ["985", "8350", "400"] and tab.value("Highest speed") == "2000"
  expect tab.texts(css(".verdict")) == ["Within rating", "Within rating"]
  expect tab.texts(css("#move-time .figure")) == ["565.81 ms"]
    and tab.count(css("#best-cycle")) == 0

  if each(false, true) { tab.back() } else { tab.click("Undo") }
  expect settings_in(tab) == ["1200", "10000", "400"] and offer_in(tab).size == 6
}

test "an offer can lengthen the rest, and Undo keeps what else was typed since" {
  tab = open_belt([(:friction, "60"), (:rest, "0")])
  expect offer_in(tab)[..3] == ["925 mm/s", "4360 mm/s²", "682 ms"]
  tab.click(button)
  expect tab.count(css(".fails")) == 0
  tab.type("Table tick", "2")
  tab.click("Undo")
  expect settings_in(tab) == ["1200", "10000", "0"] and tab.value("Table tick") == "2"
}

test "the pick-and-place head gets 228 moves a minute, where resting longer gives 133" {
  tab = open_form(Example.pick_and_place.form())
  expect tab.has_text(css("#rest-needed"), "about 133 moves a minute")
  expect offer_in(tab) == ["1360 mm/s", "32000 mm/s²", "120 ms", "143.54 ms", "263.54 ms", "228"]
}

test "a cycle is offered even when no rest helps" {
  tab = open_belt([(:time_constant, "0.1")])
  expect tab.texts(css("#rest-needed .figure")) == ["No rest helps"]
  expect offer_in(tab)[..3] == ["1040 mm/s", "3750 mm/s²", "400 ms"]
  tab.click(button)
  expect tab.count(css(".fails")) == 0
}

test "the page says so when no settings pass" {
  tab = open_belt([(:friction, "200"), (:rest, "0")])
  expect offer_in(tab) == [] and not tab.is_visible(button)
  expect tab.has_text(
    css("#best-cycle"),
    "No settings of the speed limit, acceleration limit and rest pass both verdicts.",
  )
}

test "an offer goes as soon as any field changes, and none comes while a field is unusable" {
  tab = open_belt([(:peak_torque, "0.7")])
  first = offer_in(tab)
  for (label, text, is_usable) in [
    ("Table tick", "2", true), ("Moving mass", "", false), ("Moving mass", "9.0", true),
  ] {
    tab.type(label, text)
    expect tab.count(css("#best-cycle dd, #best-cycle button")) == 0
    expect offer_in(tab) == if is_usable { first.list() } else { [] }
  }
}

test "typing that overtakes a search gets the offer for the last form" {
  tab = open_belt([(:friction, "200"), (:rest, "0")])
  for (friction, gap) in [("100", 240ms), ("30", 260ms), ("60", 0ms)] {
    tab.type("Friction", friction)
    wait(gap)
  }

  expect offer_in(tab)[..3] == ["925 mm/s", "4360 mm/s²", "682 ms"]
}
