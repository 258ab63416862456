// The figures here come from a separate program that integrates the move in tiny steps.
import test_tabs { css, open_tab }
import ./helpers { curve_of }
import ./page_helpers { open_belt, style_of }

with test_tabs

test "the first screen answers for the belt axis" {
  tab = open_tab("/")
  expect tab.texts(css("#move-time p"))
    == ["503.33 ms", "Top speed 1200 mm/s, with the motor at 1800 rpm."]
  expect tab.texts(css("#rest-needed p"))
    == ["327 ms", "Between repeats, for about 72.3 moves a minute."]
  expect tab.texts(css("#peak-verdict p"))
    == ["Within rating", "0.7267 N·m is 77% of the 0.95 N·m peak rating."]
  expect tab.texts(css("#heat-verdict p"))
    == ["Within rating", "With 400 ms of rest, it settles at 92% of its rated heat."]
}

test "each gauge is filled to its share of the rating" {
  tab = open_tab("/")
  expect style_of(tab, "#peak-verdict .gauge div").contains("width: 76.4")
  expect style_of(tab, "#heat-verdict .gauge div").contains("width: 91.9")
  tab.type("Peak rating", "0.5")
  expect style_of(tab, "#peak-verdict .gauge div").contains("width: 100%")
}

test "a short move is slower than the speed limit, and needs no rest" {
  tab = open_tab("/")
  tab.type("Distance", "20")
  expect tab.texts(css("#move-time p"))
    == ["147.36 ms", "Top speed 271.4 mm/s, with the motor at 407.2 rpm."]
  expect tab.texts(css("#rest-needed p"))
    == ["None", "It stays cool back to back, for about 407 moves a minute."]
}

test "too much peak torque fails that verdict alone" {
  tab = open_tab("/")
  tab.type("Peak rating", "0.7")
  expect tab.texts(css("#peak-verdict p"))
    == ["Over rating", "0.7267 N·m is 104% of the 0.7 N·m peak rating."]
  expect tab.texts(css(".fails h2")) == ["Peak torque"]
}

test "the peak verdict turns at the peak itself, which is 0.726715 N·m" {
  tab = open_belt([(:peak_torque, "0.72671")])
  expect tab.texts(css("#peak-verdict p"))
    == ["Over rating", "0.7267 N·m is 101% of the 0.7267 N·m peak rating."]
  tab.type("Peak rating", "0.72672")
  expect tab.texts(css("#peak-verdict p"))
    == ["Within rating", "0.7267 N·m is 100% of the 0.7267 N·m peak rating."]
}

test "with a curve, the verdict gives the tightest moment, unless the move is too fast" {
  tab = open_belt(curve_of("3000", "5000", "0.5"))
  expect tab.texts(css("#peak-verdict p"))
    == ["Within rating", "0.7267 N·m at 1425 rpm is 77% of the 0.95 N·m available."]
  expect tab.count(css(".fails")) == 0
  expect tab.has_text(css(".assumptions"), "pushing and braking alike")

  tab.type("Travel per turn", "5")
  tab.type("Acceleration limit", "5000")
  expect tab.texts(css("#peak-verdict.fails p"))
    == ["Too fast", "It reaches 14400 rpm, and the motor's highest speed is 5000 rpm."]
}

test "a curve can fall from a standstill" {
  tab = open_belt(curve_of("0", "3600", "0.5"))
  expect tab.texts(css("#peak-verdict p"))
    == ["Within rating", "0.7267 N·m at 1425 rpm is 95% of the 0.7719 N·m available."]
}

test "a curve can fail a move partway through easing off, and changes no other answer" {
  others = css("#move-time, #rest-needed, #heat-verdict, #timing, #heating, #positions")
  tab = open_belt(curve_of("1000", "1900", "0.1"))
  expect tab.texts(css("#peak-verdict p"))
    == ["Over rating", "0.4676 N·m at 1677 rpm is 151% of the 0.3109 N·m available."]
  expect tab.texts(css(".summary .figure"))
    == ["503.33 ms", "327 ms", "Over rating", "Within rating"]
  expect tab.texts(others) == open_tab("/").texts(others)
}

test "exactly the highest speed is allowed, and no more" {
  tab = open_belt(curve_of("1000", "1800", "0.95"))
  expect tab.texts(css("#peak-verdict .verdict")) == ["Within rating"]
  for highest in ["1799", "1799.999"] {
    tab.type("Highest speed", highest)
    expect tab.texts(css("#peak-verdict p"))
      == ["Too fast", "It reaches 1800 rpm, and the motor's highest speed is {highest} rpm."]
  }
}

test "too little rest fails the heating alone, and one click mends it" {
  tab = open_tab("/")
  tab.type("Planned rest", "100")
  expect tab.texts(css("#heat-verdict p"))
    == ["Overheats", "With 100 ms of rest, it heads for 138% of its rated heat."]
  expect tab.texts(css(".fails h2")) == ["Sustained heating"]
  tab.click("Use the rest needed")
  expect tab.value("Planned rest") == "327" and tab.count(css(".fails")) == 0
}

test "a long rest is shown and offered to the millisecond, and is rounded up" {
  // It needs 191.97842 s.
  tab = open_belt([(:continuous_torque, "0.022"), (:time_constant, "1000"), (:rest, "191978")])
  expect tab.texts(css("#rest-needed .figure")) == ["191.979 s"]
  expect tab.texts(css(".fails h2")) == ["Sustained heating"]
  tab.click("Use the rest needed")
  expect tab.value("Planned rest") == "191979" and tab.count(css(".fails")) == 0
}

test "no rest is offered for a move that overheats a cold motor" {
  tab = open_tab("/")
  tab.type("Continuous rating", "0.02")
  expect tab.texts(css("#rest-needed .figure")) == ["No rest helps"]
  expect tab.texts(css("#heat-verdict p"))
    == ["Overheats", "One move from cold reaches 352% of its rated heat."]
  expect not tab.is_visible("Use the rest needed")
}
