import test_tabs { css, open_tab }
import ./page_helpers { open_belt }

with test_tabs

test "each case is named, with its phases' times and the reason for it" {
  tab = open_tab("/")
  expect tab.texts(css("#move hgroup > *")) == [
    "All seven phases",
    "There's room to stay at both limits. At 204 mm or less, the cruise would be dropped.",
  ]
  expect tab.texts(css(".phases .length"))
    == ["50 ms", "70 ms", "50 ms", "163.33 ms", "50 ms", "70 ms", "50 ms"]

  tab.type("Distance", "100")
  expect tab.texts(css("#move hgroup > *")) == [
    "Six phases, with no cruise",
    "It has to brake as soon as it has sped up. A cruise needs more than 204 mm.",
  ]
  expect tab.texts(css(".dropped .name")) == ["4 Cruise"]

  tab.type("Distance", "20")
  expect tab.texts(css("#move hgroup > *")) == [
    "Four phases, all of them ramps",
    "It's too short to stay at either limit. Steady acceleration needs more than 50 mm.",
  ]
  expect tab.texts(css(".dropped .name")) == ["2 Accelerate", "4 Cruise", "6 Brake"]

  tab.type("Speed limit", "320")
  expect tab.texts(css("#move hgroup p"))
    == ["It's too short to stay at either limit. A cruise needs more than 25.6 mm."]

  tab.type("Distance", "400")
  expect tab.texts(css("#move hgroup > *")) == [
    "Five phases, with no steady acceleration",
    "The speed limit leaves no time for it. That needs a speed limit above 500 mm/s.",
  ]
  expect tab.texts(css(".phases .length"))
    == ["40 ms", "dropped", "40 ms", "1.17 s", "40 ms", "dropped", "40 ms"]
}

test "the cruise is dropped at the distance that the page names, and is back a count further" {
  // The cruise starts at 211.357 mm, and a count is 0.01 mm.
  tab = open_belt([(:speed, "1100"), (:acceleration, "7000")])
  expect tab.texts(css("#move hgroup p"))
    == ["There's room to stay at both limits. At 211.35 mm or less, the cruise would be dropped."]
  tab.type("Distance", "211.35")
  expect tab.texts(css(".dropped .name")) == ["4 Cruise"]
  tab.type("Distance", "211.36")
  expect tab.count(css(".dropped")) == 0
}

test "no distance is named if even one count has room for a cruise" {
  tab = open_belt([(:distance, "500"), (:counts_per_turn, "1"), (:travel_per_turn, "250")])
  expect tab.texts(css("#move hgroup p"))
    == ["There's room to stay at both limits, even in a move of one count."]
}
