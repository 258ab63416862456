import test_tabs { css, open_tab }
import ./helpers { number_in }
import ./page_helpers { equations_in, points_of, style_of }

with test_tabs

test "the rest is worked out by the RMS rule and by the winding's heat" {
  tab = open_tab("/")
  expect tab.texts(css("#heating hgroup p"))
    == ["With the planned rest, the motor never overheats, however often it repeats the move."]
  expect equations_in(tab, "#heating")[..2] == [
    "τrms = √(E/(T + tp)) = √(0.0847698/(0.503333 + 0.4)) = 0.306335 N·m",
    "trms = E/τc² − T = 0.0847698/0.32² − 0.503333 = 0.324497 s",
  ]
  expect equations_in(tab, "#heating")[2]
    .starts_with("tr = twln (exp (− T/tw) + q/h) = 60 × ln (exp (− 0.503333/60) + ")
  expect tab.texts(css("#heating dd b"))[2] == "0.326767 s"
}

test "with too little rest, the plot crosses the rating at the move that's named" {
  tab = open_tab("/")
  tab.type("Planned rest", "100")
  expect tab.texts(css("#heating hgroup p"))
    == ["From cold, the motor overheats in move 130, which starts after 77.8 s."]
  expect tab.texts(css("#heating .level")) == ["100%", "0", "138%"]
  expect tab.texts(css("#heating .tick")) == ["0", "100", "200", "300", "400"]

  // The plot spans 498 moves, and its top is 151% of the rating.
  rated = number_in(tab.attribute(css("#heating line"), "y1"))
  crossing = try points_of(tab, "#heating polyline").first_where(point => point.y < rated)
  expect rated.is_near(33.89, 0.01)
  expect 130.0 <= crossing.x * 4.98 <= 137.0
  expect style_of(tab, "#heating .marker").contains("left: 26.1")
  expect style_of(tab, "#heating .tick", text: "300").contains("left: 60.2")
}

test "a label is left out where it would crowd the one at the rating or at zero" {
  tab = open_tab("/")
  for (rating, labels) in [
    ("0.32", "100% 0"), ("0.4", "100% 0 59%"), ("1", "100% 0"), ("0.1", "100% 942%"),
  ] {
    tab.type("Continuous rating", rating)
    expect tab.texts(css("#heating .level")).join(" ") == labels
  }
}

test "no rest is worked out if none is needed, or if none would do" {
  tab = open_tab("/")
  tab.type("Distance", "20")
  expect tab.texts(css("#heating dt")) == ["RMS torque"]
  expect tab.count(css("#heating figure.fails")) == 0
  tab.type("Continuous rating", "0.01")
  expect tab.count(css("#heating figure.fails")) == 1
  expect tab.texts(css("#heating hgroup p"))
    == ["Even a cold motor overheats during the first move."]
  expect tab.texts(css("#heating dt")) == ["RMS torque", "Rest by the RMS rule"]
}
