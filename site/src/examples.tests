import test_tabs { css, open_tab }
import ./helpers { curve_of }
import ./page_helpers { pick }

with test_tabs

test "each example shows what the menu says that it does" {
  tab = open_tab("/")
  for (example, phases, failing) in [
    (Example.pick_and_place, 6, "Sustained heating"),
    (Example.liquid_handler, 5, ""),
    (Example.focus_stage, 4, ""),
    (Example.gantry, 7, "Peak torque"),
    (Example.ball_screw, 7, "Peak torque"),
    (Example.belt, 7, ""),
  ] {
    pick(tab, example)
    expect tab.count(css(".phases li:not(.dropped)")) == phases
    expect tab.texts(css(".fails h2")).join(", ") == failing
  }
}

test "only the ball screw has a curve, and it passes without it" {
  expect Example.all.filter(example => example.form().has_curve()) == [Example.ball_screw]
  tab = open_tab("/")
  pick(tab, :ball_screw)
  expect tab.texts(css(".verdict")) == ["Over rating", "Within rating"]
  for (field, blank) in curve_of("", "", "") { tab.type(field.label, blank) }
  expect tab.texts(css(".verdict")) == ["Within rating", "Within rating"]
  expect tab.count(css(".stale")) == 0
}
