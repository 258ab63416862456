import test_tabs { BrowserTab, css, open_tab, wait }
import ./form
import ./helpers { curve_of }
import ./page_helpers { expect_grayed, is_grayed, open_belt, pick }

with test_tabs

test "each example shows what the menu says that it does" {
  tab = open_tab("/")
  for (example, phases, failing) in [
    (Example.pick_and_place, 6, "Sustained heating"),
    (Example.liquid_handler, 5, ""),
    (Example.focus_stage, 4, ""),
    (Example.gantry, 7, "Peak torque"),
    (Example.ball_screw, 7, "Peak torque"),
    (Example.belt, 7, ""),
  ] {
    pick(tab, example)
    expect tab.count(css(".phases li:not(.dropped)")) == phases
    expect tab.texts(css(".fails h2")).join(", ") == failing
  }
}

test "Undo brings back what an example replaced" {
  tab = open_tab("/")
  tab.type("Distance", "100")
  pick(tab, :gantry)
  expect tab.value("Distance") == "1800"
  tab.click("Undo")
  expect tab.value("Distance") == "100" and tab.value("Moving mass") == "9"
  expect tab.texts(css("#move-time .figure")) == ["256.16 ms"]
}

test "Back brings back what an example replaced, once Undo has gone" {
  tab = open_tab("/")
  tab.type("Distance", "100")
  pick(tab, :gantry)
  wait(1m)
  expect not tab.is_visible("Undo")
  tab.back()
  expect tab.value("Distance") == "100" and tab.texts(css("#move-time .figure")) == ["256.16 ms"]
}

test "Back brings back what Undo replaced" {
  tab = open_tab("/")
  pick(tab, :gantry)
  tab.type("Moving mass", "150")
  tab.click("Undo")
  tab.back()
  expect tab.value("Distance") == "1800" and tab.value("Moving mass") == "150"
}

test "a reload keeps the numbers, and the answers for them" {
  tab = open_tab("/")
  tab.type("Distance", "1e2")
  tab.reload()
  expect tab.value("Distance") == "100" and tab.value("Friction") == "12"
  expect tab.texts(css("#move-time .figure")) == ["256.16 ms"]
}

test "a reload keeps what was typed while another field was blank" {
  tab = open_tab("/")
  tab.type("Jerk limit", "")
  tab.type("Moving mass", "25")
  tab.reload()
  expect tab.value("Moving mass") == "25" and tab.value("Jerk limit") == ""
}

test "a reload doesn't pass off half of a mistake as the number" {
  tab = open_tab("/")
  tab.type("Moving mass", "1,500")
  tab.reload()
  expect tab.value("Moving mass") == "1,500"
  expect_grayed(tab, "Moving mass")
}

test "a copied link gives someone else the same page" {
  tab = open_tab("/")
  pick(tab, :focus_stage)
  tab.click("Copy link")
  query = try (try tab.copied()).cut('?').1
  other = open_tab("/?{query}", browser: "another")
  expect other.value("Jerk limit") == "50000"
  expect other.texts(css(".summary, .details")) == tab.texts(css(".summary, .details"))
}

test "a damaged link says which field is wrong, and can't be passed on" {
  tab = open_tab("/{link.address(form.filled([(:distance, "100"), (:speed, "fast")]))}&colour=red")
  expect tab.value("Distance") == "100" and tab.is_disabled("Copy link")
  expect_grayed(tab, "Speed limit")
  tab.type("Speed limit", "1200")
  expect tab.texts(css("#move-time .figure")) == ["256.16 ms"]
}

test "a link that's cut short gives no verdict until the ratings have been typed again" {
  tab = open_tab(
    "/?distance=400&speed=1200&acceleration=10000&jerk=200000&mass=9&friction=12&drag=5&travel_per_turn=40&counts_per_turn=4000&rotor_inertia=0.3"
  )
  missing = [
    ("Peak rating", "0.5"),
    ("Continuous rating", "0.16"),
    ("Thermal time constant", "60"),
    ("Planned rest", "400"),
    ("Table tick", "1"),
  ]

  if each(false, true) { tab.reload() }
  expect missing.all(((label, _)) => tab.value(label) == "") and tab.value("Rotor inertia") == "0.3"
  expect is_grayed(tab) and tab.is_disabled("Copy link")
  for typed, (label, text) in missing {
    names = missing[typed..].map(((name, _)) => name).join(", ")
    expect_grayed(tab, "{names}")
    tab.type(label, text)
  }

  expect tab.count(css(".stale, [inert]")) == 0
  expect tab.texts(css(".verdict")) == ["Over rating", "Overheats"]
  expect tab.texts(css("#rest-needed .figure")) == ["2.886 s"]
}

test "a parameter that isn't a field is ignored" {
  tab = open_tab("/?from=mail")
  expect tab.count(css(".stale, [inert]")) == 0
  expect tab.texts(css("#move-time .figure")) == ["503.33 ms"]

  tab.visit("/?from=mail&speed=5")
  expect tab.value("Speed limit") == "5"
  expect form.Field.all.count(field => tab.value(field.label) == "") == 17
}

test "the links at the top bring their panels into view" {
  tab = open_tab("/")
  tab.resize(1280, 700)
  section = each(Section.all)
  tab.click(section.label)
  expect tab.bounding_box(css("#{section.name}")).y.abs() < 100.0
}

fn curve_in(tab: BrowserTab) -> List<Text> {
  ["Full torque up to", "Highest speed", "Torque at highest speed"].map(label => tab.value(label))
}

test "a reload keeps the curve, an example clears it, and Undo brings it back" {
  tab = open_tab("/")
  for (field, text) in curve_of("1000", "1900", "0.1") { tab.type(field.label, text) }
  tab.reload()
  expect curve_in(tab) == ["1000", "1900", "0.1"] and tab.count(css(".stale")) == 0
  pick(tab, :gantry)
  expect curve_in(tab) == ["", "", ""] and tab.count(css(".stale")) == 0
  tab.click("Undo")
  expect curve_in(tab) == ["1000", "1900", "0.1"]
}

test "a link from before there were curves opens with none, and nothing grayed" {
  old_link = "/?distance=100&speed=1200&acceleration=10000&jerk=200000&mass=9&friction=12&drag=5&travel_per_turn=40&counts_per_turn=4000&rotor_inertia=0.3&peak_torque=0.95&continuous_torque=0.32&time_constant=60&rest=400&period=1"
  tab = open_tab(old_link)
  expect curve_in(tab) == ["", "", ""] and tab.count(css(".stale, [inert]")) == 0
  expect tab.texts(css("#move-time .figure")) == ["256.16 ms"]
  expect "/{link.address(form.filled([(:distance, "100")]))}" == old_link
}

test "a copied link keeps its curve, and opens grayed if it's cut off before any &" {
  set_time_limit(120s)
  tab = open_belt(curve_of("1000", "1900", "0.1"))
  tab.click("Copy link")
  pairs = (try (try tab.copied()).cut('?').1).split('&').map(pair => "{pair}")
  expect pairs.size == 18
  for kept in 1..pairs.size {
    tab.visit("/?{pairs[..kept].join("&")}")
    expect is_grayed(tab)
  }

  tab.visit("/?{pairs.join("&")}")
  expect curve_in(tab) == ["1000", "1900", "0.1"] and tab.count(css(".stale, [inert]")) == 0
}

test "only the ball screw has a curve, and it passes without it" {
  expect Example.all.filter(example => example.form().has_curve()) == [Example.ball_screw]
  tab = open_tab("/")
  pick(tab, :ball_screw)
  expect tab.texts(css(".verdict")) == ["Over rating", "Within rating"]
  for (field, blank) in curve_of("", "", "") { tab.type(field.label, blank) }
  expect tab.texts(css(".verdict")) == ["Within rating", "Within rating"]
  expect tab.count(css(".stale")) == 0
}
