import random
import test_tabs { BrowserTab, css, open_tab }
import ./examples { belt_with }
import ./helpers { any_form, curve_of }
import ./page_helpers { expect_grayed, is_grayed, open_belt, pick, texts_in, type_anything }

fn pairs_for(typed: Form) -> List<Text> { "{address(typed)}"[1..].split('&').map(pair => "{pair}") }

fn read_pairs(pairs: [Text]) -> Form {
  read(
    name => (try pairs.filter_map(pair => pair.strip_prefix("{name}=")).first()).percent_decode()
  )
}

fn through_link(typed: Form) -> Form { read_pairs(pairs_for(typed)) }

test "a link gives back the same setup, to the last bit" (seed: u32) {
  typed = any_form(seed)
  expect through_link(typed).setup() == typed.setup()
}

test "a link keeps each field's number, or its mistake" (seed: u32, edits: List<(Field, Text)>) {
  var typed = any_form(seed)
  for (field, text) in edits { typed.set(field, text) }
  shared = through_link(typed)
  for field in Field.all {
    expect shared.number(field) == typed.number(field)
    expect (shared.problem(field) is none) == (typed.problem(field) is none)
    if typed.problem(field) is not none
        and typed.number(field) is none
        and typed.text(field).size <= 100 {
      expect shared.text(field) == typed.text(field)
    }
  }
}

test "a long paste is left out of the address, and its field is still refused" {
  typed = belt_with([(:mass, "9".repeat(20_000))])
  expect "{address(typed)}".size < 300 and through_link(typed).text(:mass) == ""
}

test "a link that has lost any of its fields has problems in just those" (seed: u32, lost: u32) {
  typed = any_form(seed)
  given = Field.all.filter(field => typed.number(field) is not none)
  kept = given.filter(field => (Int(lost) >> Int(field)) & 1 == 0)
  pairs = pairs_for(typed).filter(pair => kept.any(field => pair.starts_with("{field.name}=")))
  shared = read_pairs(["from=mail"] + pairs)
  if kept.is_empty() {
    expect shared == belt_with([])
    return
  }

  // With none of its three fields, it's a link that has no curve.
  has_curve = kept.any(field => field.is_of_curve())
  expect Field.all.filter(field => shared.problem(field) is not none)
    == given.filter(field => not kept.has(field) and (has_curve or not field.is_of_curve()))
  expect kept.all(field => shared.number(field) == typed.number(field))
  expect through_link(shared) == shared
}

test "a long paste in a curve's only field doesn't come back as no curve" {
  field = each(Field.full_rpm, Field.highest_rpm, Field.last_torque)
  shared = through_link(belt_with([(field, "9".repeat(20_000))]))
  expect shared.problem(field) is not none and shared.setup() is none
}

test "a link that's cut anywhere is unusable until its last number, and its curve is the last to go" {
  typed = belt_with(curve_of("1000", "1900", "0.15"))
  query = "{address(typed)}"[1..]
  for end in "full_rpm=".size..query.size {
    shared = read_pairs(query[..end].split('&').map(pair => "{pair}"))
    expect shared.setup() is none
    if Field.all.any(field => not field.is_of_curve() and not shared.text(field).is_empty()) {
      expect curve_of("1000", "1900", "0.15").all(((field, text)) => shared.text(field) == text)
    }
  }
}

test "a reload keeps the numbers, and the answers for them" with test_tabs {
  tab = open_tab("/")
  tab.type("Distance", "1e2")
  tab.reload()
  expect tab.value("Distance") == "100" and tab.value("Friction") == "12"
  expect tab.texts(css("#move-time .figure")) == ["256.16 ms"]
}

test "a reload keeps what was typed while another field was blank" with test_tabs {
  tab = open_tab("/")
  tab.type("Jerk limit", "")
  tab.type("Moving mass", "25")
  tab.reload()
  expect tab.value("Moving mass") == "25" and tab.value("Jerk limit") == ""
}

test "a reload doesn't pass off half of a mistake as the number" with test_tabs {
  tab = open_tab("/")
  tab.type("Moving mass", "1,500")
  tab.reload()
  expect tab.value("Moving mass") == "1,500"
  expect_grayed(tab, "Moving mass")
}

test "whatever has been typed, a reload shows the same form" with test_tabs {
  set_time_limit(120s)
  var rng = random.new(each(0..20))
  tab = open_tab("/")
  for _ in 0..3 { type_anything(tab, edit rng) }
  shown = texts_in(tab)
  tab.reload()
  expect texts_in(tab) == shown
}

test "a copied link gives someone else the same page" with test_tabs {
  tab = open_tab("/")
  pick(tab, :focus_stage)
  tab.click("Copy link")
  query = try (try tab.copied()).cut('?').1
  other = open_tab("/?{query}", browser: "another")
  expect other.value("Jerk limit") == "50000"
  expect other.texts(css(".summary, .details")) == tab.texts(css(".summary, .details"))
}

test "a damaged link says which field is wrong, and can't be passed on" with test_tabs {
  tab = open_tab("/{address(belt_with([(:distance, "100"), (:speed, "fast")]))}&colour=red")
  expect tab.value("Distance") == "100" and tab.is_disabled("Copy link")
  expect_grayed(tab, "Speed limit")
  tab.type("Speed limit", "1200")
  expect tab.texts(css("#move-time .figure")) == ["256.16 ms"]
}

test "a link that's cut short gives no verdict until the ratings have been typed again"
    with test_tabs {
  tab = open_tab(
    "/?distance=400&speed=1200&acceleration=10000&jerk=200000&mass=9&friction=12&drag=5&travel_per_turn=40&counts_per_turn=4000&rotor_inertia=0.3"
  )
  missing = [
    ("Peak rating", "0.5"),
    ("Continuous rating", "0.16"),
    ("Thermal time constant", "60"),
    ("Planned rest", "400"),
    ("Table tick", "1"),
  ]

  if each(false, true) { tab.reload() }
  expect missing.all(((label, _)) => tab.value(label) == "") and tab.value("Rotor inertia") == "0.3"
  expect is_grayed(tab) and tab.is_disabled("Copy link")
  for typed, (label, text) in missing {
    names = missing[typed..].map(((name, _)) => name).join(", ")
    expect_grayed(tab, "{names}")
    tab.type(label, text)
  }

  expect tab.count(css(".stale, [inert]")) == 0
  expect tab.texts(css(".verdict")) == ["Over rating", "Overheats"]
  expect tab.texts(css("#rest-needed .figure")) == ["2.886 s"]
}

test "a parameter that isn't a field is ignored" with test_tabs {
  tab = open_tab("/?from=mail")
  expect tab.count(css(".stale, [inert]")) == 0
  expect tab.texts(css("#move-time .figure")) == ["503.33 ms"]

  tab.visit("/?from=mail&speed=5")
  expect tab.value("Speed limit") == "5"
  expect Field.all.count(field => tab.value(field.label) == "") == 17
}

fn curve_in(tab: BrowserTab) -> List<Text> {
  ["Full torque up to", "Highest speed", "Torque at highest speed"].map(label => tab.value(label))
}

test "a reload keeps the curve, an example clears it, and Undo brings it back" with test_tabs {
  tab = open_tab("/")
  for (field, text) in curve_of("1000", "1900", "0.1") { tab.type(field.label, text) }
  tab.reload()
  expect curve_in(tab) == ["1000", "1900", "0.1"] and tab.count(css(".stale")) == 0
  pick(tab, :gantry)
  expect curve_in(tab) == ["", "", ""] and tab.count(css(".stale")) == 0
  tab.click("Undo")
  expect curve_in(tab) == ["1000", "1900", "0.1"]
}

test "a link from before there were curves opens with none, and nothing grayed" with test_tabs {
  old_link = "/?distance=100&speed=1200&acceleration=10000&jerk=200000&mass=9&friction=12&drag=5&travel_per_turn=40&counts_per_turn=4000&rotor_inertia=0.3&peak_torque=0.95&continuous_torque=0.32&time_constant=60&rest=400&period=1"
  tab = open_tab(old_link)
  expect curve_in(tab) == ["", "", ""] and tab.count(css(".stale, [inert]")) == 0
  expect tab.texts(css("#move-time .figure")) == ["256.16 ms"]
  expect "/{address(belt_with([(:distance, "100")]))}" == old_link
}

test "a copied link keeps its curve, and opens grayed if it's cut off before any &" with test_tabs {
  set_time_limit(120s)
  tab = open_belt(curve_of("1000", "1900", "0.1"))
  tab.click("Copy link")
  pairs = (try (try tab.copied()).cut('?').1).split('&').map(pair => "{pair}")
  expect pairs.size == 18
  for kept in 1..pairs.size {
    tab.visit("/?{pairs[..kept].join("&")}")
    expect is_grayed(tab)
  }

  tab.visit("/?{pairs.join("&")}")
  expect curve_in(tab) == ["1000", "1900", "0.1"] and tab.count(css(".stale, [inert]")) == 0
}
