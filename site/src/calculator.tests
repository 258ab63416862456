// Undo, Back and Forward.
import random
import test_tabs { BrowserTab, css, open_tab, wait }
import ./cycle
import ./examples { Example }
import ./page_helpers { open_belt, pick, settings_in, texts_in, type_anything }

with test_tabs

test "Undo brings back what an example replaced" {
  tab = open_tab("/")
  tab.type("Distance", "100")
  pick(tab, :gantry)
  expect tab.value("Distance") == "1800"
  tab.click("Undo")
  expect tab.value("Distance") == "100" and tab.value("Moving mass") == "9"
  expect tab.texts(css("#move-time .figure")) == ["256.16 ms"]
}

test "Back brings back what an example replaced, once Undo has gone" {
  tab = open_tab("/")
  tab.type("Distance", "100")
  pick(tab, :gantry)
  wait(1m)
  expect not tab.is_visible("Undo")
  tab.back()
  expect tab.value("Distance") == "100" and tab.texts(css("#move-time .figure")) == ["256.16 ms"]
}

test "Back brings back what Undo replaced" {
  tab = open_tab("/")
  pick(tab, :gantry)
  tab.type("Moving mass", "150")
  tab.click("Undo")
  tab.back()
  expect tab.value("Distance") == "1800" and tab.value("Moving mass") == "150"
}

test "Back and Forward reach every form that an example or Undo has replaced" {
  set_time_limit(120s)
  var rng = random.new(each(0..8)), forms = List<List<Text>>()
  tab = open_tab("/")
  for _ in 0..3 {
    type_anything(tab, edit rng)
    forms.push(texts_in(tab))
    pick(tab, Example.all[rng.below(Example.all.size)])
    if rng.below(2) == 0 {
      type_anything(tab, edit rng)
      forms.push(texts_in(tab))
      tab.click("Undo")
    }

    wait(1m)
  }

  forms.push(texts_in(tab))
  for earlier in reverse forms[..forms.size - 1] {
    tab.back()
    expect texts_in(tab) == earlier
  }

  for later in forms[1..] {
    tab.forward()
    expect texts_in(tab) == later
  }
}

test "examples that are picked from the keyboard are separate steps too" {
  tab = open_tab("/")
  for mass in ["11", "22"] {
    tab.press_in("Moving mass", "ctrl+a")
    for digit in mass.chars { tab.press("{digit}") }
    tab.press_in("Examples", "enter")
    tab.press("enter")
    expect tab.value("Moving mass") == "9"
  }

  for mass in ["22", "11"] {
    tab.back()
    expect tab.value("Moving mass") == mass
  }
}

fn apply_with_mass_60() -> BrowserTab {
  tab = open_belt([(:mass, "60")])
  wait(2s)
  tab.click("Use these settings")
  expect tab.has_text(css(".toasts"), "Applied the best cycle.")
  tab
}

test "an example withdraws the best cycle's Undo, and its own brings back the whole belt" {
  tab = apply_with_mass_60()
  applied = settings_in(tab)
  pick(tab, :focus_stage)
  wait(1s)
  expect not tab.has_text(css(".toasts"), "Applied the best cycle.")
  expect settings_in(tab) == ["20", "800", "50"]
  tab.click("Undo")
  expect tab.value("Moving mass") == "60" and settings_in(tab) == applied
  expect applied != ["1200", "10000", "400"]
}

test "the best cycle's Undo outlasts typing" {
  tab = apply_with_mass_60()
  tab.type("Friction", "13")
  tab.click("Undo")
  expect settings_in(tab) == ["1200", "10000", "400"] and tab.value("Friction") == "13"
}

test "the best cycle's Undo outlasts a mend, and restores the limit that the mend changed" {
  tab = apply_with_mass_60()
  tab.type("Peak rating", "0.5")
  tab.click("Use 1050 mm/s²")
  tab.click("Undo")
  expect settings_in(tab) == ["1200", "10000", "400"] and tab.value("Peak rating") == "0.5"
}

test "Back withdraws the best cycle's Undo, even if it leads to the same numbers" {
  tab = apply_with_mass_60()
  if each(false, true) {
    for i, text in ["1200", "10000", "400"] { tab.type(cycle.settings[i].label, text) }
  }

  tab.back()
  wait(1s)
  expect not tab.is_visible("Undo") and settings_in(tab) == ["1200", "10000", "400"]
}

type Step = type_mass | use_best_cycle | pick_example | undo | back | forward

// What an Undo puts back. One that leaves any field out only makes sense on its own machine.
data Undo { fields: List<Field>, texts: List<Text> }

fn Undo.is_whole(self) -> Bool { @fields.size == Field.all.size }

test "whatever has happened since, an Undo restores a whole form or stays on its own machine" {
  set_time_limit(120s)
  var rng = random.new(each(0..12)), undos = List<Undo>(), behind = 0, ahead = 0
  tab = open_belt([(:mass, "60")])

  // All of this takes less time than a toast lasts. The newest is listed first.
  for _ in 0..20 {
    wait(400ms)
    expect tab.texts(css(".toast")).map(text => text.starts_with("Loaded"))
      == undos.map(undo => undo.is_whole())

    before = texts_in(tab)
    step = if tab.count(css("#best-cycle button")) == 1 and rng.below(2) == 0 {
      Step.use_best_cycle
    } else {
      Step.all[rng.below(Step.all.size)]
    }

    var is_replaced = true
    match step {
      :type_mass => {
        tab.type("Moving mass", "{60 + rng.below(40)}")
        continue
      }
      :use_best_cycle if tab.count(css("#best-cycle button")) == 1 => {
        tab.click("Use these settings")
        undos.insert(0, Undo { fields: cycle.settings.list(), texts: before })
        is_replaced = false
      }
      :pick_example => {
        pick(tab, Example.all[rng.below(Example.all.size)])
        undos.insert(0, Undo { fields: Field.all.list(), texts: before })
      }
      :undo if not undos.is_empty() => {
        index = rng.below(undos.size)
        undo = undos.remove(index)
        tab.click(css(".toast:nth-child({index + 1}) button", text: "Undo"))
        expect texts_in(tab) == Field.all.map(field => {
          if undo.fields.has(field) { undo.texts[Int(field)] } else { before[Int(field)] }
        })

        is_replaced = undo.is_whole()
      }
      :back if behind > 0 => tab.back()
      :forward if ahead > 0 => tab.forward()
      else => continue
    }

    if is_replaced { undos.retain(undo => undo.is_whole()) }
    (behind, ahead) = match step {
      :back => (behind - 1, ahead + 1)
      :forward => (behind + 1, ahead - 1)
      else => if texts_in(tab) == before { (behind, 0) } else { (behind + 1, 0) }
    }
  }
}
