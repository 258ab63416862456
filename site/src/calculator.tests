import random
import test_tabs { BrowserTab, css, open_tab, wait }
import ./cycle
import ./examples { Example }
import ./page_helpers { open_belt, pick }

with test_tabs

// The numbers are written as the address writes them, so that a reload changes no text at all.
table Entry | text: Str {
  small     | "0.004"
  usual     | "25"
  too_large | "20000000000"
  blank     | ""
  thousands | "1,500"
  garbled   | "5&mass=1 +#%"
}

fn texts_in(tab: BrowserTab) -> List<Text> { Field.all.map(field => tab.value(field.label)) }

fn type_anything(tab: BrowserTab, edit rng: random.Rng) {
  field = Field.all[rng.below(Field.all.size)]
  tab.type(field.label, Entry.all[rng.below(Entry.all.size)].text)
}

test "whatever has been typed, a reload shows the same form" {
  set_time_limit(120s)
  var rng = random.new(each(0..20))
  tab = open_tab("/")
  for _ in 0..3 { type_anything(tab, edit rng) }
  shown = texts_in(tab)
  tab.reload()
  expect texts_in(tab) == shown
}

test "Back and Forward reach every form that an example or Undo has replaced" {
  set_time_limit(120s)
  var rng = random.new(each(0..8)), forms = List<List<Text>>()
  tab = open_tab("/")
  for _ in 0..3 {
    type_anything(tab, edit rng)
    forms.push(texts_in(tab))
    pick(tab, Example.all[rng.below(Example.all.size)])
    if rng.below(2) == 0 {
      type_anything(tab, edit rng)
      forms.push(texts_in(tab))
      tab.click("Undo")
    }

    wait(1m)
  }

  forms.push(texts_in(tab))
  for earlier in reverse forms[..forms.size - 1] {
    tab.back()
    expect texts_in(tab) == earlier
  }

  for later in forms[1..] {
    tab.forward()
    expect texts_in(tab) == later
  }
}

test "examples that are picked from the keyboard are separate steps too" {
  tab = open_tab("/")
  for mass in ["11", "22"] {
    tab.press_in("Moving mass", "ctrl+a")
    for digit in mass.chars { tab.press("{digit}") }
    tab.press_in("Examples", "enter")
    tab.press("enter")
    expect tab.value("Moving mass") == "9"
  }

  for mass in ["22", "11"] {
    tab.back()
    expect tab.value("Moving mass") == mass
  }
}

type Step = type_mass | use_best_cycle | pick_example | undo | back | forward

// What an Undo puts back. One that leaves any field out only makes sense on its own machine.
data Undo { fields: List<Field>, texts: List<Text> }

fn Undo.is_whole(self) -> Bool { @fields.size == Field.all.size }

test "whatever has happened since, an Undo restores a whole form or stays on its own machine" {
  set_time_limit(120s)
  var rng = random.new(each(0..12)), undos = List<Undo>(), behind = 0, ahead = 0
  tab = open_belt([(:mass, "60")])

  // All of this takes less time than a toast lasts. The newest is listed first.
  for _ in 0..20 {
    wait(400ms)
    expect tab.texts(css(".toast")).map(text => text.starts_with("Loaded"))
      == undos.map(undo => undo.is_whole())

    before = texts_in(tab)
    step = if tab.count(css("#best-cycle button")) == 1 and rng.below(2) == 0 {
      Step.use_best_cycle
    } else {
      Step.all[rng.below(Step.all.size)]
    }

    var is_replaced = true
    match step {
      :type_mass => {
        tab.type("Moving mass", "{60 + rng.below(40)}")
        continue
      }
      :use_best_cycle if tab.count(css("#best-cycle button")) == 1 => {
        tab.click("Use these settings")
        undos.insert(0, Undo { fields: cycle.settings.list(), texts: before })
        is_replaced = false
      }
      :pick_example => {
        pick(tab, Example.all[rng.below(Example.all.size)])
        undos.insert(0, Undo { fields: Field.all.list(), texts: before })
      }
      :undo if not undos.is_empty() => {
        index = rng.below(undos.size)
        undo = undos.remove(index)
        tab.click(css(".toast:nth-child({index + 1}) button", text: "Undo"))
        expect texts_in(tab) == Field.all.map(field => {
          if undo.fields.has(field) { undo.texts[Int(field)] } else { before[Int(field)] }
        })

        is_replaced = undo.is_whole()
      }
      :back if behind > 0 => tab.back()
      :forward if ahead > 0 => tab.forward()
      else => continue
    }

    if is_replaced { undos.retain(undo => undo.is_whole()) }
    (behind, ahead) = match step {
      :back => (behind - 1, ahead + 1)
      :forward => (behind + 1, ahead - 1)
      else => if texts_in(tab) == before { (behind, 0) } else { (behind + 1, 0) }
    }
  }
}
