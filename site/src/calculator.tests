import random
import test_tabs { BrowserTab, open_tab, wait }
import ./examples { Example }

with test_tabs

// The numbers are written as the address writes them, so that a reload changes no text at all.
table Entry | text: Str {
  small     | "0.004"
  usual     | "25"
  too_large | "20000000000"
  blank     | ""
  thousands | "1,500"
  garbled   | "5&mass=1 +#%"
}

fn texts_in(tab: BrowserTab) -> List<Text> { Field.all.map(field => tab.value(field.label)) }

fn type_anything(tab: BrowserTab, edit rng: random.Rng) {
  field = Field.all[rng.below(Field.all.size)]
  tab.type(field.label, Entry.all[rng.below(Entry.all.size)].text)
}

test "whatever has been typed, a reload shows the same form" {
  set_time_limit(120s)
  var rng = random.new(each(0..20))
  tab = open_tab("/")
  for _ in 0..3 { type_anything(tab, edit rng) }
  shown = texts_in(tab)
  tab.reload()
  expect texts_in(tab) == shown
}

test "Back and Forward reach every form that an example or Undo has replaced" {
  set_time_limit(120s)
  var rng = random.new(each(0..8)), forms = List<List<Text>>()
  tab = open_tab("/")
  for _ in 0..3 {
    type_anything(tab, edit rng)
    forms.push(texts_in(tab))
    example = Example.all[rng.below(Example.all.size)]
    tab.click("Examples")
    tab.click("{example.title} {example.lesson}")
    if rng.below(2) == 0 {
      type_anything(tab, edit rng)
      forms.push(texts_in(tab))
      tab.click("Undo")
    }

    wait(1m)
  }

  forms.push(texts_in(tab))
  for earlier in reverse forms[..forms.size - 1] {
    tab.back()
    expect texts_in(tab) == earlier
  }

  for later in forms[1..] {
    tab.forward()
    expect texts_in(tab) == later
  }
}

test "examples that are picked from the keyboard are separate steps too" {
  tab = open_tab("/")
  for mass in ["11", "22"] {
    tab.press_in("Moving mass", "ctrl+a")
    for digit in mass.chars { tab.press("{digit}") }
    tab.press_in("Examples", "enter")
    tab.press("enter")
    expect tab.value("Moving mass") == "9"
  }

  for mass in ["22", "11"] {
    tab.back()
    expect tab.value("Moving mass") == mass
  }
}
