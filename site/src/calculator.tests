import random
import test_tabs { BrowserTab, open_tab }

with test_tabs

// The numbers are written as the address writes them, so that a reload changes no text at all.
table Entry | text: Str {
  small     | "0.004"
  usual     | "25"
  too_large | "20000000000"
  blank     | ""
  thousands | "1,500"
  garbled   | "5&mass=1 +#%"
}

fn texts_in(tab: BrowserTab) -> List<Text> { Field.all.map(field => tab.value(field.label)) }

test "whatever has been typed, a reload shows the same form" (seed: u32) {
  set_time_limit(120s)
  var rng = random.new(seed)
  tab = open_tab("/")
  for _ in 0..3 {
    field = Field.all[rng.below(Field.all.size)]
    tab.type(field.label, Entry.all[rng.below(Entry.all.size)].text)
  }

  shown = texts_in(tab)
  tab.reload()
  expect texts_in(tab) == shown
}
