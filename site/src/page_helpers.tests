import random
import test_tabs { BrowserTab, css, open_tab, wait }
import ./cycle
import ./examples { Example, belt_with }
import ./field { Field }
import ./form { Form }
import ./helpers { number_in }
import ./link
import ./plot { Point }

pub fn open_form(typed: Form) -> BrowserTab { open_tab("/{link.address(typed)}") }

// Opens a whole link to the belt example, with some of its fields changed.
pub fn open_belt(changes: [(Field, Str)]) -> BrowserTab { open_form(belt_with(changes)) }

pub fn pick(tab: BrowserTab, example: Example) {
  tab.click("Examples")
  tab.click("{example.title} {example.lesson}")
}

// Reads the equations in part of the page. A tab puts spaces round each box, which are closed up
// here.
pub fn equations_in(tab: BrowserTab, selector: Str) -> List<Text> {
  tab.texts(css("{selector} dd")).map(line => {
    var text = line
    for (spaced, closed) in [(" / ", "/"), ("( ", "("), (" )", ")"), ("√ ", "√"), ("∛ ", "∛")] {
      text = text.replace(spaced, closed)
    }

    text
  })
}

pub fn is_grayed(tab: BrowserTab) -> Bool {
  tab.count(css(".answers[inert], .details[inert]")) == 2
}

// The answers are grayed, and the notice names just these fields.
pub fn expect_grayed(tab: BrowserTab, labels: Str) {
  expect is_grayed(tab)
  expect tab.texts(css(".stale")) == ["These answers are out of date. Check: {labels}."]
}

pub fn style_of(tab: BrowserTab, selector: Str, text: Str? = none) -> Text {
  tab.attribute(css(selector, text: text), "style") else panic("it has no style")
}

// A polyline's or a polygon's points, in its box of 100 by 100, with y downward.
pub fn points_of(tab: BrowserTab, selector: Str) -> List<Point> {
  points = tab.attribute(css(selector), "points") else panic("it has no points")
  points.words().map(pair => {
    (x, some(y)) = pair.cut(',') else panic("that isn't a point")
    Point { x: number_in(x), y: number_in(y) }
  })
}

// Waits for the search, and then reads the best cycle's figures.
pub fn offer_in(tab: BrowserTab) -> List<Text> {
  wait(2s)
  tab.texts(css("#best-cycle dd"))
}

pub fn texts_in(tab: BrowserTab) -> List<Text> { Field.all.map(field => tab.value(field.label)) }

// The numbers are written as the address writes them, so that a reload changes no text at all.
table Entry | text: Str {
  small     | "0.004"
  usual     | "25"
  too_large | "20000000000"
  blank     | ""
  thousands | "1,500"
  garbled   | "5&mass=1 +#%"
}

pub fn type_anything(tab: BrowserTab, edit rng: random.Rng) {
  field = Field.all[rng.below(Field.all.size)]
  tab.type(field.label, Entry.all[rng.below(Entry.all.size)].text)
}

pub fn settings_in(tab: BrowserTab) -> List<Text> {
  cycle.settings.map(field => tab.value(field.label))
}
