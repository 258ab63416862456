import test_tabs { BrowserTab, css, open_tab }
import ./examples { Example }
import ./form { Field }
import ./link

// Opens a whole link to the belt example, with some of its fields changed.
pub fn open_belt(changes: [(Field, Str)]) -> BrowserTab {
  open_tab("/{link.address(form.filled(changes))}")
}

pub fn pick(tab: BrowserTab, example: Example) {
  tab.click("Examples")
  tab.click("{example.title} {example.lesson}")
}

// Reads the equations in part of the page. A tab puts spaces round each box, which are closed up
// here.
pub fn equations_in(tab: BrowserTab, selector: Str) -> List<Text> {
  tab.texts(css("{selector} dd")).map(line => {
    var text = line
    for (spaced, closed) in [(" / ", "/"), ("( ", "("), (" )", ")"), ("√ ", "√"), ("∛ ", "∛")] {
      text = text.replace(spaced, closed)
    }

    text
  })
}
