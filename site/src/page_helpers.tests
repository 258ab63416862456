import test_tabs { BrowserTab, css }

// Reads the equations in part of the page. A tab puts spaces round each box, which are closed up
// here.
pub fn equations_in(tab: BrowserTab, selector: Str) -> List<Text> {
  tab.texts(css("{selector} dd")).map(line => {
    var text = line
    for (spaced, closed) in [(" / ", "/"), ("( ", "("), (" )", ")"), ("√ ", "√"), ("∛ ", "∛")] {
      text = text.replace(spaced, closed)
    }

    text
  })
}
