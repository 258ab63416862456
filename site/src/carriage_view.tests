import test_tabs { BrowserTab, css, open_tab, wait }
import ./page_helpers { open_belt }

with test_tabs

fn carriage(tab: BrowserTab) -> Text? { tab.attribute(css("#carriage"), "transform") }

test "the time slider moves the carriage, the readings and the marked phase together" {
  tab = open_tab("/")
  tab.type("Time in the move", "50")
  expect tab.texts(css("#now")) == ["t = 50.33 ms"]
  expect tab.texts(css(".reading"))
    == ["4.251 mm", "253.3 mm/s", "10000 mm/s²", "0 mm/s³", "0.7045 N·m"]
  expect carriage(tab) == "translate(143.39 0)"
  expect tab.texts(css(".phases [aria-current] .name")) == ["2 Accelerate"]
}

test "playing runs from the first stop to the second, and ends by itself" {
  tab = open_tab("/")
  expect tab.texts(css(".pace")) == ["5× slower than life"]
  tab.click("Play")
  expect carriage(tab) == "translate(135 0)"
  wait(2s)
  expect tab.is_visible("Stop")
  wait(1s)
  expect tab.is_visible("Play") and carriage(tab) == "translate(925 0)"
  expect tab.texts(css(".reading")) == ["400 mm", "0 mm/s", "0 mm/s²", "0 mm/s³", "0 N·m"]
  tab.click("Play")
  expect carriage(tab) == "translate(135 0)"
}

test "a long move plays faster than life, and one of a few seconds has no pace given" {
  tab = open_belt([(:speed, "5")])
  expect tab.texts(css("#move-time .figure")) == ["80.01 s"]
  expect tab.texts(css(".pace")) == ["10× faster than life"]
  tab.type("Speed limit", "100")
  expect tab.texts(css("#move-time .figure")) == ["4.0447 s"]
  expect tab.texts(css(".pace")).join("") == ""
}

test "Stop and the time slider each interrupt the playback" {
  tab = open_tab("/")
  tab.click("Play")
  wait(1s)
  if each(true, false) { tab.click("Stop") } else { tab.type("Time in the move", "250") }
  stopped_at = carriage(tab)
  wait(1s)
  expect carriage(tab) == stopped_at and tab.is_visible("Play")
}

test "a move that's changed while it plays still ends on its target" {
  tab = open_tab("/")
  tab.click("Play")
  wait(1s)
  tab.hover(css("#plot-speed .drawing"))
  tab.type("Distance", "20")
  wait(2s)
  expect tab.texts(css("#plot-position .reading")) == ["20 mm"]
}

test "the arrow on the carriage points forward for the push, and back for the braking" {
  tab = open_tab("/")
  tab.type("Time in the move", "50")
  expect (try tab.attribute(css(".push"), "d")).starts_with("M-23.3 24H23.3")
  tab.type("Time in the move", "450")
  expect (try tab.attribute(css(".push"), "d")).starts_with("M17.7 24H-17.7")
}

test "the marks on the rail are where the carriage is at equal steps of time" {
  tab = open_tab("/")
  expect tab.count(css(".strobe")) == 31
  for x in ["135", "143.39", "530", "916.61", "925"] {
    expect tab.count(css(".strobe[x1=\"{x}\"]")) == 1
  }
}
