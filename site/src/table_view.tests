import test_tabs { BrowserTab, css, open_tab, role }
import ./helpers { array_in }
import ./page_helpers { open_belt }

with test_tabs

// Four ramps of 40 ms each, whose rows are easy to work out by hand.
fn open_short_move() -> BrowserTab {
  tab = open_tab("/")
  tab.type("Distance", "12.8")
  tab.type("Jerk limit", "100000")
  tab.type("Table tick", "25")
  tab
}

fn column(tab: BrowserTab, number: Int) -> List<Text> {
  tab.texts(css("#positions tbody td:nth-child({number})"))
}

test "the table lists each tick, and ends on the target" {
  tab = open_short_move()
  expect column(tab, 1) == ["0", "1", "2", "3", "4", "5", "6", "7"]
  expect column(tab, 2) == ["0", "25", "50", "75", "100", "125", "150", "175"]
  expect column(tab, 3) == ["0", "26", "205", "560", "947", "1209", "1278", "1280"]
  expect column(tab, 4) == ["0", "26", "179", "355", "387", "262", "69", "2"]
  expect column(tab, 5)[1..]
    == ["1 Ramp up", "3 Ease off", "3 Ease off", "5 Ramp brake", "7 Settle", "7 Settle", "Arrived"]
  expect tab.texts(css("#positions hgroup p"))
    == ["It ends on exactly 1,280 counts, at tick 7, and never steps backward."]
}

test "the downloads have the same rows" {
  tab = open_short_move()
  tab.click("Download CSV")
  tab.click("Download C header")
  expect tab.downloads().map(file => file.name) == ["move.csv", "move.h"]
  expect tab.downloads()[0].text() == """
    tick,time_ms,position_counts,step_counts,speed_mm_s,acceleration_mm_s2
    0,0,0,0,0,0
    1,25,26,26,31.25,2500
    2,50,205,179,115,3000
    3,75,560,355,158.75,500
    4,100,947,387,140,-2000
    5,125,1209,262,61.25,-3500
    6,150,1278,69,5,-1000
    7,175,1280,2,0,0

    """
  expect tab.downloads()[1].text() == """
    // A move of 12.8 mm, at 100 counts/mm, with a position every 25 ms.
    // Limits: 1200 mm/s, 10000 mm/s^2, 100000 mm/s^3.
    #pragma once
    #include <stdint.h>

    #define MOVE_LENGTH 8

    static const int32_t move_counts[MOVE_LENGTH] = \{
      0, 26, 205, 560, 947, 1209, 1278, 1280,
    };

    """
}

test "the belt example's CSV gives the curve's own speed and acceleration" {
  (lines, _) = download_both(open_tab("/"))
  expect lines.size == 1 + 505
  expect [0, 25, 100, 250, 400, 503, 504].map(tick => lines[1 + tick]) == [
    "0,0,0,0,0,0",
    "25,25,52,6,62.5,5000",
    "100,100,2917,75,750,10000",
    "250,250,19800,120,1200,0",
    "400,400,36828,79,783.333333,-10000",
    "503,503,40000,0,0.011111,-66.666667",
    "504,504,40000,0,0,0",
  ]
}

test "the C array widens when the target won't fit in 32 bits" {
  tab = open_short_move()
  tab.click(role(:tab, "C array"))
  expect tab.has_text(css("#positions"), "static const int32_t")
  tab.type("Counts per turn", "8388608")
  tab.type("Distance", "10240")
  expect tab.has_text(css("#positions"), "static const int64_t")
}

test "a distance between two counts is rounded, and the page says so" {
  tab = open_short_move()
  tab.type("Distance", "12.804")
  expect column(tab, 3).last() == "1280"
  expect tab.has_text(css("#move-time"), "It goes 12.8 mm, to end on a whole count.")
  expect tab.texts(css("#plot-position .legend")) == ["target 12.8"]
  tab.click("Download C header")
  expect tab.downloads()[0].text().starts_with("// A move of 12.8 mm,")
}

test "a move that ends on a tick, but for rounding, has arrived at that tick" {
  // Its phases add up to 0.9600000000000001 s.
  tab = open_belt([(:distance, "948"), (:period, "120")])
  expect column(tab, 2).last() == "960" and column(tab, 3).last() == "94800"
  expect column(tab, 5).last() == "Arrived"
}

test "a table that gets shorter while its last page is open still shows its end" {
  tab = open_tab("/")
  tab.click("Page 51")
  expect column(tab, 1).last() == "504" and column(tab, 3).last() == "40000"
  tab.type("Distance slider", "40")
  expect column(tab, 1).last() == "257" and column(tab, 3).last() == "10000"
}

const too_long_to_show =
  "A table of over 50,000 ticks is too long to show, but the downloads have all of it."

test "a table that's too long to show is still offered, and so is a tick that fits" {
  tab = open_tab("/")
  tab.type("Table tick", "0.001")
  expect tab.texts(css("#positions p")) == [
    "It ends on exactly 40,000 counts, at tick 503,334, and never steps backward.",
    too_long_to_show,
  ]
  expect tab.texts(css("#positions button"))
    == ["Download CSV", "Download C header", "Download steps", "Use a tick of 0.02 ms"]
  tab.click("Use a tick of 0.02 ms")
  expect tab.has_text(css("#positions"), "40,000 counts, at tick 25,167,")
    and tab.is_visible("Download CSV")
  expect column(tab, 1).size == 10 and not tab.is_visible(too_long_to_show)
}

test "the tick that's offered fits, from the shortest move that needs one to the longest" {
  shortest =
    open_belt([(:distance, "4"), (:jerk, "1e9"), (:period, "0.001"), (:acceleration, "6000")])
  shortest.click("Use a tick of 0.002 ms")
  expect shortest.has_text(css("#positions"), "400 counts, at tick 25,823,")

  longest = open_belt([(:distance, "100000"), (:speed, "0.001")])
  longest.click("Use a tick of 5000000 ms")
  expect longest.has_text(css("#positions"), "10,000,000 counts, at tick 20,001,")
}

test "the longest table that's shown can be changed, read to its end and downloaded" {
  set_time_limit(120s)
  tab = open_belt([(:distance, "398"), (:period, "0.01")])
  tab.type("Distance", "396")
  tab.click("Page 5,001")
  expect column(tab, 1) == ["50000"] and column(tab, 3) == ["39600"]
  tab.click("Download CSV")
  expect tab.downloads()[0]
    .text()
    .ends_with("49999,499.99,39600,0,0.00001,-2\n50000,500,39600,0,0,0\n")
}

test "one tick more than that isn't shown" {
  tab = open_belt([(:distance, "396.01"), (:period, "0.01")])
  expect tab.has_text(css("#positions"), "at tick 50,001,") and tab.is_visible(too_long_to_show)
}

// Returns the CSV's lines, and the C header.
fn download_both(tab: BrowserTab) -> (List<Text>, Text) {
  tab.click("Download CSV")
  tab.click("Download C header")
  files = tab.downloads()
  (files[0].text().lines().map(line => "{line}"), files[1].text())
}

test "a two-minute move downloads whole, with the numbers that were typed last" {
  set_time_limit(120s)
  tab = open_belt([(:speed, "5")])
  tab.type("Distance", "600")
  (lines, header) = download_both(tab)
  expect lines.size == 1 + 120_011 and header.contains("#define MOVE_LENGTH 120011\n")
  expect lines[1 + 60_005] == "60005,60005,30000,0,5,0"
  expect lines.last() == "120010,120010,60000,0,0,0" and header.ends_with("\n  60000,\n};\n")
}

test "a move of a million ticks downloads whole" {
  set_time_limit(5m)
  tab = open_belt([(:distance, "4999.95"), (:speed, "5")])
  (lines, header) = download_both(tab)
  expect lines.size == 1 + 1_000_001 and header.contains("#define MOVE_LENGTH 1000001\n")
  expect lines.last() == "1000000,1000000,499995,0,0,0" and header.ends_with("\n  499995,\n};\n")
  steps = array_in(download_steps(tab))
  expect steps.size == 1_000_000 and steps.sum() == 499_995
}

test "a longer move has no downloads, until it takes the tick that's offered" {
  tab = open_belt([(:distance, "4999.96"), (:speed, "5")])
  expect tab.texts(css("#positions p"))
    == ["This move takes 1,000,002 ticks, and a table can have 1,000,000."]
  expect tab.texts(css("#positions button")) == ["Use a tick of 50 ms"]
  tab.click("Use a tick of 50 ms")
  expect tab.has_text(css("#positions"), "499,996 counts, at tick 20,001,")
    and tab.is_visible("Download CSV")
}

fn download_steps(tab: BrowserTab) -> Text {
  tab.click("Download steps")
  file = tab.downloads().last() else panic("nothing was downloaded")
  expect file.name == "move_steps.h"
  file.text()
}

const warning = css("[data-kind=warning]")

test "the steps are the CSV's from tick 1 on, in bytes, and a failing verdict doesn't change them" {
  tab = open_tab("/")
  (lines, _) = download_both(tab)
  header = download_steps(tab)
  expect array_in(header).map(step => "{step}")
    == lines[2..].map(line => "{line.split(',').list()[3]}")
  expect header.contains("static const uint8_t move_steps[") and tab.count(warning) == 0

  tab.type("Peak rating", "0.5")
  expect tab.texts(css(".fails h2")) == ["Peak torque"]
  expect download_steps(tab) == header and tab.downloads().size == 4
}

test "steps that don't fit in a byte are saved whole, and the page and the file both say so" {
  tab = open_short_move()
  wider = "A step is over 255 counts, so each entry is a uint16_t of 2 bytes. A shorter tick makes smaller steps."
  expect download_steps(tab) == """
    // A move of 12.8 mm, at 100 counts/mm, with a step every 25 ms.
    // Limits: 1200 mm/s, 10000 mm/s^2, 100000 mm/s^3.
    // {wider}
    #pragma once
    #include <stdint.h>

    #define MOVE_STEP_COUNT 7

    static const uint16_t move_steps[MOVE_STEP_COUNT] = \{
      26, 179, 355, 387, 262, 69, 2,
    };

    """
  expect tab.count(warning) == 1 and tab.has_text(warning, wider)
}

test "the page writes a step that's too large for 32 bits in full" {
  tab = open_belt([
    (:distance, "100000"), (:travel_per_turn, "0.01"), (:counts_per_turn, "1e8"), (:period, "1e7"),
  ])
  expect download_steps(tab)
    .ends_with("uint64_t move_steps[MOVE_STEP_COUNT] = \{\n  1000000000000000,\n};\n")
}

test "a table that's too long to show has all of its steps" {
  set_time_limit(120s)
  tab = open_tab("/")
  tab.type("Table tick", "0.005")
  expect tab.is_visible(too_long_to_show)
  header = download_steps(tab)
  steps = array_in(header)
  expect header.contains("#define MOVE_STEP_COUNT 100667\n") and steps.size == 100_667
  expect steps.all(step => step is 0 | 1) and steps.sum() == 40_000
}

test "the steps aren't offered past a million ticks, or while the answers are grayed" {
  expect open_belt([(:distance, "4000"), (:period, "0.001")]).texts(css("#positions button"))
    == ["Use a tick of 0.1 ms"]

  tab = open_tab("/")
  out_of_reach = css("[inert] button", text: "Download steps")
  tab.type("Moving mass", "")
  expect tab.count(out_of_reach) == 1
  tab.type("Moving mass", "9")
  expect tab.count(out_of_reach) == 0 and array_in(download_steps(tab)).size == 504
}

test "the three downloads fit inside their panel on a phone" {
  tab = open_belt([(:period, each("1", "0.005"))])
  for width in [320, 360, 390] {
    tab.resize(width, 800)
    panel = tab.bounding_box(css("#positions"))
    expect panel.x + panel.width <= F64(width)
    for label in ["Download CSV", "Download C header", "Download steps"] {
      button = tab.bounding_box(label)
      expect panel.x <= button.x and button.x + button.width <= panel.x + panel.width
    }
  }
}
