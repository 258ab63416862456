// These are about the page as a whole. Each other rule is tested beside the file that keeps it.
import test_tabs { css, open_tab }
import ./field { Field }
import ./figures
import ./helpers { any_form, curve_of }
import ./page_helpers { offer_in, open_belt, open_form }

with test_tabs

test "the example in README.md runs as it's shown" {
  tab = open_tab("/")
  tab.type("Distance", "300")
  tab.type("Moving mass", "12")
  expect tab.texts(css(".summary p")) == [
    "420 ms",
    "Top speed 1200 mm/s, with the motor at 1800 rpm.",
    "960 ms",
    "Between repeats, for about 43.5 moves a minute.",
    "Within rating",
    "0.9177 N·m is 97% of the 0.95 N·m peak rating.",
    "Overheats",
    "With 400 ms of rest, it heads for 168% of its rated heat.",
  ]
  expect tab.is_visible("Use the rest needed")
  expect offer_in(tab) == ["1030 mm/s", "6780 mm/s²", "400 ms", "477.08 ms", "877.08 ms", "68.4"]

  tab.click("Use these settings")
  expect tab.texts(css("#move-time .figure, .verdict"))
    == ["477.08 ms", "Within rating", "Within rating"]
  expect tab.has_text(css("#positions"), "ends on exactly 30,000 counts, at tick 478,")

  tab.click("Download CSV")
  file = tab.downloads()[0]
  lines = file.text().lines().map(line => "{line}")
  expect file.name == "move.csv" and lines.size == 480
  expect [0, 1, 101, 479].map(index => lines[index]) == [
    "tick,time_ms,position_counts,step_counts,speed_mm_s,acceleration_mm_s2",
    "0,0,0,0,0,0",
    "100,100,2371,56,563.079,6780",
    "478,478,30000,0,0,0",
  ]
}

test "the page draws every field at each end of its range" {
  set_time_limit(120s)
  field = each(Field.all)
  tab = open_belt([(field, each(field.low, field.high).without_exponent())])
  expect tab.count(css(".panel")) == 4
    and tab.count(css("polyline")) == 6
    and tab.count(css(".summary article")) == 4
  expect not tab.screen().contains("NaN") and not tab.screen().contains("inf")
}

test "the page draws a curve with its fields at each end of their ranges" {
  set_time_limit(120s)
  (full, highest) =
    each(("0", "1"), ("0.9999999999999999", "1"), ("0", "1e6"), ("999999.9999999999", "1e6"))
  tab = open_belt(curve_of(full, highest, each("0.0001", "1e5")) + [(:peak_torque, "1e5")])
  expect tab.count(css(".panel")) == 5
    and tab.count(css("polyline")) == 9
    and tab.count(css(".stale")) == 0
  expect ["NaN", "inf", "Inf", "e+"].all(word => not tab.screen().contains(word))
}

// These run the page's own JavaScript, whose `cbrt` and `log` have to pass the same checks.
test "the page gives a report's answers for forms from anywhere in the fields' ranges" {
  set_time_limit(120s)
  typed = any_form(u32(each(0..24)))
  answers = report.Report(try typed.setup())
  tab = open_form(typed)
  expect (tab.count(css(".panel")), tab.count(css("polyline")))
    == if typed.has_curve() { (5, 9) } else { (4, 6) }
  expect tab.texts(css("#move-time .figure")) == [figures.time(answers.motion.duration)]
  expect tab.count(css("#peak-verdict.fails")) == Int(not answers.is_peak_within_rating())
  expect tab.count(css("#heat-verdict.fails")) == Int(answers.heat_verdict() != :stays_cool)
  expect ["NaN", "inf", "Inf", "e+"].all(word => not tab.screen().contains(word))
}

test "the page fits a phone, a tablet and a laptop" {
  tab = open_belt(
    [(:distance, "100"), (:jerk, "123456789"), (:rest, "10"), (:peak_torque, "0.5")]
      + each(curve_of("", "", ""), curve_of("1000", "1900", "0.1"))
  )
  for width in [360, 768, 1024, 1440] {
    tab.resize(width, 800)
    expect not tab.overflows_horizontally(css("html"))
  }
}

test "a notice that names fourteen fields stays in view, and clear of the form beside it" {
  tab = open_tab("/?speed=5")
  for width in [1024, 1280, 1920] {
    tab.resize(width, 700)
    (notice, inputs) = (tab.bounding_box(css(".stale")), tab.bounding_box(css(".inputs")))
    expect notice.x >= inputs.x + inputs.width and notice.y + notice.height <= 700.0
  }

  tab.resize(360, 700)
  on_phone = tab.bounding_box(css(".stale"))
  expect on_phone.x + on_phone.width <= 360.0 and on_phone.y + on_phone.height <= 700.0
}

test "whatever the pointer can find out by hovering, the keyboard can reach" {
  tab = open_belt(
    each(
      [],
      [(:speed, "2"), (:friction, "60"), (:peak_torque, "0.1")],
      [(:distance, "1"), (:peak_torque, "9")],
    )
  )
  reachable = "input, button, select, a[href], [tabindex='0']"
  expect tab.count(css("[data-tip]")) >= Field.all.size
  expect tab.count(css("[data-tip]:not({reachable}, label:has(+ * input[data-tip]))")) == 0

  // A browser only shows a title to the pointer.
  expect tab.count(css("[title]")) == 0
}

test "random use breaks nothing" {
  set_time_limit(120s)
  open_tab("/").run_random_steps(150)
}
