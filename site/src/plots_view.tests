import test_tabs { BrowserTab, css, open_tab }
import ./helpers { curve_of, number_in }
import ./page_helpers { open_belt, points_of, style_of }

with test_tabs

// The height of a drawn curve, from 0 at the bottom to 100 at the top, at some time in the first
// move.
fn height_at(tab: BrowserTab, name: Str, time: F64, line: Str = "polyline") -> F64? {
  x = time / 0.503333 * 100.0
  points = points_of(tab, "#plot-{name} {line}")
  next = try points.find_where(point => point.x > x)
  (before, after) = (points[next - 1], points[next])
  100.0 - (before.y + (after.y - before.y) * (x - before.x) / (after.x - before.x))
}

test "each curve is drawn at its true height in the ramp, the cruise and the braking" {
  tab = open_tab("/")
  for (name, heights) in [
    ("position", [0.13, 49.5, 95.24]),
    ("speed", [5.21, 100.0, 50.0]),
    ("acceleration", [75.0, 50.0, 0.0]),
    ("jerk", [100.0, 50.0, 50.0]),
    ("torque", [70.44, 56.03, 22.39]),
  ] {
    for i, time in [0.025, 0.25, 0.418333] {
      expect (try height_at(tab, name, time)).is_near(heights[i], 0.05)
    }
  }
}

test "the plots name their limits, their extremes and their times" {
  tab = open_tab("/")
  expect tab.texts(css(".legend"))
    == ["target 400", "limit 1200", "limit 10000", "limit 200000", "peak 0.95", "continuous 0.32"]
  expect tab.texts(css("#plot-torque .level")) == ["0.7267", "−0.5357", "0"]
  expect tab.texts(css(".times span")) == ["0 ms", "100 ms", "200 ms", "300 ms", "400 ms", "500 ms"]
  expect tab.texts(css(".numbers span")) == ["1", "2", "3", "4", "5", "6", "7"]
}

test "a long move's time axis is in seconds" {
  tab = open_belt([(:speed, "5")])
  expect tab.texts(css(".times span")) == ["0 s", "20 s", "40 s", "60 s", "80 s"]
}

test "a limit that isn't reached is drawn above the curve, unless it's far above" {
  tab = open_tab("/")
  tab.type("Distance", "100")
  expect tab.texts(css("#plot-speed .level")) == ["780.8", "0"]
  expect tab.attribute(css("#plot-speed .guide"), "y1") == "0"
  tab.type("Distance", "20")
  expect tab.count(css("#plot-speed .guide")) == 0
  expect tab.texts(css("#plot-speed .legend")) == ["limit 1200 ↑"]
}

test "pointing at one plot reads all five at that moment" {
  tab = open_tab("/")
  plot = css("#plot-jerk .drawing")
  box = tab.bounding_box(plot)
  tab.point_at(plot, box.width / 2.0, 10.0)
  readings = tab.texts(css(".reading"))
  expect readings[1..] == ["1200 mm/s", "0 mm/s²", "0 mm/s³", "0.1146 N·m"]
  expect number_in(readings[0].cut(' ').0).is_near(200.0, 1.0)
}

test "the cruise's band and the playhead's dot are where they belong" {
  tab = open_tab("/")
  expect number_in(tab.attribute(css("#plot-speed rect.phase-4"), "x")).is_near(33.77, 0.01)
  expect number_in(tab.attribute(css("#plot-speed rect.phase-4"), "width")).is_near(32.45, 0.01)

  // A quarter of the way through, the speed is 1005 mm/s, which is 16% below the plot's top.
  expect style_of(tab, "#plot-speed .playhead").contains("left: 25%")
  expect style_of(tab, "#plot-speed .marker").contains("top: 16.2")
}

test "each label is beside what it names, and a limit is marked in both directions" {
  tab = open_tab("/")
  expect style_of(tab, ".times span", text: "400 ms").contains("left: 79.47")
  expect style_of(tab, ".numbers span", text: "4").contains("width: 32.45")

  // The torque's plot runs from 0.95 down to −0.95.
  expect style_of(tab, "#plot-torque .level", text: "0.7267").contains("top: 11.75")
  expect style_of(tab, "#plot-torque .level", text: "−0.5357").contains("top: 78.19")
  expect tab.count(css("#plot-torque .guide")) == 4
  expect tab.count(css(`#plot-acceleration .guide[y1="0"]`)) == 1
  expect tab.count(css(`#plot-acceleration .guide[y1="100"]`)) == 1
}

// The torque that a peak line shows, on a plot that runs from 0.95 down to −0.95.
fn peak_line_at(tab: BrowserTab, side: Str, time: F64) -> F64? {
  ((try height_at(tab, "torque", time, line: ".guide.{side}")) - 50.0) / 50.0 * 0.95
}

test "with a curve, the peak lines follow what the motor has at each moment" {
  tab = open_belt(curve_of("1000", "1900", "0.1"))
  expect tab.texts(css("#plot-torque .legend")) == ["peak 0.95 to 0.194", "continuous 0.32"]
  expect tab.count(css("#plot-torque .guide")) == 4

  // The motor is at 94, 1000, 1425 and 1800 rpm, and then at 1425 and 900 as it brakes.
  for (time, torque) in [
    (0.025, 0.95), (0.0916667, 0.95), (0.12, 0.5486), (0.25, 0.1944), (0.383333, 0.5486),
    (0.418333, 0.95),
  ] {
    expect (try peak_line_at(tab, "pushing", time)).is_near(torque, 0.0005)
    expect (try peak_line_at(tab, "braking", time)).is_near(-torque, 0.0005)
  }
}

test "the legend gives the least torque that the motor has in the move, and not on its curve" {
  tab = open_belt(curve_of("0", "3600", "0.5"))
  expect tab.texts(css("#plot-torque .legend"))[0] == "peak 0.95 to 0.725"
}

test "the peak lines drop to nothing past the highest speed, and not at it" {
  // It passes 1200 rpm at 105 ms, and again at 398.33 ms.
  tab = open_belt(curve_of("1000", "1200", "0.95"))
  for (time, torque) in [(0.1049, 0.95), (0.1051, 0.0), (0.3982, 0.0), (0.3984, 0.95)] {
    expect (try peak_line_at(tab, "pushing", time)).is_near(torque, 0.0005)
  }

  tab.type("Highest speed", "1800")
  expect (try peak_line_at(tab, "pushing", 0.25)).is_near(0.95, 0.0005)
  expect tab.texts(css("#plot-torque .legend"))[0] == "peak 0.95"
}

test "peak lines that start far above the move only stretch the plot to their lowest" {
  tab = open_belt(curve_of("500", "1800", "0.95") + [(:peak_torque, "9")])
  expect tab.texts(css("#plot-torque .legend"))[0] == "peak 9 to 0.95 ↑"
  expect (try peak_line_at(tab, "pushing", 0.25)).is_near(0.95, 0.0005)
  expect style_of(tab, "#plot-torque .level", text: "0.7267").contains("top: 11.75")
}
