import test_tabs { BrowserTab, css, open_tab }
import ./helpers { curve_of }
import ./page_helpers { open_belt, points_of, style_of }

with test_tabs

// Reads a shape back as rpm and N·m, given where the plot's axes end.
fn shape_in(tab: BrowserTab, tag: Str, end_rpm: F64, top: F64) -> List<(F64, F64)> {
  points_of(tab, "#torque-speed {tag}")
    .map(point => (point.x / 100.0 * end_rpm, (50.0 - point.y) / 50.0 * top))
}

fn has_point(shape: [(F64, F64)], rpm: F64, torque: F64) -> Bool {
  shape.any(point => point.0.is_near(rpm, 0.1) and point.1.is_near(torque, 0.0005))
}

test "the plot has the motor's curve, the move and its tightest moment" {
  expect open_tab("/").count(css("#torque-speed")) == 0
  tab = open_belt(curve_of("1000", "1900", "0.1"))

  // The axes end at 1995 rpm and 1.045 N·m.
  outline = shape_in(tab, "polygon", 1995.0, 1.045)
  for (rpm, torque) in [(0.0, 0.95), (1000.0, 0.95), (1900.0, 0.1)] {
    expect has_point(outline, rpm, torque) and has_point(outline, rpm, -torque)
  }

  // These are the two ends of the hold, the cruise, and the hardest braking.
  path = shape_in(tab, "polyline", 1995.0, 1.045)
  for (rpm, torque) in [(375.0, 0.7044), (1425.0, 0.7267), (1800.0, 0.1146), (375.0, -0.5357)] {
    expect has_point(path, rpm, torque)
  }

  mark = style_of(tab, "#torque-speed .fails .marker")
  expect mark.contains("left: 84.04") and mark.contains("top: 27.62")
  expect tab.is_visible("Tightest moment: 0.4676 N·m at 1677 rpm")
  expect tab.texts(css("#torque-speed .tick")) == ["0", "500", "1000", "1500"]
  expect tab.texts(css("#torque-speed .level")) == ["0", "0.95", "−0.95", "0.7267"]
  expect style_of(tab, "#torque-speed .tick", text: "1500").contains("left: 75.18")
  expect style_of(tab, "#torque-speed .level", text: "0.7267").contains("top: 15.22")
}

test "a move that's too fast is drawn whole, and marked at its top speed" {
  tab = open_belt(curve_of("500", "900", "0.1"))
  expect has_point(shape_in(tab, "polyline", 1890.0, 1.045), 1800.0, 0.1146)
  expect has_point(shape_in(tab, "polygon", 1890.0, 1.045), 900.0, 0.1)
  mark = style_of(tab, "#torque-speed .fails .marker")
  expect mark.contains("left: 95.23") and mark.contains("top: 44.51")
  expect tab.is_visible("Top speed: 1800 rpm")
}
