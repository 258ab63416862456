import test_tabs { BrowserTab, css, open_blank_tab, open_tab, role, wait }

with test_tabs

test "tabbing to a field shows its hint" {
  tab = open_tab("/")
  tab.press_in("Thermal time constant", "tab")
  wait(1s)
  expect tab.texts(role(:tooltip))
    == ["All that turns, as the motor feels it: rotor, coupling, screw or pulleys."]
}

const sliders = [Field.distance, Field.speed, Field.acceleration, Field.jerk]

fn open_on_phone() -> BrowserTab {
  tab = open_blank_tab()
  tab.add_touch_screen()
  tab.resize(390, 800)
  tab.visit("/")
  tab
}

fn texts_in(tab: BrowserTab) -> List<Text> { Field.all.map(field => tab.value(field.label)) }

fn slider_of(field: Field) -> Text { "{field.label} slider" }

fn number_in(text: Text?) -> F64 { text?.to_float() else panic("that isn't a number") }

// How far along its slider a field's knob is, in pixels. The knob is 16 wide.
fn knob_of(tab: BrowserTab, field: Field) -> F64 {
  target = slider_of(field)
  (low, high) = (number_in(tab.attribute(target, "min")), number_in(tab.attribute(target, "max")))
  stop = number_in(tab.value(target))
  8.0 + (tab.bounding_box(target).width - 16.0) * (stop - low) / (high - low)
}

// Puts a finger on a slider, and takes it through some points that are measured from there. Gives
// how far the page scrolled.
fn swipe(tab: BrowserTab, field: Field, x: F64, path: [(F64, F64)]) -> F64 {
  target = slider_of(field)
  tab.finger_down(target, x, 16.0)
  top = tab.bounding_box(target).y
  for (right, down) in path {
    scrolled = top - tab.bounding_box(target).y
    tab.finger_move(target, x + right, 16.0 + down + scrolled)
  }

  tab.finger_up()
  wait(1s)
  top - tab.bounding_box(target).y
}

test "a swipe up from a slider's middle, ends or knob scrolls the page, and changes nothing" {
  set_time_limit(120s)
  field = each(sliders)
  tab = open_on_phone()
  before = (texts_in(tab), tab.address(), tab.value(slider_of(field)))
  width = tab.bounding_box(slider_of(field)).width
  for x in [width / 2.0, 4.0, width - 4.0, knob_of(tab, field)] {
    expect swipe(tab, field, x, [(0.0, -300.0)]) > 200.0
    expect (texts_in(tab), tab.address(), tab.value(slider_of(field))) == before
    tab.scroll_by(css("form"), 0.0, -2000.0)
  }
}

test "a swipe up from a knob keeps a number that's between two of its stops" {
  tab = open_on_phone()
  tab.type("Distance", "123.456")
  address = tab.address()
  expect swipe(tab, :distance, knob_of(tab, :distance) + each(-6.0, 0.0, 6.0), [(0.0, -300.0)])
    > 200.0
  expect tab.value("Distance") == "123.456" and tab.address() == address
}

test "a finger that drags a knob sideways sets its number, and the answers follow before it lifts" {
  tab = open_on_phone()
  knob = knob_of(tab, :distance)
  tab.finger_down("Distance slider", knob, 16.0)
  tab.finger_move("Distance slider", knob - 60.0, 16.0)
  expect tab.value("Distance") == "50" and tab.texts(css("#move-time .figure")) == ["200 ms"]
  tab.finger_up()
  wait(1s)
  expect tab.value("Distance") == "50" and tab.address().contains("distance=50&")
}

test "a tap or a click on a slider's track sets its number" {
  tab = open_on_phone()
  if each(false, true) { tab.tap("Distance slider") } else { tab.click("Distance slider") }
  expect tab.value("Distance") == "31.5"
}
