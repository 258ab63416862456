import random
import test_tabs { BrowserTab, css, open_blank_tab, open_tab, wait }
import ./helpers { number_in }

with test_tabs

test "a slider and its field follow each other" {
  tab = open_tab("/")
  tab.type("Distance slider", "40")
  expect tab.value("Distance") == "100" and tab.texts(css("#move-time .figure")) == ["256.16 ms"]
  tab.type("Distance", "1000")
  expect tab.value("Distance slider") == "60"
}

test "a number past the end of its slider is kept, and the knob sits at that end" {
  tab = open_tab("/")
  tab.type("Distance", "50000")
  expect tab.attribute("Distance slider", "max") == tab.value("Distance slider")
  expect tab.value("Distance") == "50000"
  expect tab.has_text(css("#positions"), "ends on exactly 5,000,000 counts, at tick 41,837,")
}

const sliders = [Field.distance, Field.speed, Field.acceleration, Field.jerk]

fn open_on_phone() -> BrowserTab {
  tab = open_blank_tab()
  tab.add_touch_screen()
  tab.resize(390, 800)
  tab.visit("/")
  tab
}

// This leaves all four sliders on the screen, with room to swipe either way.
fn scroll_to_form(tab: BrowserTab) {
  tab.scroll_by(css("legend", text: "Move"), 0.0, tab.bounding_box(css("form")).y - 280.0)
}

// One change to any field writes them all to the address, so only the sliders' are read too.
fn state_of(tab: BrowserTab) -> (List<Text>, Text) {
  (sliders.map(field => tab.value(field.label)), tab.address())
}

fn slider_of(field: Field) -> Text { "{field.label} slider" }

// How far along its slider a field's knob is, in pixels. The knob is 16 wide.
fn knob_of(tab: BrowserTab, field: Field) -> F64 {
  target = slider_of(field)
  (low, high) = (number_in(tab.attribute(target, "min")), number_in(tab.attribute(target, "max")))
  stop = number_in(tab.value(target))
  8.0 + (tab.bounding_box(target).width - 16.0) * (stop - low) / (high - low)
}

// Puts a finger on a point of the screen, and takes it through some that are measured from there.
// Says whether the page scrolled.
fn swipe(tab: BrowserTab, from: (F64, F64), path: [(F64, F64)]) -> Bool {
  page = css("html")
  top = tab.bounding_box(page).y
  tab.finger_down(page, from.0, from.1 - top)
  for (right, down) in path {
    tab.finger_move(page, from.0 + right, from.1 + down - tab.bounding_box(page).y)
  }

  tab.finger_up()
  wait(400ms)
  tab.bounding_box(page).y != top
}

fn swipe_up(tab: BrowserTab, field: Field, along: F64) -> Bool {
  box = tab.bounding_box(slider_of(field))
  swipe(tab, (box.x + along, box.y + box.height / 2.0), [(0.0, -300.0)])
}

test "a swipe up from a slider's middle, ends or knob scrolls the page, and changes nothing" {
  set_time_limit(120s)
  field = each(sliders)
  tab = open_on_phone()
  before = (state_of(tab), tab.value(slider_of(field)))
  width = tab.bounding_box(slider_of(field)).width
  for x in [width / 2.0, 4.0, width - 4.0, knob_of(tab, field)] {
    scroll_to_form(tab)
    expect swipe_up(tab, field, x)
    expect (state_of(tab), tab.value(slider_of(field))) == before
  }
}

test "a swipe up from a knob keeps a number that's between two of its stops" {
  tab = open_on_phone()
  tab.type("Distance", "123.456")
  address = tab.address()
  expect swipe_up(tab, :distance, knob_of(tab, :distance) + each(-6.0, 0.0, 6.0))
  expect tab.value("Distance") == "123.456" and tab.address() == address
}

test "a finger that drags a knob sideways sets its number, and the answers follow before it lifts" {
  tab = open_on_phone()
  knob = knob_of(tab, :distance)
  tab.finger_down("Distance slider", knob, 16.0)
  tab.finger_move("Distance slider", knob - 60.0, 16.0)
  expect tab.value("Distance") == "50" and tab.texts(css("#move-time .figure")) == ["200 ms"]
  tab.finger_up()
  wait(1s)
  expect tab.value("Distance") == "50" and tab.address().contains("distance=50&")
}

test "a tap or a click on a slider's track sets its number" {
  tab = open_on_phone()
  if each(false, true) { tab.tap("Distance slider") } else { tab.click("Distance slider") }
  expect tab.value("Distance") == "31.5"
}

// A thumb seldom goes straight, and can set off sideways before it turns up the page.
test "no swipe that scrolls the page changes a field or the address, wherever it begins" {
  set_time_limit(120s)
  var rng = random.new(each(0..4)), scrolls = 0
  tab = open_on_phone()
  tab.type("Moving mass", "30")
  wait(1s)
  for _ in 0..30 {
    scroll_to_form(tab)
    box = tab.bounding_box(slider_of(sliders[rng.below(sliders.size)]))

    // Most begin on a slider, and the rest on whatever else is on the screen.
    (top, height) = if rng.below(4) > 0 { (box.y, box.height) } else { (200.0, 400.0) }
    (x, y) = (box.x + box.width * rng.float(), top + height * rng.float())
    inward = if x < 195.0 { 1.0 } else { -1.0 }
    wobble = [(0.0, 0.0), (inward * F64(rng.below(21)), F64(rng.below(9) - 4))][rng.below(2)]
    across = inward * [0.0, 40.0, 90.0, 145.0, 150.0, 160.0][rng.below(6)]
    down = [150.0, -150.0][rng.below(2)]
    path = [wobble, (wobble.0 + across, wobble.1 + down)]

    before = state_of(tab)
    if swipe(tab, (x, y), path) {
      scrolls += 1
      expect state_of(tab) == before
    }
  }

  expect scrolls >= 10
}

test "after a swipe or a touch that's interrupted, the keys and the mouse move a slider at once" {
  tab = open_on_phone()
  if each(false, true) {
    expect swipe_up(tab, :distance, 100.0)
  } else {
    tab.finger_down("Distance slider", 100.0, 16.0)
    tab.cancel_touch()
  }

  tab.press_in("Distance slider", "right")
  expect tab.value("Distance") == "450"
  tab.hover("Distance slider")
  tab.pointer_down()
  expect tab.value("Distance") == "31.5"
}
