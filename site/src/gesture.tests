// A finger has landed at the origin, and the browser has moved the knob to stop 7.
fn touched(is_page_gliding: Bool = false) -> Gesture {
  var gesture = Gesture()
  gesture.land(Pointer { id: 2 })
  gesture.begin_touch(is_page_gliding)
  expect gesture.move_knob(7) is none
  gesture
}

test "a tap sets its stop as it lifts, unless it only stopped the page gliding" {
  is_page_gliding = each(false, true)
  var gesture = touched(is_page_gliding)
  expect gesture.follow(Pointer { id: 2, x: 16.0, y: -16.0 }) is none
  expect gesture.lift() == if is_page_gliding { none } else { some(7) }
}

test "a sideways drag sets its stop at once, and each one after it" {
  var gesture = touched(is_page_gliding: each(false, true))
  expect gesture.follow(Pointer { id: 2, x: each(-17.0, 17.0), y: 5.0 }) == 7
  expect gesture.move_knob(8) == 8
  expect gesture.lift() is none
}

test "a finger that has gone up or down sets nothing, even if it comes back" {
  var gesture = touched()
  expect gesture.follow(Pointer { id: 2, x: 30.0, y: each(-30.0, 30.0) }) is none
  expect gesture.follow(Pointer { id: 2 }) is none
  expect gesture.lift() is none
  gesture.end_touch()
  expect gesture.move_knob(9) == 9
}

test "another pointer can't turn a touch into a drag" {
  var gesture = touched()
  expect gesture.follow(Pointer { id: 3, x: 100.0 }) is none
}
