// Tells a finger that means to set a slider from one that's scrolling the page.
//
// The browser moves the knob as soon as a finger lands, even one that's about to scroll. So that
// stop is held back until the touch turns out to be a sideways drag or a tap. A finger that scrolls
// sends no more pointer events, and its stop is dropped when the touch ends.

// In pixels. Until a finger has gone this far, the browser may still take it for a scroll.
const least_drag = 16.0

pub data Pointer { id: Int = 0, x: F64 = 0.0, y: F64 = 0.0 }

// A slider is free if no finger is on it, or once one drags it. In the other two states the touch
// may still be a scroll.
type Touch = free | may_tap_or_drag(held: Int?) | may_only_drag(held: Int?)

// A method that returns a stop is letting it through, and the field should be set to it now.
pub type Gesture { landing: Pointer, touch: Touch }

pub fn Gesture.new() -> Gesture { Gesture { landing: Pointer {}, touch: :free } }

fn Gesture.held(self) -> Int? {
  match @touch {
    :free => none
    :may_tap_or_drag(held) | :may_only_drag(held) => held
  }
}

// This comes first, for a mouse as well as a finger.
pub fn Gesture.land(edit self, pointer: Pointer) { @landing = pointer }

// A touch that lands on a gliding page is only meant to stop it, so it's no tap.
pub fn Gesture.begin_touch(edit self, is_page_gliding: Bool) {
  @touch = if is_page_gliding { :may_only_drag(@held()) } else { :may_tap_or_drag(@held()) }
}

pub fn Gesture.move_knob(edit self, stop: Int) -> Int? {
  match @touch {
    :free => return stop
    :may_tap_or_drag(_) => @touch = :may_tap_or_drag(stop)
    :may_only_drag(_) => @touch = :may_only_drag(stop)
  }

  none
}

pub fn Gesture.follow(edit self, pointer: Pointer) -> Int? {
  if @touch == :free or pointer.id != @landing.id { return none }
  (across, down) = ((pointer.x - @landing.x).abs(), (pointer.y - @landing.y).abs())
  if across > max(least_drag, down) { return @release() }
  if down > least_drag { @touch = :may_only_drag(@held()) }
  none
}

pub fn Gesture.lift(edit self) -> Int? {
  if @touch is :may_tap_or_drag(_) { @release() } else { none }
}

pub fn Gesture.end_touch(edit self) { @touch = :free }

fn Gesture.release(edit self) -> Int? {
  held = @held()
  @touch = :free
  held
}
