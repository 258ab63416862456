// The slider under each of the move's four fields.
import browser
import ./calculator
import ./field { Field }
import ./figures
import ./slider

// In pixels. Until a finger has gone this far, the browser may still take it for a scroll.
const least_drag = 16.0

// The browser moves the knob as soon as a finger lands, even one that's about to scroll the page.
// So that stop is held back until the touch turns out to be a sideways drag or a tap. A finger that
// scrolls sends no more pointer events, and its stop is dropped.
pub view Slider(field: Field, low: F64, high: F64) {
  var may_scroll = false
  var may_tap = false
  var held_stop: Int? = none
  var landing = PointerEvent {}
  live number = calculator.typed.number(field) else low

  fn move_to(stop: Int) {
    if @may_scroll {
      @held_stop = stop
    } else {
      calculator.change_one_field(field, figures.plain(slider.value_at(stop)))
    }
  }

  // A touch can't be canceled if the page is still gliding, and then it's only meant to stop that.
  fn begin_touch(touch: EventHandle) {
    @may_scroll = true
    @may_tap = browser.event_of(touch)?.cancelable == true
  }

  fn follow(pointer: PointerEvent) {
    if pointer.id != @landing.id { return }
    across = (pointer.client_x - @landing.client_x).abs()
    down = (pointer.client_y - @landing.client_y).abs()
    if down > least_drag { @may_tap = false }
    if across > max(least_drag, down) { accept_touch() }
  }

  fn accept_touch() {
    @may_scroll = false
    if @held_stop.take() is some(stop) { move_to(stop) }
  }

  fn end_touch() { (@may_scroll, @held_stop) = (false, none) }

  <input
    type="range"
    aria-label="{field.label} slider"
    aria-valuetext="{figures.plain(@number)} {field.unit}"
    min={slider.stop_near(low)}
    max={slider.stop_near(high)}
    value={slider.stop_near(@number.clamp(low, high))}
    on.input={move_to(value)}
    on.touchstart={begin_touch(event.handle)}
    on.pointerdown={@landing = event}
    on.pointermove={follow(event)}
    on.pointerup={if @may_tap { accept_touch() }}
    on.touchend={end_touch()}
    on.touchcancel={end_touch()}
  />
}
