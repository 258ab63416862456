// The slider under each of the move's four fields.
import browser
import ./calculator
import ./field { Field }
import ./figures
import ./gesture { Gesture, Pointer }
import ./slider

pub view Slider(field: Field, low: F64, high: F64) {
  var gesture = Gesture()
  live number = calculator.typed.number(field) else low

  fn set_to(stop: Int?) {
    if stop is some(chosen) {
      calculator.change_one_field(field, figures.plain(slider.value_at(chosen)))
    }
  }

  <input
    type="range"
    aria-label="{field.label} slider"
    aria-valuetext="{figures.plain(@number)} {field.unit}"
    min={slider.stop_near(low)}
    max={slider.stop_near(high)}
    value={slider.stop_near(@number.clamp(low, high))}
    on.input={set_to(@gesture.move_knob(value))}
    on.pointerdown={@gesture.land(pointer_of(event))}
    on.touchstart={@gesture.begin_touch(is_page_gliding(event.handle))}
    on.pointermove={set_to(@gesture.follow(pointer_of(event)))}
    on.pointerup={set_to(@gesture.lift())}
    on.touchend={@gesture.end_touch()}
    on.touchcancel={@gesture.end_touch()}
  />
}

fn pointer_of(event: PointerEvent) -> Pointer {
  Pointer { id: event.id, x: event.client_x, y: event.client_y }
}

// A touch can't be canceled while the page is still gliding.
fn is_page_gliding(touch: EventHandle) -> Bool { browser.event_of(touch)?.cancelable != true }
