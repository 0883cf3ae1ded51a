// Zooms on a pinch while a brush is in hand. The frame hears no presses then, so it can't.
import browser
import page
import extra/gestures
import ./frame

// A gesture is measured in the frame, since the map itself moves under the fingers.
fn measured_in(box: page.Rect, event: PointerEvent) -> PointerEvent {
  PointerEvent { ..event, x: event.client_x - box.x, y: event.client_y - box.y }
}

// `on.another_finger` tells of a finger that lands, anywhere on the page, while one is on the map.
pub helper pinch_to_zoom(on.another_finger) {
  var fingers = gestures.Pointers.new()
  var has_had_second_finger = false

  // A pinch lasts until its last finger has lifted from the map.
  pub live is_pinching = @has_had_second_finger and @fingers.count() > 0

  // One of a pinch's fingers may miss the map, so this listens at the window. A finger is primary
  // if it lands while no other is down.
  task watch_for_second_finger {
    window.on_pointerdown(
      event => if event.pointer_type == "touch" {
        @has_had_second_finger = not event.is_primary
        if @is_pinching { on.another_finger() }
      },
      capture: true,
    )
  }

  pub fn press(event: PointerEvent) {
    if event.touch { @fingers.press(measured_in(frame.box(), event)) }
  }

  pub fn move(event: PointerEvent) {
    if not event.touch { return }
    box = frame.box()
    motion = @fingers.move(measured_in(box, event)) else return
    if @is_pinching { frame.follow(motion, box) }
  }

  pub fn release(event: PointerEvent) { @fingers.cancel(event) }
}
