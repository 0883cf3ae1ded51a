// The part of the map that takes the pointer and the keys.
import browser
import page
import extra/gestures
import extra/zoomable { Zoom }
import extra/zoomable/zoom { Extent }
import ../double_clicks
import ../model/grid { Cell, cell_at, columns, rows, shifted }
import ../state/editing
import ../state/viewing
import ./framing { showing }
import ./paths

pub const closest_zoom = 4.0

// `x` and `y` go from 0 to 1 across the map.
fn cell_near(x: F64, y: F64) -> Cell {
  column = (x * columns).floor().to_int_clamped(0, columns - 1)
  row = (y * rows).floor().to_int_clamped(0, rows - 1)
  cell_at(column, row)
}

// A drag that strays off the map carries on along its edge.
fn cell_under(event: PointerEvent) -> Cell {
  cell_near(event.x / event.width, event.y / event.height)
}

table arrow(key: Str) -> (Int, Int)? {
  "ArrowUp"    => (0, -1)
  "ArrowRight" => (1, 0)
  "ArrowDown"  => (0, 1)
  "ArrowLeft"  => (-1, 0)
  else         => none
}

// A gesture is measured in the frame, since the map itself moves under the fingers.
fn measured_in(frame: page.Rect, event: PointerEvent) -> PointerEvent {
  PointerEvent { ..event, x: event.client_x - frame.x, y: event.client_y - frame.y }
}

fn frame_box() -> page.Rect {
  page.rect(".zoomable-frame") else panic("the map is in a frame")
}

pub view Surface(edit zoom: Zoom, children: view()) {
  // The pointer that's painting. No other steers its stroke.
  var painter: Int? = none

  // With a brush in hand the frame hears no presses, so the surface follows a pinch itself.
  var fingers = gestures.Pointers.new()
  var has_had_second_finger = false
  live is_pinching = @has_had_second_finger and @fingers.count() > 0

  // One of a pinch's fingers may miss the map, so this listens at the window. A finger is primary
  // if it lands while no other is down.
  task watch_for_second_finger {
    window.on_pointerdown(
      event => if event.pointer_type == "touch" {
        @has_had_second_finger = not event.is_primary
        if @is_pinching and @painter.take() is not none { editing.abandon_stroke() }
      },
      capture: true,
    )
  }

  fn press(event: PointerEvent) {
    if editing.tool == :look {
      editing.move_cursor(cell_under(event))
      return
    }

    // Otherwise the frame around the map would take the drag, and pan.
    event.stop_propagation()
    if event.button != 0 or @painter is not none and editing.stroke is not none { return }
    if event.touch { @fingers.press(measured_in(frame_box(), event)) }
    if @is_pinching or not double_clicks.is_meant_for_map { return }
    @painter = event.id
    editing.begin_stroke(cell_under(event))
  }

  fn follow(event: PointerEvent) {
    if editing.stroke is none or @painter == event.id { editing.move_cursor(cell_under(event)) }
    if event.touch { follow_finger(event) }
  }

  fn follow_finger(event: PointerEvent) {
    frame = frame_box()
    motion = @fingers.move(measured_in(frame, event)) else return
    (across, down) = (Extent.new(frame.width, frame.width), Extent.new(frame.height, frame.height))
    if @is_pinching { @zoom.follow(motion, across, down, closest_zoom) }
  }

  fn release(event: PointerEvent, is_finished: Bool) {
    @fingers.cancel(event)
    if @painter != event.id { return }
    @painter = none
    if is_finished { editing.finish_stroke() } else { editing.abandon_stroke() }
  }

  fn take_key(event: KeyEvent) {
    if event.ctrl or event.meta or event.alt { return }
    cell = editing.cursor else cell_near(@zoom.x, @zoom.y)
    if arrow(event.key) is some((across, down)) {
      stride = if event.shift { 5 } else { 1 }
      editing.move_cursor(shifted(cell, across * stride, down * stride) else cell)
    } else if event.key is " " | "Enter" {
      if event.repeat {
        event.prevent_default()
        return
      }

      if editing.stroke is none { editing.begin_stroke(cell) } else { editing.finish_stroke() }
    } else if event.key == "Escape" {
      editing.abandon_stroke()
    } else {
      return
    }

    if editing.cursor is some(cursor) { @zoom = showing(@zoom, cursor) }
    event.prevent_default()
    event.stop_propagation()
  }

  <svg
    id={viewing.map_id}
    class="surface"
    class.painting={editing.tool != :look}
    class.pinching={@is_pinching}
    viewBox="0 0 {paths.width} {paths.height}"
    role="application"
    aria-label="Map of the valley"
    aria-description="The arrow keys move the brush. Space starts a stroke and finishes it."
    tabindex="0"
    on.mousedown={if not double_clicks.is_meant_for_map { event.prevent_default() }}
    on.pointerdown={press(event)}
    on.pointermove={follow(event)}
    on.pointerup={release(event, true)}
    on.pointercancel={release(event, false)}
    on.pointerleave={if editing.stroke is none { editing.move_cursor(none) }}
    on.dblclick={
      if editing.tool != :look or not double_clicks.is_meant_for_map { event.stop_propagation() }
    }
    on.keydown={take_key(event)}
    on.blur={
      editing.finish_stroke()
      editing.move_cursor(none)
    }
  >
    children()
  </svg>
}
