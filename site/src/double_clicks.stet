// The first half of a double click may close a dialog or scroll the page, and so leave something
// else under the second. This keeps that half from doing anything there.
import browser
import ./state/viewing

const longest_gap = 500ms
const furthest_slip_pixels = 50.0

// Where in the window the latest press was, unless it was meant for the map.
var stray: (F64, F64)? = none

// The map ignores a press that wasn't meant for it.
pub live is_meant_for_map = @stray is none

// It listens at the window, and ahead of every handler, so that no control has to tell it anything.
task watch_presses {
  window.on_pointerdown(event => note_press(event), capture: true)
  window.on_pointerup(_ => expect_second_half(), capture: true)
}

action expect_second_half() {
  restart if running

  await sleep(longest_gap)
}

fn note_press(event: browser.PointerEvent) {
  (x, y) = (event.client_x, event.client_y)
  is_second_half = expect_second_half.running
    and @stray is some(first)
    and (x - first.0).hypot(y - first.1) <= furthest_slip_pixels
  is_off_map = event.target_element?.id != viewing.map_id
  @stray = if is_second_half or is_off_map { (x, y) } else { none }
}

var shielded: (F64, F64)? = none

// For a click that sends the focus somewhere. Off the map, the second half would take it away
// again, so this covers the spot for as long as that may come.
pub action shield(x: F64, y: F64) {
  restart if running

  @shielded = (x, y)
  await sleep(longest_gap)
  @shielded = none
}

// The page draws this, since the control that was clicked has gone by the second half.
pub view Shield() {
  if @shielded is some((x, y)) {
    <div
      class="shield"
      style.left="{x}px"
      style.top="{y}px"
      on.mousedown={event.prevent_default()}
    ></div>
  }
}
