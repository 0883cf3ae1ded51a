// The first half of a double click may close a dialog or scroll the page, and so leave the map
// under the second. This tells that half from a press that's meant for the map.
import browser

const longest_gap = 500ms
const furthest_slip_pixels = 50.0

// Where in the window the latest press was, unless it was meant for the map.
var stray: (F64, F64)? = none

pub live is_meant_for_map = @stray is none

// It listens at the window, and ahead of every handler, so that no control has to tell it anything.
task watch_presses {
  window.on_pointerdown(event => note_press(event), capture: true)
  window.on_pointerup(_ => expect_second_half(), capture: true)
}

action expect_second_half() {
  restart if running

  await sleep(longest_gap)
}

fn note_press(event: browser.PointerEvent) {
  (x, y) = (event.client_x, event.client_y)
  is_second_half = expect_second_half.running
    and @stray is some(first)
    and (x - first.0).hypot(y - first.1) <= furthest_slip_pixels
  @stray = if is_second_half or event.target_element?.id != "valley-map" { (x, y) } else { none }
}
