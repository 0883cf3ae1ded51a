// Moves the brush, and paints, from the keyboard.
import ../model/grid { shifted }
import ../state/editing
import ./frame

table arrow(key: Str) -> (Int, Int)? {
  "ArrowUp"    => (0, -1)
  "ArrowRight" => (1, 0)
  "ArrowDown"  => (0, 1)
  "ArrowLeft"  => (-1, 0)
  else         => none
}

// The brush starts in the middle of what's in view, and the map pans to keep it in sight.
pub fn take_key(event: KeyEvent) {
  if event.ctrl or event.meta or event.alt { return }
  cell = editing.cursor else frame.middle
  if arrow(event.key) is some((across, down)) {
    stride = if event.shift { 5 } else { 1 }
    editing.move_cursor(shifted(cell, across * stride, down * stride) else cell)
  } else if event.key is " " | "Enter" {
    if event.repeat {
      event.prevent_default()
      return
    }

    if editing.stroke is none { editing.begin_stroke(cell) } else { editing.finish_stroke() }
  } else if event.key == "Escape" {
    editing.abandon_stroke()
  } else {
    return
  }

  if editing.cursor is some(cursor) { frame.keep_in_sight(cursor) }
  event.prevent_default()
  event.stop_propagation()
}
