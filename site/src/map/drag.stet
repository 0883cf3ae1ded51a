// Turns a drag of the mouse, a pen or a finger into a stroke.
import ../model/grid { Cell }
import ../state/editing
import ./framing { cell_near }

// A drag that strays off the map carries on along its edge.
pub fn cell_under(event: PointerEvent) -> Cell {
  cell_near(event.x / event.width, event.y / event.height)
}

pub helper drag_to_paint() {
  // The pointer that's painting. No other steers its stroke.
  var painter: Int? = none

  // A key can end the stroke while the pointer is still down.
  pub live is_painting = @painter is not none and editing.stroke is not none

  pub fn press(event: PointerEvent) {
    @painter = event.id
    editing.begin_stroke(cell_under(event))
  }

  pub fn move(event: PointerEvent) {
    if editing.stroke is none or @painter == event.id { editing.move_cursor(cell_under(event)) }
  }

  pub fn release(event: PointerEvent, is_finished: Bool) {
    if @painter != event.id { return }
    @painter = none
    if is_finished { editing.finish_stroke() } else { editing.abandon_stroke() }
  }

  pub fn abandon() {
    if @painter.take() is not none { editing.abandon_stroke() }
  }
}
