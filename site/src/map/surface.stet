// The part of the map that takes the pointer and the keys. It passes each event on to the drag, the
// pinch, the keys or the frame around it.
import ../double_clicks
import ../state/editing
import ../state/viewing
import ./drag { cell_under, drag_to_paint }
import ./keys
import ./paths
import ./pinch { pinch_to_zoom }

pub view Surface(children: view()) {
  live drag = drag_to_paint()
  live pinch = pinch_to_zoom(on.another_finger: @drag.abandon())
  live has_brush = editing.tool != :look
  live can_paint = double_clicks.is_meant_for_map and not @pinch.is_pinching

  fn press_with_brush(event: PointerEvent) {
    // Otherwise the frame would take the drag, and pan.
    event.stop_propagation()
    if event.button != 0 or @drag.is_painting { return }
    @pinch.press(event)
    if @can_paint { @drag.press(event) }
  }

  fn release(event: PointerEvent, is_finished: Bool) {
    @pinch.release(event)
    @drag.release(event, is_finished)
  }

  // A press that wasn't meant for the map mustn't give it the focus either.
  fn refuse_stray_focus(event: PointerEvent) {
    if not double_clicks.is_meant_for_map { event.prevent_default() }
  }

  // The frame zooms in on any double click that reaches it. That's only wanted with Look in hand,
  // and when both halves were on the map.
  fn refuse_stray_zoom(event: PointerEvent) {
    if @has_brush or not double_clicks.is_meant_for_map { event.stop_propagation() }
  }

  <svg
    id={viewing.map_id}
    class="surface"
    class.painting={@has_brush}
    class.pinching={@pinch.is_pinching}
    viewBox="0 0 {paths.width} {paths.height}"
    role="application"
    aria-label="Map of the valley"
    aria-description="The arrow keys move the brush. Space starts a stroke and finishes it."
    tabindex="0"
    on.pointerdown={
      if @has_brush { press_with_brush(event) } else { editing.move_cursor(cell_under(event)) }
    }
    on.pointermove={
      @drag.move(event)
      @pinch.move(event)
    }
    on.pointerup={release(event, true)}
    on.pointercancel={release(event, false)}
    on.pointerleave={if editing.stroke is none { editing.move_cursor(none) }}
    on.mousedown={refuse_stray_focus(event)}
    on.dblclick={refuse_stray_zoom(event)}
    on.keydown={keys.take_key(event)}
    on.blur={
      editing.finish_stroke()
      editing.move_cursor(none)
    }
  >
    children()
  </svg>
}
