// Which part of the map to show, so that some cells are in sight.
import extra/zoomable { Zoom }
import ../model/grid { Cell, cell_at, column_of, columns, row_of, rows }
import ../model/places { Area }

// `x` and `y` go from 0 to 1 across the map.
pub fn cell_near(x: F64, y: F64) -> Cell {
  column = (x * columns).floor().to_int_clamped(0, columns - 1)
  row = (y * rows).floor().to_int_clamped(0, rows - 1)
  cell_at(column, row)
}

// This many cells are kept in sight around them, which fits the widest brush.
const margin = 3

// A stretch of the map, across or down, where the whole of it goes from 0 to 1.
data Span { start: F64, end: F64 }

// The box around some cells, with `padding` more on each side where the map has room.
fn box_around(cells: Area, padding: Int) -> (Span, Span) {
  (
    span_of(cells.map(cell => Int(column_of(cell))), padding, columns),
    span_of(cells.map(cell => Int(row_of(cell))), padding, rows),
  )
}

fn span_of(positions: [Int], padding: Int, count: Int) -> Span {
  (some(first), some(last)) = (positions.min(), positions.max()) else panic("an area has a cell")
  Span {
    start: F64(max(first - padding, 0)) / F64(count),
    end: F64(min(last + 1 + padding, count)) / F64(count),
  }
}

// Pans no further than it takes to bring a cell into sight.
pub fn showing(zoom: Zoom, cell: Cell) -> Zoom {
  (across, down) = box_around([cell], margin)
  reach = 0.5 / zoom.scale
  Zoom.new(
    scale: zoom.scale,
    x: min(max(zoom.x, across.end - reach), across.start + reach),
    y: min(max(zoom.y, down.end - reach), down.start + reach),
  )
}

// Unless the cells are all in sight, this centers them, and zooms out as far as they need.
pub fn showing_all(zoom: Zoom, cells: Area) -> Zoom {
  bare = box_around(cells, 0)
  if is_in_sight(bare.0, zoom.x, zoom.scale) and is_in_sight(bare.1, zoom.y, zoom.scale) {
    return zoom
  }

  (across, down) = box_around(cells, margin)
  scale = min(zoom.scale, 1.0 / max(across.end - across.start, down.end - down.start))
  Zoom.new(scale: scale, x: middle_for(across, scale), y: middle_for(down, scale))
}

// It's off center where the frame would otherwise show past the map's edge.
fn middle_for(span: Span, scale: F64) -> F64 {
  reach = 0.5 / scale
  min(max((span.start + span.end) / 2.0, reach), 1.0 - reach)
}

// Rounding mustn't put a cell at the very edge of the frame out of sight.
const rounding = 1e-9

fn is_in_sight(span: Span, middle: F64, scale: F64) -> Bool {
  max(middle - span.start, span.end - middle) <= 0.5 / scale + rounding
}
