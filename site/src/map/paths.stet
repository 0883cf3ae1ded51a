// Turns cells into the points and paths of the map's SVG.
import ../model/grid { Cell, column_of, columns, row_of, rows }

pub const cell_size = 10
pub const width = columns * cell_size
pub const height = rows * cell_size

pub data Point { x: F64, y: F64 }

pub fn Point.written(self) -> Text { "{@x.to_fixed(1)} {@y.to_fixed(1)}" }

pub fn Point.toward(self, other: Point, share: F64) -> Point {
  Point { x: @x + (other.x - @x) * share, y: @y + (other.y - @y) * share }
}

// The middle of a cell, which may be off the map.
pub fn center_at(column: Int, row: Int) -> Point {
  Point { x: (F64(column) + 0.5) * cell_size, y: (F64(row) + 0.5) * cell_size }
}

pub fn center(cell: Cell) -> Point { center_at(column_of(cell), row_of(cell)) }

// A transform that moves the origin to the middle of a cell.
pub fn placed(cell: Cell) -> Text { "translate({center(cell).written()})" }

// An open line from the first cell to the last, with its corners rounded off.
pub fn curve(cells: [Cell]) -> Text {
  points = cells.map(center)
  first = points.first() else return ""
  var path = "M{first.written()}"
  for i in 1..points.size - 1 { path.add(bend(points[i], points[i + 1])) }
  path + "L{points[points.size - 1].written()}"
}

// A closed shape, with its corners rounded off.
pub fn blob(points: [Point]) -> Text {
  last = points.last() else return ""
  var path = "M{last.toward(points[0], 0.5).written()}"
  for i, point in points { path.add(bend(point, points[(i + 1) % points.size])) }
  path + "Z"
}

fn bend(corner: Point, next: Point) -> Text {
  "Q{corner.written()} {corner.toward(next, 0.5).written()}"
}

// A square for each cell.
pub fn squares(cells: [Cell]) -> Text {
  cells
    .map(
      cell => "M{column_of(cell) * cell_size} {row_of(cell) * cell_size}h{cell_size}v{cell_size}h-{cell_size}z"
    )
    .join("")
}
