// The named things in the valley: what the district protects, and where lightning strikes.
import ./grid { Cell, Column, Row, cell_at, cell_count, column_of, row_of, squared_distance }
import ./line
import ./step { flanks }

pub table Strike | label: Str      | column: Column | row: Row {
  raven          | "Raven Peak"    | 78             | 11
  lookout        | "Lookout Ridge" | 11             | 22
  coyote         | "Coyote Knob"   | 58             | 53
}

pub fn Strike.cell(self) -> Cell { cell_at(@column, @row) }

// Crews can't work within this many cells of a strike. Otherwise the best plan would be a tiny ring
// round each one, which is no use against lightning that lands anywhere else.
pub const roadless_radius = 8

pub fn is_roadless(cell: Cell) -> Bool {
  Strike.all.any(
    strike => squared_distance(cell, strike.cell()) <= roadless_radius * roadless_radius
  )
}

pub type Kind = neighborhood | road

// The column and the row are the middle of a neighborhood, or where a road's name is written.
pub table Place | label: Str     | kind: Kind    | column: Column | row: Row {
  alder_flat    | "Alder Flat"   | :neighborhood | 51             | 29
  pinecrest     | "Pinecrest"    | :neighborhood | 35             | 13
  quail_hollow  | "Quail Hollow" | :neighborhood | 27             | 47
  lakeside      | "Lakeside"     | :neighborhood | 80             | 42
  north_grade   | "North Grade"  | :road         | 43             | 3
  valley_road   | "Valley Road"  | :road         | 18             | 58
  lake_road     | "Lake Road"    | :road         | 90             | 49
}

pub fn Place.center(self) -> Cell { cell_at(@column, @row) }

// A road runs straight from each bend to the next, until it leaves the map.
pub fn Place.bends(self) -> List<Cell> {
  corners: List<(Column, Row)> = match self {
    :north_grade => [(35, 13), (39, 10), (39, 6), (43, 3), (44, 0)]
    :valley_road => [(51, 29), (45, 33), (41, 39), (34, 42), (27, 47), (24, 54), (18, 58), (16, 63)]
    :lake_road => [(80, 42), (85, 45), (90, 49), (95, 49)]
    else => []
  }

  corners.map(((column, row)) => cell_at(column, row))
}

fn is_in_neighborhood(cell: Cell, place: Place) -> Bool {
  (across, down) = (column_of(cell) - place.column, row_of(cell) - place.row)
  2 * across * across + 3 * down * down + across * down <= 52
}

pub type Area = List<Cell> where it.size > 0

// Where a road runs through a corner it's in all four cells, or fire could step over it unnoticed.
fn with_corners(road: [Cell]) -> List<Cell> {
  var cells = Set.of(road)
  for i in 1..road.size {
    (left, right) = flanks(road[i - 1], road[i])
    cells.add(left)
    cells.add(right)
  }

  cells.map(cell => cell)
}

fn find_cells(place: Place) -> Area {
  match place.kind {
    :neighborhood =>
      List.filled_by(cell_count, cell => Cell(cell)).filter(cell => is_in_neighborhood(cell, place))
    :road => with_corners(line.through(place.bends()))
  }
}

const areas = Place.all.map(find_cells)

// Fire has reached a place as soon as it's in any of these.
pub fn Place.cells(self) -> read Area { areas[Int(self)] }

pub fn nearest_neighborhood(cell: Cell) -> Place {
  neighborhoods = Place.all.filter(place => place.kind == :neighborhood)
  neighborhoods.min_by(place => squared_distance(cell, place.center())) else panic("there are four")
}
