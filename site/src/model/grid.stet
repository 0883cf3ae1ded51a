// The square cells that the landscape is divided into. North is up.

pub const columns = 96
pub const rows = 64
pub const cell_count = columns * rows
pub const cell_meters = 50
pub const cells_a_hectare = 10_000 / (cell_meters * cell_meters)

pub type Column = Int where 0 <= it < columns
pub type Row = Int where 0 <= it < rows

// Cells are numbered row by row, from the northwest corner.
pub type Cell = Int where 0 <= it < cell_count

// The directions go clockwise, which `eighths_to` relies on.
pub table Direction | east_by: Int | south_by: Int {
  north             | 0            | -1
  northeast         | 1            | -1
  east              | 1            | 0
  southeast         | 1            | 1
  south             | 0            | 1
  southwest         | -1           | 1
  west              | -1           | 0
  northwest         | -1           | -1
}

pub fn Direction.is_diagonal(self) -> Bool { @east_by != 0 and @south_by != 0 }

// The angle between two directions, in eighths of a turn.
pub fn Direction.eighths_to(self, other: Direction) -> Int {
  claim 0 <= result <= 4

  apart = (Int(self) - Int(other)).abs()
  min(apart, 8 - apart)
}

pub fn cell_at(column: Column, row: Row) -> Cell { row * columns + column }
pub fn column_of(cell: Cell) -> Column { cell % columns }
pub fn row_of(cell: Cell) -> Row { cell / columns }

// The cell that's so many cells east and south of this one, unless that's off the map.
pub fn shifted(cell: Cell, east_by: Int, south_by: Int) -> Cell? {
  column = try Column.of(column_of(cell) + east_by)
  row = try Row.of(row_of(cell) + south_by)
  cell_at(column, row)
}

pub fn neighbor(cell: Cell, direction: Direction) -> Cell? {
  shifted(cell, direction.east_by, direction.south_by)
}

pub fn neighbors(cell: Cell) -> List<Cell> {
  claim every other: Cell {
    result.has(other) == (other != cell and are_touching(cell, other))
  }

  Direction.all.filter_map(direction => neighbor(cell, direction))
}

// Whether two cells share a side or a corner, or are the same cell.
pub spec fn are_touching(a: Cell, b: Cell) -> Bool {
  (column_of(a) - column_of(b)).abs() <= 1 and (row_of(a) - row_of(b)).abs() <= 1
}

// How many steps north, south, east or west it takes to get from one cell to the other.
pub spec fn blocks_apart(a: Cell, b: Cell) -> Int {
  (column_of(a) - column_of(b)).abs() + (row_of(a) - row_of(b)).abs()
}

pub spec fn share_a_side(a: Cell, b: Cell) -> Bool { blocks_apart(a, b) == 1 }

// Whether a step goes through the corner where two other cells touch.
pub spec fn passes_between(from: Cell, to: Cell, a: Cell, b: Cell) -> Bool {
  from != to
    and a != b
    and share_a_side(from, a)
    and share_a_side(a, to)
    and share_a_side(from, b)
    and share_a_side(b, to)
}

// The claims about fire are in terms of `neighbor`, so this says what that means on the map.
pub proof fn neighbors_are_the_cells_around(from: Cell, to: Cell) {
  claim (any heading: Direction { neighbor(from, heading) == some(to) })
    == (from != to and are_touching(from, to))
  claim (any heading: Direction {
    not heading.is_diagonal() and neighbor(from, heading) == some(to)
  }) == share_a_side(from, to)
}

pub fn squared_distance(a: Cell, b: Cell) -> Int {
  (across, down) = (column_of(a) - column_of(b), row_of(a) - row_of(b))
  across * across + down * down
}
