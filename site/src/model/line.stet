// The cells under a straight line, for roads and for strokes of the brush.
import ./grid { Cell, are_touching, blocks_apart, cell_at, column_of, row_of }

// Each cell touches the one before it.
pub spec fn is_gapless(cells: [Cell]) -> Bool {
  every i in 1..cells.size { are_touching(cells[i - 1], cells[i]) }
}

// However fast the pointer moves, the line that it leaves has no gap for a fire to get through.
pub fn line(from: Cell, to: Cell) -> List<Cell> {
  claim result.first() == from and result.last() == to
  claim is_gapless(result)
  claim result.size <= blocks_apart(from, to) + 1
  claim terminates
  claim never panics

  var cells: List<Cell> = [from], cell = from
  while cell != to {
    invariant cells.first() == from and cells.last() == cell
    invariant cells.size + blocks_apart(cell, to) <= blocks_apart(from, to) + 1
    decreases blocks_apart(cell, to)

    cell = next_toward(cell, from, to)
    cells.push(cell)
  }

  cells
}

// Of the steps that bring `cell` closer to `to`, this takes the one that strays least from the
// line.
fn next_toward(cell: Cell, from: Cell, to: Cell) -> Cell {
  claim are_touching(cell, result)
  claim cell == to or blocks_apart(result, to) < blocks_apart(cell, to)

  column = column_of(cell) + (column_of(to) - column_of(cell)).clamp(-1, 1)
  row = row_of(cell) + (row_of(to) - row_of(cell)).clamp(-1, 1)
  diagonal = cell_at(column, row)
  is_flat = (column_of(to) - column_of(from)).abs() > (row_of(to) - row_of(from)).abs()
  straight = if is_flat { cell_at(column, row_of(cell)) } else { cell_at(column_of(cell), row) }
  if straight != cell and straying(straight, from, to) < straying(diagonal, from, to) {
    straight
  } else {
    diagonal
  }
}

// This is proportional to the cell's distance from the line.
fn straying(cell: Cell, from: Cell, to: Cell) -> Int {
  (across, down) = (column_of(to) - column_of(from), row_of(to) - row_of(from))
  ((column_of(cell) - column_of(from)) * down - (row_of(cell) - row_of(from)) * across).abs()
}

// The cells under a line that joins these ones in turn. A cell may come more than once.
pub fn through(corners: [Cell]) -> List<Cell> {
  var cells = List<Cell>()
  for i, corner in corners { cells.append(line(corners[max(i - 1, 0)], corner)) }
  cells
}
