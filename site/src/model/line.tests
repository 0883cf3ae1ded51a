test "a shallow line keeps close to the true one" {
  expected = [(0, 0), (1, 0), (2, 1), (3, 1), (4, 1), (5, 2), (6, 2)]
  expect line(cell_at(0, 0), cell_at(6, 2)) == expected.map(((column, row)) => cell_at(column, row))
}

test "a line has no more cells to pay for than it needs" (from: Cell, to: Cell) {
  longer_side = max((column_of(from) - column_of(to)).abs(), (row_of(from) - row_of(to)).abs())
  expect line(from, to).size == longer_side + 1
}

test "a line through one corner is that cell, and through none is empty" {
  expect through([5]) == [5] and through([]) == []
}
