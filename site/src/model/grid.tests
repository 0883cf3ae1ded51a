test "a cell in the middle has eight neighbors, clockwise from north" {
  expect neighbors(cell_at(1, 1)) == [1, 2, 98, 194, 193, 192, 96, 0]
}

test "the map doesn't wrap around at its edges" {
  expect neighbors(cell_at(95, 0)) == [cell_at(95, 1), cell_at(94, 1), cell_at(94, 0)]
  expect neighbors(cell_at(0, 63)) == [cell_at(0, 62), cell_at(1, 62), cell_at(1, 63)]
}

test "an angle is measured the short way round" {
  expect Direction.north.eighths_to(:northwest) == 1
  expect Direction.east.eighths_to(:west) == 4
  expect Direction.southwest.eighths_to(:north) == 3
}
