test "cells that touch at a corner are one patch, and a gap makes two" {
  (a, b, c, d) = (cell_at(1, 1), cell_at(2, 2), cell_at(3, 1), cell_at(5, 1))
  expect patches([a, d, c, b]) == [[a, c, b], [d]]
  expect patches([]) == []
}

test "the two edges of the map don't touch" {
  expect patches([cell_at(95, 0), cell_at(0, 1)]).size == 2
}

test "a patch is located by its middle, from the nearest neighborhood" {
  middle = middle_of([cell_at(56, 22), cell_at(57, 23), cell_at(58, 24)])
  expect bearing_of(middle) == Bearing { from: :alder_flat, direction: :northeast, meters: 400 }
  expect bearing_of(cell_at(17, 47))
    == Bearing { from: :quail_hollow, direction: :west, meters: 500 }
  expect bearing_of(cell_at(80, 50)) == Bearing { from: :lakeside, direction: :south, meters: 400 }
}
