fn peaks(cells: [Int]) -> Field {
  List.filled_by(cell_count, cell => if cells.has(cell) { 4.0 } else { 0.0 })
}

test "an outline crosses between two cells where the value passes the level" {
  [points] = loops(peaks([cell_at(3, 2)]), 1.0) else panic("there's one peak")
  corners = points.map(point => point.written()).sorted()
  expect corners == ["27.5 25.0", "35.0 17.5", "35.0 32.5", "42.5 25.0"]
}

test "cells that touch only at a corner get separate outlines, so fire isn't drawn across a strip" {
  expect loops(peaks([cell_at(3, 2), cell_at(4, 3)]), 1.0).size == 2
  expect loops(peaks([cell_at(3, 2), cell_at(4, 2)]), 1.0).size == 1
}

test "a field that's all above the level is outlined off the map, and one below has no outline" {
  [points] = loops(peaks([]), -1.0) else panic("there's one outline")
  expect points.all(point => not (0.0 <= point.x <= 960.0 and 0.0 <= point.y <= 640.0))
  expect outline(peaks([]), 1.0) == ""
}
