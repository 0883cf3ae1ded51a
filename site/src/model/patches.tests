test "cells that touch at a corner are one patch, and a gap makes two" {
  (a, b, c, d) = (cell_at(1, 1), cell_at(2, 2), cell_at(3, 1), cell_at(5, 1))
  expect patches([a, d, c, b]) == [[a, c, b], [d]]
  expect patches([]) == []
}

test "the two edges of the map don't touch" {
  expect patches([cell_at(95, 0), cell_at(0, 1)]).size == 2
}

test "a patch is located by its middle, from the nearest neighborhood" {
  middle = middle_of([cell_at(56, 22), cell_at(57, 23), cell_at(58, 24)])
  expect bearing_of(middle) == Bearing { from: :alder_flat, direction: :northeast, meters: 400 }
  expect bearing_of(cell_at(17, 47))
    == Bearing { from: :quail_hollow, direction: :west, meters: 500 }
  expect bearing_of(cell_at(80, 50)) == Bearing { from: :lakeside, direction: :south, meters: 400 }
}

// In a corner of the map that's six cells square, chosen cells often touch.
type Near = Int where 0 <= it < 6

// Gives each cell the lowest number of any that it's joined to, by passing that between neighbors.
fn slow_labels(spots: [(Near, Near)]) -> List<Int> {
  var labels = List.filled_by(spots.size, i => Int(i))
  for _ in spots {
    for i, (x, y) in spots {
      for j, (other_x, other_y) in spots {
        if (x - other_x).abs() <= 1 and (y - other_y).abs() <= 1 {
          labels[i] = min(labels[i], labels[j])
        }
      }
    }
  }

  labels
}

test "two cells are in one patch just when a chain of cells joins them" (
  spots: List<(Near, Near)>,
) {
  cells = spots.map(((x, y)) => cell_at(x, y))
  (found, labels) = (patches(cells), slow_labels(spots))
  for i, a in cells {
    for j, b in cells {
      expect found.any(patch => patch.has(a) and patch.has(b)) == (labels[i] == labels[j])
    }
  }
}

test "a patch's middle doesn't depend on the order that it was painted in" {
  ring: Area = [cell_at(5, 4), cell_at(6, 5), cell_at(5, 6), cell_at(4, 5)]
  expect middle_of(ring) == cell_at(5, 4) and middle_of(ring.reversed()) == cell_at(5, 4)
}
