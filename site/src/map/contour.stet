// Traces the outline of where a value is at or above some level, by marching squares. The map's
// woods, hills, shadows and fire fronts are all drawn this way.
import ../model/grid { cell_at, cell_count, columns, rows }
import ./paths { Point }

// A value for the middle of each cell.
pub type Field = List<F64> where it.size == cell_count

// The field is carried one cell past the map's edges, and ends at a second. So every outline is a
// closed loop, and it closes out of sight.
const margin = 2
const span = columns + 2 * margin
const depth = rows + 2 * margin
const far_below = -1.0e12

// Samples are numbered row by row, as cells are. Edge 2n joins sample n to the one east of it, and
// edge 2n + 1 to the one south of it.
fn padded(field: Field) -> List<F64> {
  var samples = List.filled(span * depth, far_below)
  for y in 1..depth - 1 {
    for x in 1..span - 1 {
      cell = cell_at((x - margin).clamp(0, columns - 1), (y - margin).clamp(0, rows - 1))
      samples[y * span + x] = field[cell]
    }
  }

  samples
}

// Maps each edge that an outline crosses to the next one that it crosses.
fn link_edges(samples: [F64], level: F64) -> Map<Int, Int> {
  var links = Map<Int, Int>()
  for y in 0..depth - 1 {
    for n in y * span..(y + 1) * span - 1 {
      // The corners and sides of a square go clockwise, and side k runs from corner k to the next.
      inside = [
        samples[n] >= level,
        samples[n + 1] >= level,
        samples[n + span + 1] >= level,
        samples[n + span] >= level,
      ]
      if inside[0] == inside[1] and inside[1] == inside[2] and inside[2] == inside[3] { continue }
      sides = [2 * n, 2 * (n + 1) + 1, 2 * (n + span), 2 * n + 1]
      for entry in 0..4 {
        if inside[entry] or not inside[(entry + 1) % 4] { continue }
        var exit = entry + 1
        while inside[(exit + 1) % 4] { exit += 1 }
        links[sides[entry]] = sides[exit % 4]
      }
    }
  }

  links
}

fn position_of(sample: Int) -> Point {
  paths.center_at(sample % span - margin, sample / span - margin)
}

fn crossing(samples: [F64], edge: Int, level: F64) -> Point {
  from = edge / 2
  to = if edge % 2 == 0 { from + 1 } else { from + span }
  position_of(from).toward(position_of(to), (level - samples[from]) / (samples[to] - samples[from]))
}

pub fn loops(field: Field, level: F64) -> List<List<Point>> {
  samples = padded(field)
  var links = link_edges(samples, level), found = List<List<Point>>()
  while not links.is_empty() {
    var edge = links.key_at(0), points = List<Point>()
    while links.swap_remove(edge) is some(next) {
      points.push(crossing(samples, edge, level))
      edge = next
    }

    found.push(points)
  }

  found
}

pub fn outline(field: Field, level: F64) -> Text {
  loops(field, level).map(points => paths.blob(points)).join("")
}
