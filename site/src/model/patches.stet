// Groups cells into patches that hang together, and says where a patch is.
import math { tau }
import ./grid {
  Cell, Direction, cell_at, cell_meters, column_of, neighbors, row_of, squared_distance,
}
import ./places { Area, Place, nearest_neighborhood }

// The cells of `among` that can be got to from `start` through sides and corners.
fn joined_to(start: Cell, among: [Cell]) -> Set<Cell> {
  claim result.has(start)

  allowed = Set.of(among)
  var found = Set.of([start]), waiting: List<Cell> = [start]
  while waiting.pop() is some(cell) {
    for next in neighbors(cell) {
      if allowed.has(next) and not found.has(next) {
        found.add(next)
        waiting.push(next)
      }
    }
  }

  found
}

pub spec fn times_in(cells: [Cell], cell: Cell) -> Int { cells.count(other => other == cell) }

// The patches come in the order of their first cells. No cell is dropped or repeated.
pub fn patches(cells: [Cell]) -> List<Area> {
  claim result.sum(patch => patch.size) == cells.size
  claim every patch in result {
    every cell in patch { cells.has(cell) }
  }

  claim every cell: Cell {
    result.sum(patch => times_in(patch, cell)) == times_in(cells, cell)
  }

  var found = List<Area>(), rest = cells.list()
  while rest.first() is some(start) {
    invariant found.sum(patch => patch.size) + rest.size == cells.size
    invariant every cell: Cell {
      found.sum(patch => times_in(patch, cell)) + times_in(rest, cell) == times_in(cells, cell)
    }

    joined = joined_to(start, rest)
    found.push(rest.filter(cell => joined.has(cell)))
    rest = rest.filter(cell => not joined.has(cell))
  }

  found
}

// The cell of a patch that's nearest to its center of gravity. Of several that tie, it's the first
// on the map, so that a job and its break are said to be in the same place.
pub fn middle_of(patch: Area) -> Cell {
  claim patch.has(result)

  center = cell_at(
    patch.sum(cell => Int(column_of(cell))) / patch.size,
    patch.sum(cell => Int(row_of(cell))) / patch.size,
  )
  patch.min_by(cell => (squared_distance(cell, center), cell)) else panic("a patch has a cell")
}

// How far something is from the middle of the nearest neighborhood, to the nearest 50 meters.
pub data Bearing { from: Place, direction: Direction, meters: Int }

pub fn bearing_of(cell: Cell) -> Bearing {
  from = nearest_neighborhood(cell)
  (east, north) = (F64(column_of(cell) - from.column), F64(from.row - row_of(cell)))
  eighths = (8.0 * east.atan2(north) / tau).round().to_int_clamped(-4, 4)
  meters = cell_meters * east.hypot(north).round().to_int_clamped(0, 999)
  Bearing { from, direction: Direction.all[eighths.floor_mod(8)], meters }
}
