// Works out the shapes that the landscape is drawn with.
import random
import ../model/grid { Cell, cell_count, column_of, neighbors, shifted }
import ../model/land { Cover, Land }
import ./contour { Field, outline }
import ./paths { Point, center }

// The outline of the ground that has any of these covers. A cell's neighbors round off its corners,
// but they count for less than half, so the middle of every cell is on the right side of the line.
pub fn extent(land: Land, covers: [Cover]) -> Text {
  marks = land.covers.map(cover => if covers.has(cover) { 1.0 } else { 0.0 })
  softened = List.filled_by(cell_count, cell => {
    around = neighbors(cell)
    0.55 * marks[cell] + 0.45 * around.sum(other => marks[other]) / F64(around.size)
  })

  outline(softened, 0.5)
}

// Contour lines at every multiple of `meters`.
pub fn contours(land: Land, meters: Int) -> Text {
  heights: Field = land.heights.map(height => F64(height))
  top = land.heights.max() else 0
  List.filled_by(top / meters, i => outline(heights, F64((i + 1) * meters) + 0.5)).join("")
}

// How steeply the ground faces away from a sun in the northwest.
fn steepness_from_sun(land: Land, cell: Cell) -> F64 {
  (sunward, leeward) = (shifted(cell, -1, -1) else cell, shifted(cell, 1, 1) else cell)
  cells_apart = max(column_of(leeward) - column_of(sunward), 1)
  F64(land.heights[sunward] - land.heights[leeward]) / F64(cells_apart)
}

// Nested shapes that shade the hills when they're stacked. With a `sign` of 1 they're the shadows,
// and with -1 the sunlit slopes.
pub fn relief(land: Land, sign: F64) -> List<Text> {
  field: Field = List.filled_by(cell_count, cell => sign * steepness_from_sun(land, cell))
  List.filled_by(8, layer => outline(field, 1.7 + 4.0 * F64(layer)))
}

// Spots for trees, bushes or houses, in a `share` of the cells that have this cover.
fn scatter(land: Land, cover: Cover, share: F64, jitter: F64) -> List<Point> {
  var rng = random.new(Int(cover)), spots = List<Point>()
  for cell in 0..cell_count {
    if land.covers[cell] != cover or not rng.chance(share) { continue }
    middle = center(cell)
    spots.push(Point {
      x: middle.x + jitter * (rng.float() - 0.5),
      y: middle.y + jitter * (rng.float() - 0.5),
    })
  }

  spots
}

// `glyph` is a path in relative commands, which is drawn at each spot.
fn stamped(spots: [Point], glyph: Str) -> Text {
  spots.map(spot => "M{spot.written()}{glyph}").join("")
}

pub fn trees(land: Land) -> Text {
  stamped(scatter(land, :timber, 0.55, 7.0), "m0 -4.5l2 3.4h-1l2 3.6h-6l2 -3.6h-1z")
}

pub fn bushes(land: Land) -> Text {
  stamped(
    scatter(land, :brush, 0.45, 7.0),
    "m-2.4 1a1.5 1.5 0 0 1 1 -2.2a1.6 1.6 0 0 1 2.8 0a1.5 1.5 0 0 1 1 2.2z",
  )
}

pub fn tufts(land: Land) -> Text {
  stamped(scatter(land, :grass, 0.16, 7.0), "l-1.4 -2m1.4 2v-2.8m0 2.8l1.4 -2")
}

pub fn houses(land: Land) -> Text {
  stamped(scatter(land, :homes, 0.62, 3.5), "m0 -3.4l3.4 3h-0.9v3.2h-5v-3.2h-0.9z")
}
