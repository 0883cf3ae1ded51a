// The made-up hills. They're worked out when the page is built, so they're the same for everyone.
import extra/perlin { Noise }
import ./grid { Cell, cell_count, column_of, row_of }
import ./land { Cover, Land, Meters }
import ./places { Place }

pub const valley = Land {
  heights: List.filled_by(cell_count, cell => height_of(cell)),
  covers: List.filled_by(cell_count, cell => cover_of(cell)),
}

// A round hill, or a hollow if its height is negative. The height is in meters, and the rest in
// cells.
data Hill { x: F64, y: F64, radius: F64, height: F64 }

const hills = [
  Hill { x: 78.0, y: 10.0, radius: 15.0, height: 260.0 },
  Hill { x: 58.0, y: 4.0, radius: 13.0, height: 130.0 },
  Hill { x: 10.0, y: 21.0, radius: 14.0, height: 220.0 },
  Hill { x: 27.0, y: 6.0, radius: 15.0, height: 140.0 },
  Hill { x: 58.0, y: 54.0, radius: 11.0, height: 170.0 },
  Hill { x: 78.0, y: 62.0, radius: 12.0, height: 90.0 },
  Hill { x: 2.0, y: 48.0, radius: 11.0, height: 90.0 },
  Hill { x: 97.0, y: 26.0, radius: 11.0, height: 110.0 },
  Hill { x: 68.0, y: 35.0, radius: 10.0, height: -70.0 },
]

const valley_floor = 220.0
const lake_level = 186.0
const ridges = Noise { grid_spacing: 22.0, seed: 11, octaves: 3 }
const moisture = Noise { grid_spacing: 17.0, seed: 4, octaves: 3 }

fn ground_at(cell: Cell) -> F64 {
  (x, y) = (F64(column_of(cell)), F64(row_of(cell)))
  var rise = 0.0
  for hill in hills {
    distance = (x - hill.x).hypot(y - hill.y) / hill.radius
    rise += hill.height * (-distance * distance).exp()
  }

  // The higher the ground, the more it's creased with spurs and gullies.
  valley_floor + rise + (22.0 + 0.3 * max(rise, 0.0)) * ridges.sample(x, y)
}

fn height_of(cell: Cell) -> Meters { max(ground_at(cell), lake_level).to_int_clamped(0, 2000) }

fn cover_of(cell: Cell) -> Cover {
  if Place.all.any(place => place.kind == :neighborhood and place.cells().has(cell)) {
    return :homes
  }

  ground = ground_at(cell)
  if ground < lake_level { return :water }

  // Trees favor the high ground, and grass the valley floor.
  lushness = ground + 190.0 * moisture.sample(F64(column_of(cell)), F64(row_of(cell)))
  if lushness > 340.0 { :timber } else if lushness > 255.0 { :brush } else { :grass }
}
