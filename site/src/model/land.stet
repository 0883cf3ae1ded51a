// The ground that a fire crosses: its height, and what grows on it.
import ./grid { cell_count }

// A pace is how many seconds fire takes to cross a cell, on the level and in still air.
// The largest stands for ground that can't burn.
pub const fireproof = 10_000
pub type Pace = Int where 1 <= it <= fireproof

pub type Meters = Int where 0 <= it <= 2000

pub table Cover | label: Str | pace: Pace {
  grass         | "Grass"    | 200
  brush         | "Brush"    | 300
  timber        | "Timber"   | 400
  homes         | "Homes"    | 500
  water         | "Water"    | fireproof
}

pub data Land { heights: List<Meters>, covers: List<Cover> }
  where heights.size == cell_count and covers.size == cell_count

// The pace in every cell.
pub type Fuel = List<Pace> where it.size == cell_count

pub fn Land.wild_fuel(self) -> Fuel { @covers.map(cover => cover.pace) }
