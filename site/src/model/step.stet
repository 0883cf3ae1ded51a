// How long fire takes to step from a cell to one of the eight around it.
import ./grid { Cell, Direction, are_touching, cell_at, column_of, passes_between, row_of }
import ./land { Fuel, Land, Pace, fireproof }
import ./wind { Wind }

// A fire is followed for a day. Wherever it hasn't come by then has this as its time.
pub const unreached = 24 * 60 * 60
pub type Seconds = Int where 0 <= it <= unreached

type Percent = Int where 1 <= it <= 1000

// The two cells that a diagonal step squeezes between. For a straight step they're its own ends.
pub fn flanks(from: Cell, to: Cell) -> (Cell, Cell) {
  claim every a: Cell {
    every b: Cell {
      if are_touching(from, to) and passes_between(from, to, a, b) {
        result == (a, b) or result == (b, a)
      }
    }
  }

  (cell_at(column_of(to), row_of(from)), cell_at(column_of(from), row_of(to)))
}

// Fire can't pass through the point where four cells meet. It has to burn across one of the flanks,
// so a diagonal step is no quicker than the quicker of those.
fn step_pace(fuel: Fuel, from: Cell, to: Cell) -> Pace {
  (left, right) = flanks(from, to)
  max(fuel[to], min(fuel[left], fuel[right]))
}

// What the wind, the slope and the length of a step do to its time. No treatment changes this.
fn drag(land: Land, wind: Wind, from: Cell, to: Cell, heading: Direction) -> Percent {
  rise = land.heights[to] - land.heights[from]
  slope = (100 - 2 * rise).clamp(50, 150)
  length = if heading.is_diagonal() { 141 } else { 100 }
  wind.drag(heading) * slope * length / 10_000
}

fn time_at(pace: Pace, percent: Percent) -> Seconds {
  if pace == fireproof { unreached } else { (pace * percent / 100).clamp(1, unreached) }
}

// `to` is the neighbor of `from` in the direction `heading`.
pub fn step_time(
  land: Land,
  fuel: Fuel,
  wind: Wind,
  from: Cell,
  to: Cell,
  heading: Direction,
) -> Seconds {
  claim result >= 1

  time_at(step_pace(fuel, from, to), drag(land, wind, from, to, heading))
}
