// One drag of the brush across the map.
import ./grid { Cell, shifted }
import ./land { Land }
import ./line { line }
import ./painting { Obstacle }
import ./plan { Plan, Year }
import ./treatment { Treatment }

// `radius` is how many cells the brush reaches beyond the one under the pointer.
pub table Width | label: Str | radius: Int {
  narrow        | "50 m"     | 0
  medium        | "150 m"    | 1
  wide          | "250 m"    | 2
}

// The cells under a round brush.
pub fn footprint(center: Cell, width: Width) -> List<Cell> {
  var cells = List<Cell>()
  for down in -width.radius..=width.radius {
    for across in -width.radius..=width.radius {
      is_in_circle = across * across + down * down <= width.radius * width.radius + 1
      if is_in_circle and shifted(center, across, down) is some(cell) { cells.push(cell) }
    }
  }

  cells
}

pub type Ink = treat(Treatment) | erase

// The cells are in the order that they were painted, which is the order that they're paid for.
pub type Stroke { pub readonly ink: Ink, year: Year, width: Width, tip: Cell, cells: Set<Cell> }

pub fn Stroke.new(ink: Ink, year: Year, width: Width, start: Cell) -> Stroke {
  Stroke { ink, year, width, tip: start, cells: Set.of(footprint(start, width)) }
}

pub fn Stroke.extend_to(edit self, end: Cell) {
  for center in line(@tip, end) {
    for cell in footprint(center, @width) { @cells.add(cell) }
  }

  @tip = end
}

pub data Outcome { plan: Plan, obstacles: Set<Obstacle> = Set() }

pub fn Stroke.applied_to(self, take plan: Plan, land: Land) -> Outcome {
  claim @ink is :erase or result.plan.includes(old plan)

  var outcome = Outcome { plan }
  cells = @cells.map(cell => cell)
  match @ink {
    :treat(treatment) =>
      outcome.obstacles = painting.paint(edit outcome.plan, land, @year, treatment, cells)
    :erase => painting.erase(edit outcome.plan, @year, cells)
  }

  outcome
}
