// Changes a plan by a whole stroke of cells at a time.
import ./grid { Cell }
import ./land { Land }
import ./places { is_roadless }
import ./plan { Plan, Season, Year }
import ./treatment { Treatment, suits }

// Why a cell was left out of a stroke.
pub type Obstacle = over_budget | roadless | unsuited

pub fn can_treat(land: Land, cell: Cell, treatment: Treatment) -> Bool {
  not is_roadless(cell) and suits(treatment, land.covers[cell])
}

// Treats the cells in order, skipping any that can't be, and returns what got in the way.
pub fn paint(
  edit plan: Plan,
  land: Land,
  year: Year,
  treatment: Treatment,
  cells: [Cell],
) -> Set<Obstacle> {
  // Painting only ever adds to a plan, so by the guarantees it can't hasten a fire.
  claim plan.includes(old plan)
  claim every other: Year {
    other == year or identical(plan.seasons[other], (old plan).seasons[other])
  }

  // While the money lasts, it treats every cell that it can. It touches no other.
  claim result.has(:over_budget) or every cell in cells {
    if can_treat(land, cell, treatment) { plan.seasons[year].has_at_least(cell, treatment) }
  }

  claim every cell: Cell {
    cells.has(cell) and can_treat(land, cell, treatment)
      or plan.seasons[year].work.get(cell) == (old plan).seasons[year].work.get(cell)
  }

  var obstacles = Set<Obstacle>()
  edit season = plan.seasons[year]
  for cell in cells {
    if not can_treat(land, cell, treatment) {
      obstacles.add(if is_roadless(cell) { :roadless } else { :unsuited })
    } else if not season.treat(cell, treatment) {
      obstacles.add(:over_budget)
    }
  }

  obstacles
}

// Adds the work of the year before to this one's, starting with the strongest treatment.
pub fn repeat_last_year(edit plan: Plan, land: Land, year: Year) -> Set<Obstacle> {
  claim plan.includes(old plan)

  var obstacles = Set<Obstacle>()
  if year == 0 { return obstacles }
  for treatment in reverse Treatment.all {
    cells = plan.seasons[year - 1].cells_with(treatment)
    for obstacle in paint(edit plan, land, year, treatment, cells) { obstacles.add(obstacle) }
  }

  obstacles
}

pub fn erase(edit plan: Plan, year: Year, cells: [Cell]) {
  for cell in cells { plan.seasons[year].erase(cell) }
}
