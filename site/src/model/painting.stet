// Changes a plan by a whole stroke of cells at a time.
import ./grid { Cell }
import ./jobs { keep_jobs_in_order }
import ./land { Land }
import ./places { is_roadless }
import ./plan { Plan, Season, Year }
import ./treatment { Treatment, suits }

// Why a cell was left out of a stroke.
pub type Obstacle = over_budget | roadless | unsuited

pub fn can_treat(land: Land, cell: Cell, treatment: Treatment) -> Bool {
  not is_roadless(cell) and suits(treatment, land.covers[cell])
}

// The cell now has the treatment, unless it had a stronger one, or the money that's left won't do.
pub spec fn is_treated(after: Season, before: Season, cell: Cell, treatment: Treatment) -> Bool {
  if before.has_at_least(cell, treatment) or not after.can_afford(cell, treatment) {
    after.work.get(cell) == before.work.get(cell)
  } else {
    after.work.get(cell) == treatment
  }
}

pub spec fn is_painted(
  after: Season,
  before: Season,
  land: Land,
  treatment: Treatment,
  cells: [Cell],
) -> Bool {
  every cell: Cell {
    if cells.has(cell) and can_treat(land, cell, treatment) {
      is_treated(after, before, cell, treatment)
    } else {
      after.work.get(cell) == before.work.get(cell)
    }
  }
}

pub spec fn is_erased(after: Season, before: Season, cells: [Cell]) -> Bool {
  every cell: Cell {
    if cells.has(cell) {
      not after.work.has(cell)
    } else {
      after.work.get(cell) == before.work.get(cell)
    }
  }
}

// The obstacles are just those that kept one of these cells from the treatment.
pub spec fn are_to_blame(
  obstacles: Set<Obstacle>,
  season: Season,
  land: Land,
  treatment: Treatment,
  cells: [Cell],
) -> Bool {
  obstacles.has(:roadless) == (any cell in cells { is_roadless(cell) })
    and obstacles.has(:unsuited) == (any cell in cells {
      not is_roadless(cell) and not suits(treatment, land.covers[cell])
    })
    and obstacles.has(:over_budget) == (any cell in cells {
      can_treat(land, cell, treatment) and not season.has_at_least(cell, treatment)
    })
}

// Treats the cells in order, skipping any that can't be, and returns what got in the way.
pub fn paint(
  edit plan: Plan,
  land: Land,
  year: Year,
  treatment: Treatment,
  cells: [Cell],
) -> Set<Obstacle> {
  // Painting only ever adds to a plan, so by the guarantees it can't hasten a fire.
  claim plan.includes(old plan)
  claim plan.differs_only_in(year, old plan)
  claim plan.seasons[year].cost() >= (old plan).seasons[year].cost()
  claim is_painted(plan.seasons[year], (old plan).seasons[year], land, treatment, cells)
  claim are_to_blame(result, plan.seasons[year], land, treatment, cells)

  var obstacles = Set<Obstacle>()
  edit season = plan.seasons[year]
  for done, cell in cells {
    invariant is_painted(season, (old plan).seasons[year], land, treatment, cells[..done])
    invariant are_to_blame(obstacles, season, land, treatment, cells[..done])

    if not can_treat(land, cell, treatment) {
      obstacles.add(if is_roadless(cell) { :roadless } else { :unsuited })
    } else if not season.treat(cell, treatment) {
      obstacles.add(:over_budget)
    }
  }

  obstacles
}

// Nothing was added but the earlier work, and none of that was left out if it could be done and
// paid for.
spec fn is_repeated(after: Season, before: Season, land: Land, earlier: Season) -> Bool {
  every cell: Cell {
    if earlier.work.get(cell) is some(treatment) and can_treat(land, cell, treatment) {
      is_treated(after, before, cell, treatment)
    } else {
      after.work.get(cell) == before.work.get(cell)
    }
  }
}

// Adds the work of the year before to this one's, starting with the strongest treatment.
pub fn repeat_last_year(edit plan: Plan, land: Land, year: Year) -> Set<Obstacle> {
  claim plan.includes(old plan) and plan.differs_only_in(year, old plan)

  claim if year == 0 {
    identical(plan, old plan)
  } else {
    is_repeated(plan.seasons[year], (old plan).seasons[year], land, plan.seasons[year - 1])
  }

  // It says that the money ran out just when some work that could be done was left out.
  claim result.has(:over_budget)
    == (year > 0 and any cell: Cell {
      plan.seasons[year - 1].work.get(cell) is some(earlier)
        and can_treat(land, cell, earlier)
        and not plan.seasons[year].has_at_least(cell, earlier)
    })

  var obstacles = Set<Obstacle>()
  if year == 0 { return obstacles }
  untouched = copy plan.seasons[year]
  for left, treatment in reverse Treatment.all {
    invariant plan.differs_only_in(year, old plan)
    invariant every cell: Cell {
      if plan.seasons[year - 1].work.get(cell) is some(earlier)
          and Int(earlier) >= left
          and can_treat(land, cell, earlier) {
        is_treated(plan.seasons[year], (old plan).seasons[year], cell, earlier)
      } else {
        plan.seasons[year].work.get(cell) == (old plan).seasons[year].work.get(cell)
      }
    }

    invariant obstacles.has(:over_budget) == (any cell: Cell {
      plan.seasons[year - 1].work.get(cell) is some(earlier)
        and Int(earlier) >= left
        and can_treat(land, cell, earlier)
        and not plan.seasons[year].has_at_least(cell, earlier)
    })

    cells = plan.seasons[year - 1].cells_with(treatment)
    met = paint(edit plan, land, year, treatment, cells)
    spec had_run_out = obstacles.has(:over_budget)
    for obstacle in met {
      invariant obstacles.has(:over_budget)
        == (had_run_out or met.has(:over_budget) and not _rest.has(:over_budget))

      obstacles.add(obstacle)
    }
  }

  keep_jobs_in_order(edit plan.seasons[year], untouched)
  obstacles
}
