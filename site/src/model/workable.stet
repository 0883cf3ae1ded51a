// Keeps a plan to the work that crews could do. Painting sees to that, but a saved plan may have
// been edited by hand, or made for another version of the valley.
import ./grid { Cell, cell_meters, squared_distance }
import ./land { Land }
import ./painting { can_treat, is_erased }
import ./places { Strike }
import ./plan { Plan, Season, Year, year_count }
import ./treatment { Treatment }

pub spec fn is_workable(plan: Plan, land: Land) -> Bool {
  every year: Year {
    every cell, treatment in plan.seasons[year].work { can_treat(land, cell, treatment) }
  }
}

// All of the plan's work that can be done, and none of the rest.
pub fn workable_part(take plan: Plan, land: Land) -> Plan {
  claim is_workable(result, land)
  claim every year: Year {
    every cell: Cell {
      result.seasons[year].work.get(cell) == workable_at((old plan).seasons[year], land, cell)
    }
  }

  for year in 0..year_count {
    invariant every other: Year {
      every cell: Cell {
        plan.seasons[other].work.get(cell)
          == if other < year {
            workable_at((old plan).seasons[other], land, cell)
          } else {
            (old plan).seasons[other].work.get(cell)
          }
      }
    }

    leave_out(edit plan, year, unworkable_cells(plan.seasons[year], land))
  }

  plan
}

// This is the one removal that doesn't keep the jobs in order: the year's last cell takes the place
// of each that goes. A saved plan has always been read that way, and is read afresh at each visit,
// so `Season.erase` here would change job numbers that a planner may already have printed.
fn leave_out(edit plan: Plan, year: Year, cells: [Cell]) {
  claim plan.differs_only_in(year, old plan)
  claim is_erased(plan.seasons[year], (old plan).seasons[year], cells)

  edit season = plan.seasons[year]
  for done, cell in cells {
    invariant is_erased(season, (old plan).seasons[year], cells[..done])

    season.swap_out(cell)
  }
}

spec fn workable_at(season: Season, land: Land, cell: Cell) -> Treatment? {
  treatment = try season.work.get(cell)
  if can_treat(land, cell, treatment) { treatment } else { none }
}

fn unworkable_cells(season: Season, land: Land) -> List<Cell> {
  claim every cell: Cell {
    result.has(cell)
      == (season.work.get(cell) is some(treatment) and not can_treat(land, cell, treatment))
  }

  var cells = List<Cell>()
  for cell, treatment in season.work {
    if not can_treat(land, cell, treatment) { cells.push(cell) }
  }

  cells
}

// This says again what can't be done, in the planner's words and not the code's.
pub proof fn no_work_is_where_it_cant_be(
  plan: Plan,
  land: Land,
  year: Year,
  cell: Cell,
  strike: Strike,
) {
  require is_workable(plan, land)

  spec work = plan.seasons[year].work.get(cell)
  spec cover = land.covers[cell]
  claim if cover is :homes | :water { work is none }
  claim if work == :graze { cover is :grass | :brush }
  claim if work == :thin { cover is :brush | :timber }
  claim if squared_distance(cell, strike.cell()) * cell_meters * cell_meters <= 400 * 400 {
    work is none
  }
}

// And nothing else is ruled out, so refusing all work wouldn't pass.
pub proof fn crews_can_work_everywhere_else(land: Land, cell: Cell) {
  require every strike: Strike {
    squared_distance(cell, strike.cell()) * cell_meters * cell_meters > 400 * 400
  }

  spec cover = land.covers[cell]
  claim if cover is :grass | :brush { can_treat(land, cell, :graze) }
  claim if cover is :brush | :timber { can_treat(land, cell, :thin) }
  claim if cover is :grass | :brush | :timber { can_treat(land, cell, :clear) }
}
