// Moves a whole job to another year.
import ./model/grid { Cell }
import ./model/jobs { keep_jobs_in_order }
import ./model/land { Land }
import ./model/plan { Plan, Season, Year, yearly_budget }
import ./model/workable { is_workable }
import ./work_list { ListedJob }

pub type Refusal = stronger_work | over_budget(excess: Int)

spec fn has_stronger_work(season: Season, job: ListedJob) -> Bool {
  any cell in job.cells {
    season.work.get(cell) is some(there) and Int(there) > Int(job.treatment)
  }
}

// What a year would cost if each of the job's cells were charged at the job's price.
spec fn cost_with(season: Season, job: ListedJob) -> Int {
  season.cost()
    + Set.of(job.cells).map(cell => cell).sum(cell => job.treatment.price - season.price_of(cell))
}

// As in painting, the job takes the place of weaker work, and no cell is charged twice.
pub fn with_job_moved(plan: Plan, job: ListedJob, year: Year) -> Plan {
  require year != job.year

  // It's refused only for stronger work in the way, or for want of money.
  claim fails
    == (has_stronger_work(plan.seasons[year], job)
      or cost_with(plan.seasons[year], job) > yearly_budget)

  // All of the job's cells leave the old year and get its treatment in the new. No other changes.
  claim if succeeds {
    every cell: Cell {
      if job.cells.has(cell) {
        not result.seasons[job.year].work.has(cell)
          and result.seasons[year].work.get(cell) == job.treatment
      } else {
        result.seasons[job.year].work.get(cell) == plan.seasons[job.year].work.get(cell)
          and result.seasons[year].work.get(cell) == plan.seasons[year].work.get(cell)
      }
    }
  }

  claim if succeeds {
    every other: Year {
      other == year or other == job.year or identical(result.seasons[other], plan.seasons[other])
    }
  }

  // No ground in the new year is left with less than it had, and no work lands where crews can't
  // go.
  claim if succeeds { result.seasons[year].includes(plan.seasons[year]) }
  claim if succeeds and job.is_true_of(plan) {
    every land: Land {
      if is_workable(plan, land) { is_workable(result, land) }
    }
  }

  var moved = plan.without(job.year, job.cells)
  moved.seasons[year] = with_whole(plan.seasons[year], job)
  keep_jobs_in_order(edit moved.seasons[year], plan.seasons[year])
  moved
}

fn with_whole(season: Season, job: ListedJob) -> Season {
  claim fails == (has_stronger_work(season, job) or cost_with(season, job) > yearly_budget)
  claim if succeeds {
    every cell: Cell {
      result.work.get(cell)
        == if job.cells.has(cell) { some(job.treatment) } else { season.work.get(cell) }
    }
  }

  cells = Set.of(job.cells).map(cell => cell)
  if cells.any(cell => season.price_of(cell) > job.treatment.price) { fail Refusal.stronger_work }

  cost = season.cost() + cells.sum(cell => job.treatment.price - season.price_of(cell))
  if cost > yearly_budget { fail Refusal.over_budget(cost - yearly_budget) }

  var after = copy season
  for done, cell in cells {
    invariant after.cost()
      == season.cost() + cells[..done].sum(it => job.treatment.price - season.price_of(it))
    invariant every other: Cell {
      after.work.get(other)
        == if cells[..done].has(other) { some(job.treatment) } else { season.work.get(other) }
    }

    prove not cells[..done].has(cell)
    prove season.price_of(cell) <= job.treatment.price
    prove cells[done + 1..].sum(it => job.treatment.price - season.price_of(it)) >= 0
    prove after.can_afford(cell, job.treatment)
    _ = after.treat(cell, job.treatment)
    prove after.work.get(cell) == job.treatment
  }

  after
}
