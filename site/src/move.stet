// Moves a whole job to another year.
import ./model/jobs { jobs_in }
import ./model/plan { Plan, Season, Year, yearly_budget }
import ./work_list { Item }

pub type Refusal = stronger_work | over_budget(excess: Int)

// As in painting, the job takes the place of weaker work, and no cell is charged twice.
pub fn with_job_moved(plan: Plan, job: Item, year: Year) -> Plan {
  require year != job.year

  var moved = plan.without(job.year, job.cells)
  moved.seasons[year] = in_order(with_whole(plan.seasons[year], job), plan.seasons[year], job)
  moved
}

fn with_whole(season: Season, job: Item) -> Season {
  cells = Set.of(job.cells).map(cell => cell)
  if cells.any(cell => season.price_of(cell) > job.treatment.price) { fail Refusal.stronger_work }

  cost = season.cost() + cells.sum(cell => job.treatment.price - season.price_of(cell))
  if cost > yearly_budget { fail Refusal.over_budget(cost - yearly_budget) }

  var after = copy season
  for cell in cells { _ = after.treat(cell, job.treatment) }
  after
}

// Jobs are numbered by their first cells. Left alone, a cell that the job took from weaker work
// would put it ahead of older jobs, and the job that lost the cell could fall behind newer ones.
fn in_order(take after: Season, before: Season, job: Item) -> Season {
  gained = job.cells.filter(cell => before.work.get(cell) != job.treatment)
  for cell in jobs_in(before).flat_map(other => other.cells) + gained { after.put_last(cell) }
  after
}
