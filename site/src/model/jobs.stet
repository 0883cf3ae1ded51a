// Divides a year's work into jobs, each of which is one treatment of one patch of ground.
import ./grid { Cell }
import ./patches { patches, times_in }
import ./places { Area }
import ./plan { Season }
import ./treatment { Treatment }

// The work list gives each of these a year and a number, as a `ListedJob`.
pub type Job { pub readonly treatment: Treatment, pub readonly cells: Area, pub readonly cost: Int }
  claim @cost == @treatment.price * @cells.size

pub spec fn Job.is_part_of(self, season: Season) -> Bool {
  every cell in @cells { season.work.get(cell) == @treatment }
}

pub spec fn charge_for(job: Job, cell: Cell) -> Int {
  job.treatment.price * times_in(job.cells, cell)
}

// The jobs come in the order that they're numbered: strips, thinning and then grazing, and each of
// those by where their first cells are in `season.work`.
pub fn jobs_in(season: Season) -> List<Job> {
  // The jobs charge for each treated cell exactly once, at its own price, and for no other cell.
  claim every cell: Cell {
    result.sum(job => charge_for(job, cell)) == season.price_of(cell)
  }

  claim result.sum(job => job.cost) == season.cost()
  claim result.sum(job => job.cells.size) == season.work.size
  claim every job in result { job.is_part_of(season) }

  jobs_with(season, :clear) + jobs_with(season, :thin) + jobs_with(season, :graze)
}

// A job that loses its first cell could fall behind newer ones, and work that takes a cell over
// could come ahead of older ones. This gives each job the place of the earliest that it carries on
// from `before`, and puts new ones last.
pub fn keep_jobs_in_order(edit season: Season, before: Season) {
  claim every cell: Cell { season.work.get(cell) == (old season).work.get(cell) }
  claim season.cost() == (old season).cost()

  // Work on fresh ground is last already.
  if before.work.all((cell, treatment) => season.work.get(cell) == treatment) { return }

  listed = jobs_in(before).flat_map(job => job.cells)
  season.put_first(listed.filter(cell => season.work.get(cell) == before.work.get(cell)))
}

fn jobs_with(season: Season, treatment: Treatment) -> List<Job> {
  claim every cell: Cell {
    result.sum(job => charge_for(job, cell))
      == if season.work.get(cell) == treatment { treatment.price } else { 0 }
  }

  claim result.sum(job => job.cost)
    == treatment.price * season.work.values().count(it => it == treatment)

  claim result.sum(job => job.cells.size) == season.work.values().count(it => it == treatment)
  claim every job in result { job.is_part_of(season) }

  treated = season.cells_with(treatment)
  found = patches(treated)
  var jobs = List<Job>()
  for done, cells in found {
    invariant jobs.sum(job => job.cells.size) == found[..done].sum(patch => patch.size)
    invariant jobs.sum(job => job.cost) == treatment.price * found[..done].sum(patch => patch.size)
    invariant every cell: Cell {
      jobs.sum(job => charge_for(job, cell))
        == treatment.price * found[..done].sum(patch => times_in(patch, cell))
    }

    jobs.push(Job { treatment, cells, cost: treatment.price * cells.size })
  }

  jobs
}
