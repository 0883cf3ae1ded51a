// The costed work list, for the page and for a spreadsheet.
import csv
import fields
import ./words
import ./model/grid { Cell, cell_count, cells_a_hectare }
import ./model/jobs { charge_for, jobs_in }
import ./model/patches { middle_of, times_in }
import ./model/places { Area }
import ./model/plan { Plan, Year, yearly_budget }
import ./model/treatment { Treatment }
import ./model/worth { Worth }

pub type Hectares = Decimal(2)

// A `Job` as the page knows it, with its year, its number in the whole list and words for where it
// is. `middle` is one of its cells, by which the map can find it.
pub data ListedJob {
  number: Text,
  year: Year,
  year_name: Text,
  treatment: Treatment,
  location: Text,
  hectares: Hectares,
  cost: Int,
  cells: Area,
  middle: Cell,
}

pub ListedJob is fields.Fields

// This tells a plan's jobs apart. Unlike a job's number, it doesn't depend on the other jobs.
pub fn ListedJob.id(self) -> Int { @year * cell_count + @middle }

// What each job buys, by its id. A job that's still being worked out is missing.
pub type Worths = Map<Int, Worth>

// A row gives the area and the price of cells that get its treatment in its year.
pub spec fn ListedJob.is_true_of(self, plan: Plan) -> Bool {
  (every cell in @cells { plan.seasons[@year].work.get(cell) == @treatment })
    and @cost == @treatment.price * @cells.size
    and @hectares.units * cells_a_hectare == 100 * @cells.size
    and @year_name == "Year {@year + 1}"
    and @cells.has(@middle)
}

pub spec fn ListedJob.charge_for(self, year: Year, cell: Cell) -> Int {
  if @year == year { @treatment.price * times_in(@cells, cell) } else { 0 }
}

pub fn work_list(plan: Plan) -> List<ListedJob> {
  claim every i, job in result { job.number == "{i + 1}" and job.is_true_of(plan) }

  // The rows charge for a cell once in each year that it's treated, and in no other.
  claim every year: Year {
    every cell: Cell {
      result.sum(job => job.charge_for(year, cell)) == plan.seasons[year].price_of(cell)
    }
  }

  claim every year: Year {
    result.filter(job => job.year == year).sum(job => job.cost) == plan.seasons[year].cost()
  }

  claim every year: Year {
    result.filter(job => job.year == year).sum(job => job.cells.size)
      == plan.seasons[year].work.size
  }

  claim result.sum(job => job.cost) == plan.cost()
  claim result.sum(job => job.cells.size) == plan.seasons.sum(season => season.work.size)

  var jobs = List<ListedJob>()
  for year, season in plan.seasons {
    invariant every i, job in jobs { job.number == "{i + 1}" and job.is_true_of(plan) }
    invariant every other: Year {
      every cell: Cell {
        jobs.sum(job => job.charge_for(other, cell))
          == if other < year { plan.seasons[other].price_of(cell) } else { 0 }
      }
    }

    invariant every other: Year {
      jobs.filter(job => job.year == other).sum(job => job.cost)
        == if other < year { plan.seasons[other].cost() } else { 0 }
    }

    invariant every other: Year {
      jobs.filter(job => job.year == other).sum(job => job.cells.size)
        == if other < year { plan.seasons[other].work.size } else { 0 }
    }

    invariant jobs.sum(job => job.cost) == plan.seasons[..year].sum(it => it.cost())

    jobs.append(rows_for(plan, year, jobs.size))
  }

  jobs
}

// One year's rows, which are numbered on from those before them.
fn rows_for(plan: Plan, year: Year, rows_before: Size) -> List<ListedJob> {
  claim every i, job in result {
    job.number == "{rows_before + i + 1}" and job.year == year and job.is_true_of(plan)
  }

  claim every cell: Cell {
    result.sum(job => job.charge_for(year, cell)) == plan.seasons[year].price_of(cell)
  }

  claim result.sum(job => job.cost) == plan.seasons[year].cost()
  claim result.sum(job => job.cells.size) == plan.seasons[year].work.size

  jobs = jobs_in(plan.seasons[year])
  var listed = List<ListedJob>()
  for done, job in jobs {
    invariant listed.size == done
    invariant every cell: Cell {
      listed.sum(it => it.charge_for(year, cell)) == jobs[..done].sum(it => charge_for(it, cell))
    }

    invariant listed.sum(it => it.cost) == jobs[..done].sum(it => it.cost)
    invariant listed.sum(it => it.cells.size) == jobs[..done].sum(it => it.cells.size)

    middle = middle_of(job.cells)
    listed.push(ListedJob {
      number: "{rows_before + done + 1}",
      year,
      year_name: words.year_name(year),
      treatment: job.treatment,
      location: words.whereabouts(middle),
      hectares: Hectares.units(100 * job.cells.size / cells_a_hectare),
      cost: job.cost,
      cells: job.cells,
      middle,
    })
  }

  listed
}

pub data Total { hectares: Hectares, cost: Int }

pub fn total(jobs: [ListedJob]) -> Total {
  Total {
    hectares: Hectares.units(jobs.sum(job => job.hectares.units)),
    cost: jobs.sum(job => job.cost),
  }
}

pub fn subtotal(jobs: [ListedJob], year: Year) -> Total {
  total(jobs.filter(job => job.year == year))
}

// The subtotals and the total are what the plan costs, and the ground that it treats.
pub proof fn the_totals_are_the_plans(plan: Plan, year: Year) {
  spec jobs = work_list(plan)
  claim subtotal(jobs, year).cost == plan.seasons[year].cost() <= yearly_budget
  claim subtotal(jobs, year).hectares.units * cells_a_hectare == 100 * plan.seasons[year].work.size
  claim total(jobs).cost == plan.cost()
  claim total(jobs).hectares.units * cells_a_hectare
    == 100 * plan.seasons.sum(season => season.work.size)

  areas_add_up(jobs.filter(job => job.year == year))
}

proof fn areas_add_up(jobs: [ListedJob]) {
  require every job in jobs { job.hectares.units * cells_a_hectare == 100 * job.cells.size }

  claim jobs.sum(job => job.hectares.units) * cells_a_hectare
    == 100 * jobs.sum(job => job.cells.size)
}

const csv_heading =
  "Job,Year,Treatment,Where,Hectares,Cost ($),Minutes bought,Cost per minute ($),Helps\r\n"

spec fn csv_line(job: ListedJob, worths: Worths) -> [u8] {
  (minutes, price, helps): (Text, Text, Text) = match worths.get(job.id()) {
    none => ("", "", "")
    some(worth) if worth.minutes == 0 => ("0", "", "")
    some(worth) => (
      "{worth.minutes}",
      "{worth.cost_per_minute(job.cost) else 0}",
      words.places(worth.places_helped()),
    )
  }

  "{job.number},{job.year + 1},{job.treatment.label},{job.location},{job.hectares},{job.cost},{minutes},{price},{helps}\r\n".bytes
}

// A job's minutes, its cost per minute and the places that it helps.
fn worth_fields(job: ListedJob, worths: Worths) -> (Text, Text, Text) {
  worth = worths.get(job.id()) else return ("", "", "")
  price = worth.cost_per_minute(job.cost) else return ("0", "", "")
  ("{worth.minutes}", "{price}", words.places(worth.places_helped()))
}

pub fn as_csv(jobs: [ListedJob], worths: Worths) -> Text {
  // Apart from any quotes, it's the heading and then a line for each row.
  claim csv.appends_ignoring_quotes(
    result,
    "",
    csv_heading.bytes + jobs.flat_map(it => csv_line(it, worths)),
  )

  var out = csv.Writer.for_people(',')
  heading: List<Text> = [
    "Job",
    "Year",
    "Treatment",
    "Where",
    "Hectares",
    "Cost ($)",
    "Minutes bought",
    "Cost per minute ($)",
    "Helps",
  ]
  out.write_row(heading)
  prove csv.join_cells(heading, 9, ',') + "\r\n".bytes == csv_heading.bytes
  for done, job in jobs {
    invariant csv.appends_ignoring_quotes(
      out.pending_text(),
      "",
      csv_heading.bytes + jobs[..done].flat_map(it => csv_line(it, worths)),
    )

    spec before = out.pending_text()
    spec written = csv_heading.bytes + jobs[..done].flat_map(it => csv_line(it, worths))
    out.write_row(csv_cells(job, worths))
    proof appends_join(out.pending_text(), before, written, csv_line(job, worths))
  }

  out.take_text()
}

fn csv_cells(job: ListedJob, worths: Worths) -> List<Text> {
  claim csv.join_cells(result, result.size, ',') + "\r\n".bytes == csv_line(job, worths)

  (minutes, price, helps) = worth_fields(job, worths)
  [
    job.number,
    "{job.year + 1}",
    job.treatment.label,
    job.location,
    "{job.hectares}",
    "{job.cost}",
    minutes,
    price,
    helps,
  ]
}

proof fn appends_join(after: [u8], before: [u8], written: [u8], line: [u8]) {
  require csv.appends_ignoring_quotes(before, "", written)
    and csv.appends_ignoring_quotes(after, before, line)
  claim csv.appends_ignoring_quotes(after, "", written + line)
}
