// The costed work list, for the page and for a spreadsheet.
import csv
import fields
import ./words
import ./model/grid { Cell, cell_count, cells_a_hectare }
import ./model/jobs { charge_for, jobs_in }
import ./model/patches { middle_of, times_in }
import ./model/places { Area }
import ./model/plan { Plan, Year, yearly_budget }
import ./model/treatment { Treatment }
import ./model/worth { Worth }

pub type Hectares = Decimal(2)

// `middle` is one of the job's cells, by which the map can find it.
pub data Item {
  number: Text,
  year: Year,
  year_name: Text,
  treatment: Treatment,
  location: Text,
  hectares: Hectares,
  cost: Int,
  cells: Area,
  middle: Cell,
}

pub Item is fields.Fields

// This tells a plan's jobs apart. Unlike a job's number, it doesn't depend on the other jobs.
pub fn Item.id(self) -> Int { @year * cell_count + @middle }

// What each job buys, by its id. A job that's still being worked out is missing.
pub type Worths = Map<Int, Worth>

// A row gives the area and the price of cells that get its treatment in its year.
pub spec fn Item.is_true_of(self, plan: Plan) -> Bool {
  (every cell in @cells { plan.seasons[@year].work.get(cell) == @treatment })
    and @cost == @treatment.price * @cells.size
    and @hectares.units * cells_a_hectare == 100 * @cells.size
    and @year_name == "Year {@year + 1}"
    and @cells.has(@middle)
}

pub spec fn Item.charge_for(self, year: Year, cell: Cell) -> Int {
  if @year == year { @treatment.price * times_in(@cells, cell) } else { 0 }
}

pub fn work_list(plan: Plan) -> List<Item> {
  claim every i, item in result { item.number == "{i + 1}" and item.is_true_of(plan) }

  // The rows charge for a cell once in each year that it's treated, and in no other.
  claim every year: Year {
    every cell: Cell {
      result.sum(item => item.charge_for(year, cell)) == plan.seasons[year].price_of(cell)
    }
  }

  claim every year: Year {
    result.filter(item => item.year == year).sum(item => item.cost) == plan.seasons[year].cost()
  }

  claim every year: Year {
    result.filter(item => item.year == year).sum(item => item.cells.size)
      == plan.seasons[year].work.size
  }

  claim result.sum(item => item.cost) == plan.cost()
  claim result.sum(item => item.cells.size) == plan.seasons.sum(season => season.work.size)

  var items = List<Item>()
  for year, season in plan.seasons {
    invariant every i, item in items { item.number == "{i + 1}" and item.is_true_of(plan) }
    invariant every other: Year {
      every cell: Cell {
        items.sum(item => item.charge_for(other, cell))
          == if other < year { plan.seasons[other].price_of(cell) } else { 0 }
      }
    }

    invariant every other: Year {
      items.filter(item => item.year == other).sum(item => item.cost)
        == if other < year { plan.seasons[other].cost() } else { 0 }
    }

    invariant every other: Year {
      items.filter(item => item.year == other).sum(item => item.cells.size)
        == if other < year { plan.seasons[other].work.size } else { 0 }
    }

    invariant items.sum(item => item.cost) == plan.seasons[..year].sum(it => it.cost())

    items.append(rows_for(plan, year, items.size))
  }

  items
}

// One year's rows, which are numbered on from those before them.
fn rows_for(plan: Plan, year: Year, rows_before: Size) -> List<Item> {
  claim every i, item in result {
    item.number == "{rows_before + i + 1}" and item.year == year and item.is_true_of(plan)
  }

  claim every cell: Cell {
    result.sum(item => item.charge_for(year, cell)) == plan.seasons[year].price_of(cell)
  }

  claim result.sum(item => item.cost) == plan.seasons[year].cost()
  claim result.sum(item => item.cells.size) == plan.seasons[year].work.size

  jobs = jobs_in(plan.seasons[year])
  var items = List<Item>()
  for done, job in jobs {
    invariant items.size == done
    invariant every cell: Cell {
      items.sum(item => item.charge_for(year, cell)) == jobs[..done].sum(it => charge_for(it, cell))
    }

    invariant items.sum(item => item.cost) == jobs[..done].sum(it => it.cost)
    invariant items.sum(item => item.cells.size) == jobs[..done].sum(it => it.cells.size)

    middle = middle_of(job.cells)
    items.push(Item {
      number: "{rows_before + done + 1}",
      year,
      year_name: words.year_name(year),
      treatment: job.treatment,
      location: words.whereabouts(middle),
      hectares: Hectares.units(100 * job.cells.size / cells_a_hectare),
      cost: job.cost,
      cells: job.cells,
      middle,
    })
  }

  items
}

pub data Total { hectares: Hectares, cost: Int }

pub fn total(items: [Item]) -> Total {
  Total {
    hectares: Hectares.units(items.sum(item => item.hectares.units)),
    cost: items.sum(item => item.cost),
  }
}

pub fn subtotal(items: [Item], year: Year) -> Total {
  total(items.filter(item => item.year == year))
}

// The subtotals and the total are what the plan costs, and the ground that it treats.
pub proof fn the_totals_are_the_plans(plan: Plan, year: Year) {
  spec items = work_list(plan)
  claim subtotal(items, year).cost == plan.seasons[year].cost() <= yearly_budget
  claim subtotal(items, year).hectares.units * cells_a_hectare == 100 * plan.seasons[year].work.size
  claim total(items).cost == plan.cost()
  claim total(items).hectares.units * cells_a_hectare
    == 100 * plan.seasons.sum(season => season.work.size)

  areas_add_up(items.filter(item => item.year == year))
}

proof fn areas_add_up(items: [Item]) {
  require every item in items {
    item.hectares.units * cells_a_hectare == 100 * item.cells.size
  }

  claim items.sum(item => item.hectares.units) * cells_a_hectare
    == 100 * items.sum(item => item.cells.size)
}

const csv_heading =
  "Job,Year,Treatment,Where,Hectares,Cost ($),Minutes bought,Cost per minute ($),Helps\r\n"

spec fn csv_line(item: Item, worths: Worths) -> [u8] {
  (minutes, price, helps): (Text, Text, Text) = match worths.get(item.id()) {
    none => ("", "", "")
    some(worth) if worth.minutes == 0 => ("0", "", "")
    some(worth) => (
      "{worth.minutes}",
      "{worth.cost_per_minute(item.cost) else 0}",
      words.places(worth.places_helped()),
    )
  }

  "{item.number},{item.year + 1},{item.treatment.label},{item.location},{item.hectares},{item.cost},{minutes},{price},{helps}\r\n".bytes
}

// A job's minutes, its cost per minute and the places that it helps.
fn worth_fields(item: Item, worths: Worths) -> (Text, Text, Text) {
  worth = worths.get(item.id()) else return ("", "", "")
  price = worth.cost_per_minute(item.cost) else return ("0", "", "")
  ("{worth.minutes}", "{price}", words.places(worth.places_helped()))
}

pub fn as_csv(items: [Item], worths: Worths) -> Text {
  // Apart from any quotes, it's the heading and then a line for each row.
  claim csv.appends_ignoring_quotes(
    result,
    "",
    csv_heading.bytes + items.flat_map(it => csv_line(it, worths)),
  )

  var out = csv.Writer.for_people(',')
  heading: List<Text> = [
    "Job",
    "Year",
    "Treatment",
    "Where",
    "Hectares",
    "Cost ($)",
    "Minutes bought",
    "Cost per minute ($)",
    "Helps",
  ]
  out.write_row(heading)
  prove csv.join_cells(heading, 9, ',') + "\r\n".bytes == csv_heading.bytes
  for done, item in items {
    invariant csv.appends_ignoring_quotes(
      out.pending_text(),
      "",
      csv_heading.bytes + items[..done].flat_map(it => csv_line(it, worths)),
    )

    spec before = out.pending_text()
    spec written = csv_heading.bytes + items[..done].flat_map(it => csv_line(it, worths))
    out.write_row(csv_cells(item, worths))
    proof appends_join(out.pending_text(), before, written, csv_line(item, worths))
  }

  out.take_text()
}

fn csv_cells(item: Item, worths: Worths) -> List<Text> {
  claim csv.join_cells(result, result.size, ',') + "\r\n".bytes == csv_line(item, worths)

  (minutes, price, helps) = worth_fields(item, worths)
  [
    item.number,
    "{item.year + 1}",
    item.treatment.label,
    item.location,
    "{item.hectares}",
    "{item.cost}",
    minutes,
    price,
    helps,
  ]
}

proof fn appends_join(after: [u8], before: [u8], written: [u8], line: [u8]) {
  require csv.appends_ignoring_quotes(before, "", written)
    and csv.appends_ignoring_quotes(after, before, line)
  claim csv.appends_ignoring_quotes(after, "", written + line)
}
