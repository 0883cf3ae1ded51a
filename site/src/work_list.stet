// The costed work list, for the page and for a spreadsheet.
import csv
import fields
import ./words
import ./model/grid { Cell, cells_a_hectare }
import ./model/jobs { jobs_in }
import ./model/patches { middle_of }
import ./model/plan { Plan, Year }
import ./model/treatment { Treatment }

pub type Hectares = Decimal(2)

// `middle` is one of the job's cells, by which the map can find it.
pub data Item {
  number: Text,
  year: Year,
  year_name: Text,
  treatment: Treatment,
  location: Text,
  hectares: Hectares,
  cost: Int,
  middle: Cell,
}

pub Item is fields.Fields

pub fn work_list(plan: Plan) -> List<Item> {
  var items = List<Item>()
  for year, season in plan.seasons {
    for job in jobs_in(season) {
      middle = middle_of(job.cells)
      items.push(Item {
        number: "{items.size + 1}",
        year,
        year_name: words.year_name(year),
        treatment: job.treatment,
        location: words.whereabouts(middle),
        hectares: Hectares.units(100 * job.cells.size / cells_a_hectare),
        cost: job.cost,
        middle,
      })
    }
  }

  items
}

pub fn as_csv(items: [Item]) -> Text {
  var out = csv.Writer.for_people(',')
  out.write_row(["Job", "Year", "Treatment", "Where", "Hectares", "Cost ($)"])
  for item in items {
    out.write_row([
      item.number,
      "{item.year + 1}",
      item.treatment.label,
      item.location,
      "{item.hectares}",
      "{item.cost}",
    ])
  }

  out.take_text()
}
