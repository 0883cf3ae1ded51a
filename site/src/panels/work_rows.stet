// What the work list's table holds: a row for each job, and its columns.
import fields
import extra/data_table
import ../model/plan { yearly_budget }
import ../state/buying
import ../state/document
import ../words
import ../work_list { ListedJob, Worths }

// The figures are blank until the job has been worked out. `dearness` is what the cost per minute
// sorts by, since a job that buys nothing has none.
pub data Row {
  job: ListedJob,
  minutes: Int? = none,
  cost_per_minute: Int? = none,
  dearness: Int? = none,
  helps: Text = "",
}

pub Row is fields.Fields

// No job costs more than a year's budget, so one that buys nothing comes out the dearest.
fn row_for(job: ListedJob, worths: Worths) -> Row {
  worth = worths.get(job.id()) else return Row { job }
  price = worth.cost_per_minute(job.cost)
    else return Row { job, minutes: 0, dearness: yearly_budget + 1 }
  Row {
    job,
    minutes: worth.minutes,
    cost_per_minute: price,
    dearness: price,
    helps: words.places(worth.places_helped()),
  }
}

pub live rows = {
  worths = buying.worths
  document.jobs.map(job => row_for(job, worths))
}

pub const grouped_by = "job.year_name"

pub const columns: List<data_table.Column> = [
  data_table.column("job.number", "Job", width: 48),
  data_table.column(grouped_by, "Year", hidden: true),
  data_table.column("job.treatment", "Treatment", width: 110, cell_class: "card-top"),
  data_table.column("job.location", "Where", cell_class: "wrap"),
  data_table.column("job.hectares", "Hectares", width: 78, numeric: true),
  data_table.column("job.cost", "Cost", width: 64, numeric: true),
  data_table.column("minutes", "Minutes bought", width: 94, numeric: true),
  data_table.column("dearness", "Cost per minute", width: 78, numeric: true),
  data_table.column("helps", "Helps", sortable: false, cell_class: "wrap"),
  data_table.actions_column("Drop", width: 48),
]
