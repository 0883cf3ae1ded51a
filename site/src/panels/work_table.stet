// The work list, a year at a time.
import fields
import icons { Icon }
import extra/data_table
import ../map/frame { bring_into_view }
import ../model/plan { yearly_budget }
import ../state/buying
import ../state/document
import ../state/dropping
import ../state/editing
import ../state/viewing
import ../words
import ./job_figures { JobFigures }
import ./work_heading { WorkHeading }
import ../work_list { ListedJob, Worths, subtotal }

// The two numbers are what the table sorts by. They're none until the job has been worked out.
data Row { job: ListedJob, minutes: Int?, dearness: Int? }
Row is fields.Fields

// No job costs more than a year's budget, so one that buys nothing comes out the dearest.
fn row_for(job: ListedJob, worths: Worths) -> Row {
  worth = worths.get(job.id()) else return Row { job, minutes: none, dearness: none }
  Row {
    job,
    minutes: worth.minutes,
    dearness: worth.cost_per_minute(job.cost) else yearly_budget + 1,
  }
}

fn show_on_map(job: ListedJob) {
  editing.choose_year(job.year)
  viewing.show_break(job.middle, none)
  bring_into_view(job.cells)
  viewing.return_to_map()
}

pub view WorkTable() {
  var opened_id: Int? = none

  live rows = {
    worths = buying.worths
    document.jobs.map(job => row_for(job, worths))
  }

  live columns = [
    data_table.column("job.number", "Job", width: 48),
    data_table.column("job.year_name", "Year", hidden: true),
    data_table.column("job.treatment", "Treatment", width: 110, cell_class: "card-top"),
    data_table.column("job.location", "Where", cell_class: "wrap"),
    data_table.column("job.hectares", "Hectares", width: 78, numeric: true),
    data_table.column("job.cost", "Cost", width: 64, numeric: true),
    data_table.column("minutes", "Minutes bought", width: 94, numeric: true),
    data_table.column("dearness", "Cost per minute", width: 78, numeric: true),
    data_table.column("helps", "Helps", cell_class: "wrap", has_data: false),
    data_table.actions_column("Drop", width: 48),
  ]
  live table = data_table.table(@rows, row => "{row.job.id()}", @columns, is_paged: false)
  live opened = document.jobs.first_where(job => job.id() == @opened_id)

  // If another tab takes the open job away, it shouldn't spring open when it comes back.
  task forget_opened {
    run while @opened is none

    @opened_id = none
  }

  // The keyboard goes on to the year's next job, or else to the one before.
  fn drop(job: ListedJob) {
    ids = @table.matching_rows().filter(row => row.job.year == job.year).map(row => row.job.id())
    if dropping.drop(job) and ids.find(job.id()) is some(at) {
      neighbor = ids.get(at + 1) else ids[..at].last() else return
      Window.focus("drop-{neighbor}")
    }
  }

  // The keyboard follows the job, or else stays on the list, as when the new year is folded. In a
  // long list, the job's row isn't drawn until it's revealed, by the key that the table gives it.
  fn follow(job: ListedJob) {
    @opened_id = none
    Window.focus("work-list")
    Window.reveal_row("work-list", "row {job.id()}")
    Window.focus("open-{job.id()}")
    Window.scroll_into_view("open-{job.id()}")
  }

  <WorkHeading/>
  <data_table.GroupedTable
    table={@table}
    id="work-list"
    label="Work list"
    group_by="job.year_name"
    class="work-table"
    empty="There's no work yet. Whatever you paint on the map is costed here."
  >
    view cell(row, field) {
      job = row.job
      match field {
        "job.number" => <button
          id="open-{job.id()}"
          class="small open"
          aria-label="Open job {job.number}"
          data-tip="Open by place and year"
          on.click={@opened_id = job.id()}
        >
          {job.number}
        </button>
        "job.treatment" => <span class="treatment">
          <span class="swatch {job.treatment.name}"></span>{job.treatment.label}
        </span>
        "job.location" => <button
          class="link"
          data-tip="Show on the map"
          on.click={show_on_map(job)}
        >
          {job.location}
        </button>
        "job.cost" => "{words.dollars(job.cost)}"
        "minutes" => <Minutes minutes={row.minutes}/>
        "dearness" => if buying.worths.get(job.id())?.cost_per_minute(job.cost) is some(price) {
          "{words.dollars(price)}"
        }
        "helps" => if buying.worths.get(job.id()) is some(worth) {
          "{words.places(worth.places_helped())}"
        }
        "actions" => <button
          id="drop-{job.id()}"
          class="ghost icon small"
          aria-label="Drop job {job.number}"
          data-tip="Drop this job"
          on.click={drop(job)}
        >
          <Icon name={icons.trash_2}/>
        </button>
        else => "{@table.cell_text(row, field)}"
      }
    }
    view subtotal(group, field) {
      first = @table.rows_at(group.positions).first() else return
      in_year = subtotal(document.jobs, first.job.year)
      match field {
        "job.hectares" => "{in_year.hectares}"
        "job.cost" => "{words.dollars(in_year.cost)}"
        else => ""
      }
    }
  </data_table.GroupedTable>
  if @opened is some(job) {
    <JobFigures job={job} on.close={@opened_id = none} on.done={follow(value)}/>
  }
}

view Minutes(minutes: Int?) {
  match minutes {
    none => <span class="muted">
      if buying.has_failed { "Not worked out" } else { "Working out…" }
    </span>
    some(0) => <strong class="buys-nothing">"Buys nothing"</strong>
    some(bought) => "{bought.with_commas()}"
  }
}
