// Draws the work list's rows, a year at a time.
import icons { Icon }
import extra/data_table
import ../map/frame { bring_into_view }
import ../state/buying
import ../state/document
import ../state/editing
import ../state/viewing
import ../words
import ../work_list { ListedJob, subtotal }
import ./work_focus { drop_button_id, open_button_id, table_id }
import ./work_rows { Row, grouped_by }

fn show_on_map(job: ListedJob) {
  editing.choose_year(job.year)
  viewing.show_break(job.middle, none)
  bring_into_view(job.cells)
  viewing.return_to_map()
}

pub view WorkTable(table: data_table.table<Row>, on.open: ListedJob, on.drop: ListedJob) {
  <data_table.GroupedTable
    table={table}
    id={table_id}
    label="Work list"
    group_by={grouped_by}
    class="work-table"
    empty="There's no work yet. Whatever you paint on the map is costed here."
  >
    view cell(row, field) {
      job = row.job
      match field {
        "job.number" => <button
          id={open_button_id(job)}
          class="small open"
          aria-label="Open job {job.number}"
          data-tip="Open by place and year"
          on.click={on.open(job)}
        >
          {job.number}
        </button>
        "job.treatment" => <span class="treatment">
          <span class="swatch {job.treatment.name}"></span>{job.treatment.label}
        </span>
        "job.location" => <button
          class="link"
          data-tip="Show on the map"
          on.click={show_on_map(job)}
        >
          {job.location}
        </button>
        "job.cost" => "{words.dollars(job.cost)}"
        "minutes" => <Minutes minutes={row.minutes}/>
        "dearness" => if row.cost_per_minute is some(price) { "{words.dollars(price)}" }
        "helps" => "{row.helps}"
        "actions" => <button
          id={drop_button_id(job)}
          class="ghost icon small"
          aria-label="Drop job {job.number}"
          data-tip="Drop this job"
          on.click={on.drop(job)}
        >
          <Icon name={icons.trash_2}/>
        </button>
        else => "{table.cell_text(row, field)}"
      }
    }
    view subtotal(group, field) {
      first = table.rows_at(group.positions).first() else return
      in_year = subtotal(document.jobs, first.job.year)
      match field {
        "job.hectares" => "{in_year.hectares}"
        "job.cost" => "{words.dollars(in_year.cost)}"
        else => ""
      }
    }
  </data_table.GroupedTable>
}

view Minutes(minutes: Int?) {
  match minutes {
    none => <span class="muted">
      if buying.has_failed { "Not worked out" } else { "Working out…" }
    </span>
    some(0) => <strong class="buys-nothing">"Buys nothing"</strong>
    some(bought) => "{bought.with_commas()}"
  }
}
