// The work list's tab, which ties its table to what can be done with a job.
import extra/data_table
import ../state/dropping
import ../work_list { ListedJob }
import ./job_figures { OpenJob }
import ./work_focus { drop_button_id, list_focus }
import ./work_heading { WorkHeading }
import ./work_rows { columns }
import ./work_table { WorkTable }

pub view WorkReport() {
  var opened_id: Int? = none

  live table = data_table.table(work_rows.rows, row => "{row.job.id()}", columns, is_paged: false)
  live focus = list_focus(@table)

  fn drop(job: ListedJob) {
    neighbor = @focus.neighbor_of(job)
    if dropping.drop(job) and neighbor is some(next) { Window.focus(drop_button_id(next)) }
  }

  <WorkHeading/>
  <WorkTable table={@table} on.open={@opened_id = value.id()} on.drop={drop(value)}/>
  <OpenJob id={edit @opened_id} on.done={@focus.follow(value)}/>
}
