// Keeps the keyboard's place in the work list when a job is dropped or moved.
import extra/data_table
import ../work_list { ListedJob }
import ./work_rows { Row }

pub const table_id: Literal = "work-list"

pub fn open_button_id(job: ListedJob) -> HtmlName { "open-{job.id()}" }

pub fn drop_button_id(job: ListedJob) -> HtmlName { "drop-{job.id()}" }

pub helper list_focus(table: data_table.table<Row>) {
  // This knows the key that the table draws a row by. That doesn't depend on the groups, so it's
  // spared working them out a second time.
  live lines = data_table.grouping(table, "")

  // The year's next job as the list is sorted, or else the one before.
  pub fn neighbor_of(job: ListedJob) -> ListedJob? {
    in_year = table.matching_rows().filter(row => row.job.year == job.year)
    at = try in_year.find_where(row => row.job.id() == job.id())
    (in_year.get(at + 1) else try in_year[..at].last()).job
  }

  // The keyboard goes to the job's number, or else stays on the list, as when its year is folded.
  pub fn follow(job: ListedJob) {
    Window.focus(table_id)
    position = table.records.find_where(row => row.job.id() == job.id()) else return

    // In a long list, a row isn't drawn until it's revealed.
    Window.reveal_row(table_id, @lines.key_of(:row(position)))
    Window.focus(open_button_id(job))
    Window.scroll_into_view(open_button_id(job))
  }
}
