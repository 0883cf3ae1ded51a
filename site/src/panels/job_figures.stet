// An open job: what it buys by place and year, and the form that moves it.
import fields
import extra/data_table
import widgets/dialog
import ../model/places { Place }
import ../model/plan { Year, year_count }
import ../model/worth { Figure, Worth }
import ../state/buying
import ../state/document
import ../words
import ../work_list { ListedJob }
import ./move_form { MoveForm }

// `id` is that of the job that's open, if one is. It closes after a move, and `on.done` is then as
// for `MoveForm`.
pub view OpenJob(edit id: Int?, on.done: ListedJob) {
  live opened = document.jobs.first_where(job => job.id() == @id)

  // If another tab takes the open job away, it shouldn't spring open when it comes back.
  task forget_opened {
    run while @opened is none

    @id = none
  }

  if @opened is some(job) {
    <JobFigures
      job={job}
      on.close={@id = none}
      on.done={
        @id = none
        on.done(value)
      }
    />
  }
}

view JobFigures(job: ListedJob, on.close, on.done: ListedJob) {
  <dialog.Dialog class="job-figures" aria-label="Job {job.number}" on.close={on.close()}>
    <h2>"Job {job.number}"</h2>
    <p>
      "{job.treatment.label} in {job.year_name}, {job.location}, for {words.dollars(job.cost)}."
    </p>
    <MoveForm job={job} on.done={on.done(value)}/>
    if buying.worths.get(job.id()) is some(worth) {
      <p class="verdict">
        if worth.cost_per_minute(job.cost) is some(price) {
          "Buys {worth.minutes.with_noun("minute", "minutes")}, at {words.dollars(price)} a minute."
        } else {
          "Buys nothing."
        }
      </p>
      <p class="caption">"The minutes that each place's worst case would lose without this job."</p>
      <FigureTable worth={worth}/>
    } else if buying.has_failed {
      <p class="verdict">"Its figures couldn't be worked out."</p>
    } else {
      <p class="verdict">"Working out what it buys…"</p>
    }
    <footer><button autofocus on.click={on.close()}>"Close"</button></footer>
  </dialog.Dialog>
}

// `index` is the place's position in `Place.all`.
data Row { index: Int, place: Text }
Row is fields.Fields

view FigureTable(worth: Worth) {
  live rows = Place.all.map(place => Row { index: Int(place), place: place.label })
  live columns = [data_table.column("place", "Place", sortable: false, width: 96)] + List.filled_by(
    year_count,
    year => data_table.column(
      "{year}",
      words.year_name(year),
      sortable: false,
      width: 58,
      numeric: true,
      has_data: false,
    ),
  )
  live table = data_table.table(@rows, row => row.place, @columns, is_paged: false)

  <data_table.Table
    table={@table}
    label="Minutes bought"
    cards={false}
    class="figure-table pin-first"
  >
    view cell(row, field) {
      if field.to_int() is some(year) {
        <Bought figure={worth.at(Place.all[row.index], Year(year))}/>
      } else {
        "{row.place}"
      }
    }
  </data_table.Table>
}

view Bought(figure: Figure) {
  <span class={if figure.minutes == 0 { "muted" } else { "bought" }}>
    {figure.minutes.with_commas()}
  </span>
  if figure.is_held_off { <small>" Held off"</small> }
}
