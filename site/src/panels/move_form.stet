// Picks another year for an open job, and moves it there.
import ../model/plan { Year, year_count }
import ../state/document
import ../state/moving
import ../words
import ../work_list { Item }

// `on.done` is sent the job as it's now listed, or as it was if the list had fallen behind.
pub view MoveForm(job: Item, on.done: Item) {
  var picked: Year? = none
  var why_not = ""

  task forget_refusal {
    restart on @picked, document.plan

    @why_not = ""
  }

  fn confirm() {
    year = @picked else return
    match moving.move(job, year) {
      :moved(now) => on.done(now)
      :refused(refusal) => @why_not = words.not_moved(refusal, year)
      :out_of_date => on.done(job)
    }
  }

  <form class="move" on.submit={confirm()}>
    <label>
      "Move to"
      <select value={edit @picked}>
        <option value="">"Pick a year"</option>
        for year in 0..year_count {
          if year != job.year { <option value={year}>{words.year_name(year)}</option> }
        }
      </select>
    </label>
    <button
      disabled={@picked is none}
      on.click={if event.click_count > 0 { shield(event.client_x, event.client_y) }}
    >
      "Move job"
    </button>
    if @why_not != "" { <p class="refusal danger" role="alert">{@why_not}</p> }
  </form>
}

var shielded: (F64, F64)? = none

action shield(x: F64, y: F64) {
  restart if running

  @shielded = (x, y)
  await sleep(500ms)
  @shielded = none
}

// The job closes at the first half of a double click. This takes the second half, which would
// otherwise take the focus from the job's number.
pub view DoubleClickShield() {
  if @shielded is some((x, y)) {
    <div
      class="shield"
      style.left="{x}px"
      style.top="{y}px"
      on.mousedown={event.prevent_default()}
    ></div>
  }
}
