// Picks another year for an open job, and moves it there.
import ../double_clicks
import ../model/plan { Year, year_count }
import ../state/document
import ../state/moving
import ../words
import ../work_list { ListedJob }

// `on.done` is sent the job as it's now listed, or as it was if the list had fallen behind.
pub view MoveForm(job: ListedJob, on.done: ListedJob) {
  var picked: Year? = none
  var why_not = ""

  task forget_refusal {
    restart on @picked, document.plan

    @why_not = ""
  }

  fn confirm() {
    year = @picked else return
    match moving.move(job, year) {
      :moved(now) => on.done(now)
      :refused(refusal) => @why_not = words.not_moved(refusal, year)
      :out_of_date => on.done(job)
    }
  }

  <form class="move" on.submit={confirm()}>
    <label>
      "Move to"
      <select value={edit @picked}>
        <option value="">"Pick a year"</option>
        for year in 0..year_count {
          if year != job.year { <option value={year}>{words.year_name(year)}</option> }
        }
      </select>
    </label>
    <button
      disabled={@picked is none}
      on.click={if event.click_count > 0 { double_clicks.shield(event.client_x, event.client_y) }}
    >
      "Move job"
    </button>
    if @why_not != "" { <p class="refusal danger" role="alert">{@why_not}</p> }
  </form>
}
