// What's above the work list: its total, its buttons, and a line about what's going on.
import browser
import icons { Icon }
import ../state/buying
import ../state/document
import ../state/dropping
import ../state/lines
import ../words
import ../work_list { as_csv, total, work_list }

fn download() {
  jobs = work_list(document.newest_plan())
  Files.download(File([as_csv(jobs, buying.worths)], "work-list.csv"))
}

pub view WorkHeading() {
  live whole = total(document.jobs)

  <div class="table-heading">
    <p class="total">
      <strong>{words.dollars(@whole.cost)}</strong>
      " for {document.jobs.size.with_noun("job", "jobs")}, treating {@whole.hectares} ha"
    </p>
    <div class="buttons">
      <TrimButton has_jobs={not document.jobs.is_empty()}/>
      <button class="small" disabled={document.jobs.is_empty()} on.click={download()}>
        <Icon name={icons.download}/>
        "Download CSV"
      </button>
      <button class="small" disabled={document.jobs.is_empty()} on.click={Window.print()}>
        <Icon name={icons.printer}/>"Print"
      </button>
    </div>
  </div>
  <p class="caption">
    "A job's minutes are what the seven places would lose without it, over all ten years. Only their "
    "worst cases count. Jobs lean on each other and cover for each other, so minutes have no total."
    <span class="hint">
      " Open a job by its number to see them by place and year, or to move it."
    </span>
  </p>
  <div class="goings-on">
    <p class="news" role="status">
      {if dropping.run_trim.running { "Trimming…" } else { lines.news }}
    </p>
    <Progress/>
  </div>
}

// It's one button, so that it keeps the focus. A double click would start a trim only to stop it.
view TrimButton(has_jobs: Bool) {
  <button
    class="small"
    disabled={not has_jobs}
    data-tip={if dropping.run_trim.running { none } else { "Drop the jobs that buy nothing" }}
    on.click={
      if event.click_count > 1 { return }
      if dropping.run_trim.running { dropping.stop_trim() } else { dropping.run_trim() }
    }
  >
    if dropping.run_trim.running {
      <span class="spinner" aria-hidden="true"></span>"Stop trim"
    } else {
      <Icon name={icons.scissors}/>"Trim"
    }
  </button>
}

view Progress() {
  live jobs_left = document.jobs.size - buying.worths.size

  <p class="progress">
    if buying.has_failed {
      <span class="danger" role="alert">
        "The jobs' figures couldn't be worked out. Reload the page to try again."
      </span>
    } else if @jobs_left > 0 {
      "Working out the figures: {@jobs_left.with_commas()} left"
    }
  </p>
}
