// Takes whole jobs off the plan, one at a time or by trimming.
import tasks
import worker
import ../model/plan { Plan }
import ../model/valley { valley }
import ../trim { Trimmed, trim }
import ../words
import ../work_list { ListedJob }
import ./document
import ./editing
import ./lines

// Returns false if the list was out of date.
pub fn drop(job: ListedJob) -> Bool {
  rest = document.plan.without(job.year, job.cells)
  if not editing.change_as_listed(it => it = rest) {
    lines.say(:failed_drop, words.too_late_to_drop)
    return false
  }

  lines.say(:drop, words.dropped(job))
  true
}

type Ending = finished(Trimmed) | overtaken | failed

pub action run_trim() {
  skip if running

  editing.move_on()
  plan = document.newest_plan()
  match await race(() => await trim_in_worker(plan), () => await change_from(plan)) {
    :finished(trimmed) if document.change_if_still(plan, it => it = trimmed.plan) =>
      lines.say(:trim, words.trimmed(trimmed.dropped.size, plan.cost() - trimmed.plan.cost()))
    :finished(_) | :overtaken => lines.say(:overtaken_trim, words.trim_overtaken)
    :failed => lines.say(:trim, words.trim_failed)
  }
}

fn trim_in_worker(plan: Plan) -> Ending {
  found = await tasks.isolated(() => await worker.run(() => trim(valley, plan))) catch _ { none }
  trimmed = found else return :failed

  // A stroke that's under way may be about to change the plan.
  await until editing.stroke is none
  :finished(trimmed)
}

fn change_from(plan: Plan) -> Ending {
  await until document.plan != plan
  :overtaken
}

pub fn stop_trim() {
  run_trim.stop()
  lines.say(:trim, words.trim_stopped)
}
