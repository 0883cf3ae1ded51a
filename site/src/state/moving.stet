// Moves a job to another year.
import ../model/plan { Year }
import ../move { Refusal, with_job_moved }
import ../words
import ../work_list { ListedJob }
import ./document
import ./editing
import ./lines

pub type Ending = moved(now: ListedJob) | refused(Refusal) | out_of_date

pub fn move(job: ListedJob, year: Year) -> Ending {
  old_cost = document.plan.cost()
  is_moved = editing.change_as_listed(it => it = with_job_moved(it, job, year)) catch refusal {
    return :refused(refusal)
  }

  if not is_moved {
    lines.say(:move, words.too_late_to_move)
    return :out_of_date
  }

  now = document.jobs.first_where(it => it.year == year and it.cells.has(job.middle))
    else panic("a moved job is in its new year")
  lines.say(:move, words.moved(job, now, old_cost - document.plan.cost()))
  :moved(now)
}
