// Moves a job to another year.
import ../model/plan { Year }
import ../move { Refusal, with_job_moved }
import ../words
import ../work_list { Item, work_list }
import ./document
import ./editing
import ./lines

pub type Ending = moved(now: Item) | refused(Refusal) | out_of_date

pub fn move(job: Item, year: Year) -> Ending {
  listed = copy document.plan
  editing.move_on()

  // In a newer plan the job may have other cells, or be gone.
  var ending = Ending.out_of_date
  document.change(plan => {
    if plan != listed { return }
    plan = with_job_moved(plan, job, year) catch refusal {
      ending = :refused(refusal)
      return
    }

    now = work_list(plan).first_where(it => it.year == year and it.cells.has(job.middle))
      else panic("a moved job is in its new year")
    ending = :moved(now)
  })

  match ending {
    :moved(now) => lines.say(:move, words.moved(job, now, listed.cost() - document.plan.cost()))
    :out_of_date => lines.say(:move, words.too_late_to_move)
    :refused(_) => {}
  }

  ending
}
