// Trims a plan of the jobs that buy nothing.
import ./model/land { Land }
import ./model/plan { Plan }
import ./model/survey { Survey }
import ./model/worth { Worth }
import ./work_list { Item, work_list }

pub data Trimmed { plan: Plan, dropped: List<Item> }

// One pass is enough. A job that's kept can only buy more as others go, since the headlines stay
// as they were and there's less work left to cover for it.
pub fn trim(land: Land, plan: Plan) -> Trimmed {
  var survey = Survey(land, plan), dropped = List<Item>()
  for job in dearest_first(work_list(plan)) {
    rest = survey.without(job.year, job.cells)
    if Worth.between(survey, rest).minutes == 0 {
      survey = rest
      dropped.push(job)
    }
  }

  Trimmed { plan: survey.plan, dropped }
}

// Of jobs that cost the same, the one that's later in the list comes first.
fn dearest_first(jobs: [Item]) -> List<Item> { jobs.sorted_by(job => job.cost).reversed() }
