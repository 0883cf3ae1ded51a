// Works out what each job buys, a job at a time, so that the list can fill in as it goes.
import ./model/land { Land }
import ./model/plan { Plan }
import ./model/survey { Survey }
import ./model/worth { Worth }
import ./work_list { Item, work_list }

pub type Appraisal { survey: Survey, waiting: List<Item> }

pub fn Appraisal.new(land: Land, plan: Plan) -> Appraisal {
  Appraisal { survey: Survey(land, plan), waiting: work_list(plan).reversed() }
}

// The next job in the list's order, with what it buys.
pub fn Appraisal.next(edit self) -> (Item, Worth)? {
  job = try @waiting.pop()
  (job, Worth.between(@survey, @survey.without(job.year, job.cells)))
}
