// Works out what each job buys, a job at a time, so that the list can fill in as it goes.
import ./model/forecast { minutes }
import ./model/land { Land }
import ./model/outlook { headline_in }
import ./model/places { Place }
import ./model/plan { Plan, Year }
import ./model/survey { Survey }
import ./model/worth { Worth }
import ./work_list { ListedJob, work_list }

pub type Appraisal { survey: Survey, waiting: List<ListedJob> }

pub fn Appraisal.new(land: Land, plan: Plan) -> Appraisal {
  claim result.survey.is_of(land, plan)
  claim result.waiting == work_list(plan).reversed()

  Appraisal { survey: Survey(land, plan), waiting: work_list(plan).reversed() }
}

// The next job in the list's order, with what it buys.
pub fn Appraisal.next(edit self) -> (ListedJob, Worth)? {
  spec land = (old @survey).land
  spec plan = (old @survey).plan
  claim identical(@survey, old @survey)
  claim if result is some((job, _)) {
    old @waiting == @waiting + [job]
  } else {
    old @waiting.is_empty()
  }

  // Dropping the job lowers each card by exactly its figure, which is never negative.
  claim if result is some((job, worth)) {
    worth.is_never_negative() and every place: Place {
      every year: Year {
        worth.at(place, year).minutes
          == minutes(headline_in(land, plan, year, place).planned)
            - minutes(headline_in(land, plan.without(job.year, job.cells), year, place).planned)
      }
    }
  }

  job = try @waiting.pop()
  (job, Worth.between(@survey, @survey.without(job.year, job.cells)))
}
