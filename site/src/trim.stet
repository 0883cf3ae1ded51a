// Trims a plan of the jobs that buy nothing.
import ./model/grid { Cell }
import ./model/land { Land }
import ./model/places { Place }
import ./model/plan { Plan, Year }
import ./model/survey { Survey, less_work_never_raises_a_card }
import ./model/worth { Worth, no_minutes_means_no_figure }
import ./work_list { ListedJob, work_list }

pub data Trimmed { plan: Plan, dropped: List<ListedJob> }

// All of these jobs' cells have gone from their own years, and nothing else has changed.
spec fn lacks_just(rest: Plan, plan: Plan, jobs: [ListedJob]) -> Bool {
  every year: Year {
    every cell: Cell {
      rest.seasons[year].work.get(cell)
        == if jobs.any(job => job.year == year and job.cells.has(cell)) {
          none
        } else {
          plan.seasons[year].work.get(cell)
        }
    }
  }
}

spec fn has_same_cards(survey: Survey, other: Survey) -> Bool {
  every place: Place {
    every year: Year { survey.card(year, place) == other.card(year, place) }
  }
}

// These two speak of every survey of a plan, since each of them is proved to have its headlines.
spec fn has_same_headlines(land: Land, plan: Plan, other: Plan) -> Bool {
  every ours: Survey {
    every theirs: Survey {
      if ours.is_of(land, plan) and theirs.is_of(land, other) { has_same_cards(ours, theirs) }
    }
  }
}

spec fn buys_something(job: ListedJob, land: Land, plan: Plan) -> Bool {
  every whole: Survey {
    every rest: Survey {
      if whole.is_of(land, plan) and rest.is_of(land, plan.without(job.year, job.cells)) {
        not has_same_cards(whole, rest)
      }
    }
  }
}

// One pass is enough. A job that's kept can only buy more as others go, since the headlines stay
// as they were and there's less work left to cover for it.
pub fn trim(land: Land, plan: Plan) -> Trimmed {
  claim has_same_headlines(land, result.plan, plan)

  // Only whole jobs go. Each of the rest is all there, and buys something in the trimmed plan.
  claim lacks_just(result.plan, plan, result.dropped)
  claim every job in result.dropped { work_list(plan).has(job) }
  claim every job in work_list(plan) {
    result.dropped.has(job)
      or job.is_true_of(result.plan) and buys_something(job, land, result.plan)
  }

  var survey = Survey(land, plan), dropped = List<ListedJob>()
  spec first = survey
  listed = work_list(plan)
  jobs = dearest_first(listed)
  for done, job in jobs {
    invariant identical(survey.land, land) and has_same_cards(survey, first)
    invariant lacks_just(survey.plan, plan, dropped)

    // This is why no job has to be tried twice.
    invariant every tried in jobs[..done] {
      dropped.has(tried) or is_needed(tried, survey.plan, first)
    }

    rest = survey.without(job.year, job.cells)
    worth = Worth.between(survey, rest)
    proof no_minutes_means_no_figure(worth)
    if worth.minutes == 0 {
      prove every tried in jobs[..done] {
        dropped.has(tried) or is_needed(tried, rest.plan, first)
      } by {
        if not dropped.has(tried) { still_needed(tried, survey.plan, rest.plan, first) }
      }

      survey = rest
      dropped.push(job)
    } else {
      proof found_needed(job, survey, rest, first)
    }
  }

  proof same_cards_same_headlines(survey, first)
  prove every job in jobs { dropped.has(job) or buys_something(job, land, survey.plan) } by {
    if not dropped.has(job) { a_needed_job_buys_something(job, survey, first) }
  }

  prove every job in jobs { dropped.has(job) or job.is_true_of(survey.plan) } by {
    if not dropped.has(job) { the_rest_are_whole(job, dropped, listed, plan, survey.plan) }
  }

  Trimmed { plan: survey.plan, dropped }
}

// Of jobs that cost the same, the one that's later in the list comes first.
fn dearest_first(jobs: [ListedJob]) -> List<ListedJob> {
  claim is_permutation(result, jobs)
  claim every i in 1..result.size { result[i - 1].cost >= result[i].cost }

  jobs.sorted_by(job => job.cost).reversed()
}

// No part of the plan that lacks this job has all of the first survey's cards.
spec fn is_needed(job: ListedJob, plan: Plan, first: Survey) -> Bool {
  every less: Survey {
    if identical(less.land, first.land) and plan.without(job.year, job.cells).includes(less.plan) {
      not has_same_cards(less, first)
    }
  }
}

proof fn found_needed(job: ListedJob, survey: Survey, rest: Survey, first: Survey) {
  require identical(survey.land, first.land) and has_same_cards(survey, first)
  require rest.is_within(survey) and identical(rest.plan, survey.plan.without(job.year, job.cells))
  require not has_same_cards(rest, survey)
  claim is_needed(job, survey.plan, first)

  less_work_never_raises_a_card(rest, survey)
  prove every less: Survey {
    if less.is_within(rest) { not has_same_cards(less, first) }
  } by {
    less_work_never_raises_a_card(less, rest)
  }
}

proof fn still_needed(job: ListedJob, plan: Plan, rest: Plan, first: Survey) {
  require is_needed(job, plan, first) and plan.includes(rest)
  claim is_needed(job, rest, first)

  prove plan.without(job.year, job.cells).includes(rest.without(job.year, job.cells))
}

// Any two surveys of one plan agree.
proof fn same_plan_same_cards(survey: Survey) {
  claim every other: Survey {
    if other.is_of(survey.land, survey.plan) { has_same_cards(other, survey) }
  } by {
    less_work_never_raises_a_card(other, survey)
    less_work_never_raises_a_card(survey, other)
  }
}

proof fn same_cards_same_headlines(survey: Survey, first: Survey) {
  require identical(survey.land, first.land) and has_same_cards(survey, first)
  claim has_same_headlines(survey.land, survey.plan, first.plan)

  same_plan_same_cards(survey)
  same_plan_same_cards(first)
}

proof fn a_needed_job_buys_something(job: ListedJob, survey: Survey, first: Survey) {
  require identical(survey.land, first.land) and has_same_cards(survey, first)
  require is_needed(job, survey.plan, first)
  claim buys_something(job, survey.land, survey.plan)

  same_plan_same_cards(survey)
}

// A cell is only charged once a year, so no job that went had a cell of one that stayed.
proof fn the_rest_are_whole(
  job: ListedJob,
  dropped: [ListedJob],
  listed: [ListedJob],
  plan: Plan,
  rest: Plan,
) {
  require lacks_just(rest, plan, dropped) and listed.has(job) and not dropped.has(job)
  require (every gone in dropped { listed.has(gone) })
    and every it in listed { it.is_true_of(plan) }
  require every cell: Cell {
    listed.sum(it => it.charge_for(job.year, cell)) == plan.seasons[job.year].price_of(cell)
  }

  claim job.is_true_of(rest)

  prove every gone in dropped {
    every cell in job.cells { not (gone.year == job.year and gone.cells.has(cell)) }
  } by {
    two_charges_add_up(listed, job, gone, job.year, cell)
  }
}

proof fn two_charges_add_up(
  jobs: [ListedJob],
  one: ListedJob,
  other: ListedJob,
  year: Year,
  cell: Cell,
) {
  require jobs.has(one) and jobs.has(other) and one != other
  claim jobs.sum(it => it.charge_for(year, cell))
    >= one.charge_for(year, cell) + other.charge_for(year, cell)
}
