import ./model/example { example }
import ./model/valley { valley }
import ./test_helpers/plans { minutes_bought, plan_of_strips, scattered_plan, twin_strips }
import ./test_helpers/reference

fn numbers(jobs: [ListedJob]) -> List<Text> { jobs.map(job => job.number) }

test "only job 14 goes from the example, and a second trim finds nothing" {
  set_time_limit(120s)
  trimmed = trim(valley, example)
  expect numbers(trimmed.dropped) == ["14"] and trimmed.plan.cost() == 261_750
  expect trim(valley, trimmed.plan) == Trimmed { plan: trimmed.plan, dropped: [] }
}

test "an empty plan has nothing to trim" {
  expect trim(valley, Plan.empty()) == Trimmed { plan: Plan.empty(), dropped: [] }
}

test "of two jobs that cover for each other and cost the same, the later one goes" {
  trimmed = trim(valley, plan_of_strips(twin_strips))
  expect trimmed.plan == plan_of_strips(twin_strips[..1]) and minutes_bought(trimmed.plan) == [3]
}

test "of two jobs that cover for each other, the dearer one goes" {
  plan = plan_of_strips(twin_strips + [[(71, 42)]])
  expect work_list(plan).map(job => job.cost) == [16_000, 14_000] and minutes_bought(plan) == [0, 0]
  trimmed = trim(valley, plan)
  expect trimmed.plan == plan_of_strips(twin_strips[1..]) and minutes_bought(trimmed.plan) == [3]
}

test "job 10 counts as higher than job 9" {
  job = work_list(plan_of_strips(twin_strips))[0]
  jobs =
    [("8", 500), ("9", 250), ("10", 250)].map(((number, cost)) => ListedJob { ..job, number, cost })
  expect numbers(dearest_first(jobs)) == ["8", "10", "9"]
}

// Picks the next job afresh each time, and runs the second model on all that would be left.
fn slow_trim(jobs: [ListedJob]) -> List<ListedJob> {
  var kept = jobs.list(), untried = jobs.list()
  while untried.max_by(job => (job.cost, job.number.size, job.number[..])) is some(found) {
    job = copy found
    untried.retain(other => other != job)
    rest = kept.filter(other => other != job)
    if reference.minutes_by_year(rest) == reference.minutes_by_year(kept) { kept = rest }
  }

  kept
}

test "a trim leaves the jobs that the second model does, whole and in order, and all buy time" {
  set_time_limit(240s)
  plan = scattered_plan(u8(each(0..6)))
  trimmed = trim(valley, plan).plan
  expect work_list(trimmed).map(job => (job.year, job.treatment, job.cells))
    == slow_trim(work_list(plan)).map(job => (job.year, job.treatment, job.cells))
  expect minutes_bought(trimmed).all(minutes => minutes > 0)
}
