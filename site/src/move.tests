import random
import ./model/example { example }
import ./model/grid { Cell, cell_at }
import ./model/treatment { Treatment }
import ./work_list { work_list }

type Work = (Year, Treatment, List<Cell>)

// The work is painted in this order.
fn plan_of(entries: [Work]) -> Plan {
  var plan = Plan.empty()
  for (year, treatment, cells) in entries {
    for cell in cells { _ = plan.seasons[year].treat(cell, treatment) }
  }

  plan
}

fn listed(plan: Plan) -> List<Text> {
  work_list(plan).map(job => {
    cells = job.cells.sorted().map(cell => "{cell}")
    "{job.year} {job.treatment.name} {cells.join(",")}"
  })
}

fn with_first_job_moved(plan: Plan, year: Year) -> Plan {
  with_job_moved(plan, work_list(plan)[0], year)
}

test "a moved job is the last of its treatment in its new year, and the others keep their order" {
  plan = plan_of([(0, :thin, [7, 8, 5, 1, 3]), (1, :graze, [20]), (1, :thin, [30, 10])])
  expect listed(with_first_job_moved(plan, 1))
    == ["0 thin 5", "0 thin 1", "0 thin 3", "1 thin 30", "1 thin 10", "1 thin 7,8", "1 graze 20"]
}

test "a job joins work of its treatment that it touches or overlaps, and is charged once" {
  plan = plan_of([(0, :thin, [5, 6, 7]), (1, :thin, [7, 20, 4])])
  moved = with_first_job_moved(plan, 1)
  expect listed(moved) == ["1 thin 4,5,6,7", "1 thin 20"] and moved.cost() == 2500
}

test "a job that replaces weaker work still comes last, and what's left of that keeps its place" {
  plan = plan_of([(0, :clear, [5]), (1, :graze, [5, 20, 6, 4]), (1, :clear, [30])])
  expect listed(with_first_job_moved(plan, 1))
    == ["1 clear 30", "1 clear 5", "1 graze 6", "1 graze 4", "1 graze 20"]
}

test "one cell of stronger work keeps a job out of a year" {
  plan = plan_of([(0, :graze, [5, 6, 7]), (1, :thin, [7])])
  expect with_first_job_moved(plan, 1) fails Refusal.stronger_work
}

test "a move can spend a year's last dollar, counting what it replaces, and no more" {
  full: List<Work> = [(0, :clear, [5, 6]), (1, :clear, List.filled_by(38, i => Cell(10 + i)))]
  expect with_first_job_moved(plan_of(full + [(1, :graze, [6])]), 1).cost() == 80_000
  expect with_first_job_moved(plan_of(full + [(1, :graze, [7])]), 1) fails Refusal.over_budget(250)
}

// The first two years have work on a small patch of ground, so that jobs often touch and overlap.
// The second also has enough elsewhere to be near its budget.
fn crowded_plan(seed: u16) -> Plan {
  var rng = random.new(seed)
  var plan = plan_of([(1, :clear, List.filled_by(27 + rng.below(6), i => cell_at(i, 60)))])
  for _ in 0..40 {
    cell = cell_at(rng.below(7), rng.below(4))
    _ = plan.seasons[rng.below(2)].treat(cell, Treatment.all[rng.below(3)])
  }

  plan
}

// Tries the README's rules on one move, with the work written out as plain rows.
fn check_move(plan: Plan, job: ListedJob, year: Year) {
  rows_of = plan.seasons.map(season => season.work.map((cell, treatment) => (cell, treatment)))
  var expected = copy rows_of
  for changed in [job.year, year] { expected[changed].retain(row => not job.cells.has(row.0)) }
  expected[year] += job.cells.map(cell => (cell, job.treatment))
  excess = expected[year].sum(row => row.1.price) - 80_000
  if rows_of[year].any(row => job.cells.has(row.0) and Int(row.1) > Int(job.treatment)) {
    expect with_job_moved(plan, job, year) fails Refusal.stronger_work
    return
  }

  moved = with_job_moved(plan, job, year) catch refusal {
    expect excess > 0 and refusal == :over_budget(excess)
    return
  }

  expect moved.seasons.map(season => season.work) == expected.map(rows => Map.of_pairs(rows))

  // Each job takes the place of the first old one that it carries on, or else comes last.
  before = work_list(plan)
  places = work_list(moved).map(now => {
    earlier = before.find_where(it => {
      (it.year, it.treatment) == (now.year, now.treatment)
        and it.cells.any(cell => now.cells.has(cell))
    })

    (now.year, -Int(now.treatment), earlier else before.size)
  })

  expect places == places.sorted()
}

test "each move between two crowded years keeps the rules for moving a job" (seed: u16) {
  plan = crowded_plan(seed)
  for job in work_list(plan) { check_move(plan, job, 1 - job.year) }
}

test "so does each move of each of the example's jobs" {
  for job in work_list(example) {
    for year in 0..10 {
      if year != job.year { check_move(example, job, year) }
    }
  }
}
