import random
import ../test_helpers/samples { level }
import ./grid { cell_at }
import ./painting { repeat_last_year }
import ./plan { Plan }
import ./stroke { Ink, Stroke, Width }

test "a job is one treatment of one patch" {
  var season = copy Plan.empty().seasons[0]
  expect jobs_in(season) == []
  for cell in [1, 2, 9] { expect season.treat(cell, :graze) }
  for cell in [3, 4] { expect season.treat(cell, :clear) }
  expect jobs_in(season) == [
    Job { treatment: :clear, cells: [3, 4], cost: 4000 },
    Job { treatment: :graze, cells: [1, 2], cost: 500 },
    Job { treatment: :graze, cells: [9], cost: 250 },
  ]
}

// For each job, its treatment and the earliest of the jobs before that it carries on. A new job
// counts as coming after them all. The jobs have kept their order just when this is sorted.
fn places_carried_on(after: Season, before: Season) -> List<(Int, Int)> {
  earlier = jobs_in(before)
  jobs_in(after).map(now => {
    place = earlier.find_where(it => {
      it.treatment == now.treatment and it.cells.any(cell => now.cells.has(cell))
    })

    (-Int(now.treatment), place else earlier.size)
  })
}

// The strokes are short and share a small patch of brush, so jobs often split, join and replace
// one another. Each year starts as an earlier version may have saved it, in no order.
test "no stroke or repeated year changes the order of the jobs that remain" (seed: u16) {
  land = level(:brush)
  var rng = random.new(seed), plan = Plan.empty()
  for _ in 0..40 {
    cell = cell_at(rng.below(12), 32 + rng.below(6))
    _ = plan.seasons[rng.below(2)].treat(cell, Treatment.all[rng.below(3)])
  }

  for _ in 0..30 {
    before = copy plan
    if rng.below(10) == 0 {
      _ = repeat_last_year(edit plan, land, 1)
    } else {
      ink = [Ink.erase, :erase, :treat(:graze), :treat(:thin), :treat(:clear)][rng.below(5)]
      (column, row) = (rng.below(12), 32 + rng.below(6))
      var stroke = Stroke(ink, rng.below(2), Width.all[rng.below(6) / 5], cell_at(column, row))
      stroke.extend_to(cell_at(column + rng.below(3), row + rng.below(3)))
      plan = stroke.applied_to(plan, land).plan
    }

    for year in 0..2 {
      places = places_carried_on(plan.seasons[year], before.seasons[year])
      expect places == places.sorted()
    }
  }
}
