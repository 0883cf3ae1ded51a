import ../test_helpers/samples { level }
import ./grid { cell_at }
import ./land { Cover }

// A stroke along row 35, which is clear of every roadless area.
fn along(ink: Ink, width: Width, from: Int, to: Int, year: Year = 0) -> Stroke {
  var stroke = Stroke(ink, year, width, cell_at(from, 35))
  stroke.extend_to(cell_at(to, 35))
  stroke
}

test "a brush is round, and is cut off at the map's edge" {
  expect Width.all.map(width => footprint(cell_at(9, 9), width).size) == [1, 9, 21]
  expect footprint(0, :medium) == [0, 1, 96, 97]
}

test "going back and forth over the same ground costs no more" {
  var stroke = along(:treat(:graze), :medium, 10, 19)
  stroke.extend_to(cell_at(10, 35))
  once = stroke.applied_to(Plan.empty(), level(:grass))
  expect once.plan.cost() == 12 * 3 * 250 and once.obstacles.is_empty()
  expect stroke.applied_to(once.plan, level(:grass)).plan == once.plan
}

test "a strip stops where the money runs out" {
  outcome = along(:treat(:clear), :narrow, 60, 0).applied_to(Plan.empty(), level(:grass))
  expect outcome.plan.seasons[0].work.keys() == List.filled_by(40, i => cell_at(60 - i, 35))
  expect outcome.obstacles == Set.of([Obstacle.over_budget])
}

test "goats don't graze timber, grass isn't thinned, and homes and water are left alone" {
  var land = level(:grass)
  for i, cover in [Cover.grass, :brush, :timber, :homes, :water] {
    land.covers[cell_at(i, 35)] = cover
  }

  for (treatment, first, count) in [(Treatment.graze, 0, 2), (:thin, 1, 2), (:clear, 0, 3)] {
    outcome = along(:treat(treatment), :narrow, 0, 4).applied_to(Plan.empty(), land)
    expect outcome.plan.seasons[0].work.keys() == List.filled_by(count, i => cell_at(first + i, 35))
    expect outcome.obstacles == Set.of([Obstacle.unsuited])
  }
}

test "crews can't work within eight cells of a strike" {
  var stroke = Stroke(:treat(:clear), 0, :narrow, cell_at(11, 22))
  stroke.extend_to(cell_at(20, 22))
  outcome = stroke.applied_to(Plan.empty(), level(:grass))
  expect outcome.plan.seasons[0].work.keys() == [cell_at(20, 22)]
  expect outcome.obstacles == Set.of([Obstacle.roadless])
}

test "erasing takes only the work of its own year" {
  var plan = Plan.empty()
  for stroke in [
    along(:treat(:thin), :narrow, 0, 9),
    along(:treat(:thin), :narrow, 0, 9, year: 1),
    along(:erase, :narrow, 0, 3, year: 1),
  ] {
    plan = stroke.applied_to(plan, level(:brush)).plan
  }

  expect plan.seasons[0].cost() == 5000 and plan.seasons[1].cost() == 3000
}
