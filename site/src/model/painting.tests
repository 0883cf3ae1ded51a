import ../test_helpers/samples { level }
import ./grid { cell_at }

// Cells along row 35, which is clear of every roadless area.
fn run_of(count: Int, from: Int = 0) -> List<Cell> {
  List.filled_by(count, i => cell_at(from + i, 35))
}

test "once a strip is too dear for a new cell, what's left can still upgrade a thinned one" {
  land = level(:brush)
  var plan = Plan.empty()
  expect paint(edit plan, land, 0, :thin, run_of(1, from: 45)).is_empty()
  expect paint(edit plan, land, 0, :clear, run_of(50)) == Set.of([Obstacle.over_budget])
  expect plan.seasons[0].cells_with(:clear).sorted() == run_of(39) + run_of(1, from: 45)
}

test "when the money won't repeat all of last year, the strongest work comes first" {
  land = level(:brush)
  var plan = Plan.empty()
  expect paint(edit plan, land, 0, :graze, run_of(8)).is_empty()
  expect paint(edit plan, land, 0, :clear, run_of(1, from: 8)).is_empty()
  expect paint(edit plan, land, 1, :clear, run_of(39, from: 20)).is_empty()
  expect repeat_last_year(edit plan, land, 1) == Set.of([Obstacle.over_budget])
  expect plan.seasons[1].cells_with(:clear).has(cell_at(8, 35))
  expect plan.seasons[1].cells_with(:graze) == []
}

test "when the money won't repeat all of last year, the cells that were painted first come first" {
  land = level(:brush)
  var plan = Plan.empty()
  for from in [0, 10, 1, 20] {
    expect paint(edit plan, land, 0, :clear, run_of(1, from: from)).is_empty()
  }

  expect paint(edit plan, land, 1, :clear, run_of(38, from: 30)).is_empty()
  expect repeat_last_year(edit plan, land, 1) == Set.of([Obstacle.over_budget])
  expect plan.seasons[1].cells_with(:clear)[38..] == run_of(1) + run_of(1, from: 10)
}
