import ./plan { Plan }

test "a job is one treatment of one patch" {
  var season = copy Plan.empty().seasons[0]
  expect jobs_in(season) == []
  for cell in [1, 2, 9] { expect season.treat(cell, :graze) }
  for cell in [3, 4] { expect season.treat(cell, :clear) }
  expect jobs_in(season) == [
    Job { treatment: :clear, cells: [3, 4], cost: 4000 },
    Job { treatment: :graze, cells: [1, 2], cost: 500 },
    Job { treatment: :graze, cells: [9], cost: 250 },
  ]
}
