test "a cell that's treated again in the same year is charged once, for its strongest treatment" {
  var season = Season {}
  for treatment in [Treatment.graze, :graze, :thin, :graze] { expect season.treat(7, treatment) }
  expect season.cost() == 500 and season.work.get(7) == :thin
  season.erase([7])
  expect season.cost() == 0
}

test "the budget can be spent to the last dollar, and no further" {
  var season = Season {}
  for cell in 0..40 { expect season.treat(cell, :clear) }
  expect not season.treat(40, :graze)
  expect season.treat(0, :clear)
  expect season.cost() == 80_000
}

test "a cell is charged again in another year" {
  var plan = Plan.empty()
  expect plan.seasons[0].treat(7, :thin) and plan.seasons[3].treat(7, :thin)
  expect plan.cost() == 1000
  expect json.decode<Plan>(json.encode(plan)) == plan
}

test "a saved year that's over budget isn't read" {
  entries = List.filled_by(41, cell => "[{cell},\"clear\"]")
  expect json.try_decode<Season>(`{"work":[` + entries[..40].join(",") + "]}") is not none
  expect json.try_decode<Season>(`{"work":[` + entries.join(",") + "]}") is none
}

test "a saved year that lists a cell twice isn't read" {
  expect json.try_decode<Season>(`{"work":[[7,"graze"],[7,"clear"]]}`) is none
}

test "taking cells out of a year leaves the rest in order, and the other years alone" {
  var plan = Plan.empty()
  for cell in [5, 1, 9, 3, 7] {
    expect plan.seasons[2].treat(cell, :graze) and plan.seasons[3].treat(cell, :graze)
  }

  rest = plan.without(2, [1, 5])
  expect rest.seasons[2].work.keys() == [9, 3, 7] and rest.seasons[3] == plan.seasons[3]
}
