import ../test_helpers/samples { level }
import ./grid { cell_at }

test "the last cell takes the place of one that's left out of a saved plan, as it always has" {
  var land = level(:grass), plan = Plan.empty()
  cells = [0, 2, 4, 6, 8].map(column => cell_at(column, 35))
  for cell in cells { expect plan.seasons[3].treat(cell, :clear) }
  expect workable_part(plan, land).seasons[3].work.keys() == cells

  for flooded in cells[..2] { land.covers[flooded] = :water }
  expect workable_part(plan, land).seasons[3].work.keys() == [cells[4], cells[3], cells[2]]
}
