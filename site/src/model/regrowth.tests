import ../test_helpers/samples { level }
import ./land { fireproof }

test "a strip does nothing before it's cut, stops fire that year, and then grows back" {
  var plan = Plan.empty()
  expect plan.seasons[2].treat(7, :clear)
  paces = List.filled_by(8, year => Int(fuel_in(level(:grass), plan, year)[7]))
  expect paces == [200, 200, fireproof, 1550, 1100, 650, 200, 200]
  expect fuel_in(level(:grass), plan, 2)[8] == 200
}

test "grazing an old strip doesn't undo it, and counts once the strip has faded" {
  var plan = Plan.empty()
  expect plan.seasons[0].treat(7, :clear)
  expect plan.seasons[1].treat(7, :graze) and plan.seasons[3].treat(7, :graze)
  expect pace_in(:grass, plan, 7, 1) == 1550
  expect pace_in(:grass, plan, 7, 3) == 800
}

test "a cell's remnant is the work that slows fire the most" {
  var plan = Plan.empty()
  expect plan.seasons[1].treat(7, :thin) and plan.seasons[2].treat(7, :graze)
  expect remnant(:brush, plan, 7, 0) is none
  expect remnant(:brush, plan, 7, 2) == Remnant { treatment: :thin, done: 1, years_left: 4 }
  expect remnant(:brush, plan, 7, 6) is none
}
