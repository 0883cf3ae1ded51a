import ../test_helpers/samples { level }
import ./forecast { arrival }
import ./grid { cell_at, rows }
import ./land { Pace, fireproof }
import ./line { line }
import ./places { Place, Strike }
import ./spread { spread }
import ./valley { valley }

// A fire at (10, 10) on level grass in still air meets one break, which has this pace.
fn passage_past(from: Cell, to: Cell, pace: Pace) -> Passage {
  land = level(:grass)
  var fuel = land.wild_fuel()
  for cell in line(from, to) { fuel[cell] = pace }
  [cells] = breaks_in(land, fuel) else panic("a line is one break")
  origin = cell_at(10, 10)
  passage(
    land,
    cells,
    spread(land, fuel, :calm, origin),
    spread(land, land.wild_fuel(), :calm, origin),
  )
}

test "fire goes around a short strip, and is latest right behind its middle" {
  :by(detour) = passage_past(cell_at(15, 7), cell_at(15, 13), fireproof) else panic("it has ends")
  expect not detour.goes_through
  expect detour.route.first() == cell_at(10, 10) and detour.route.last() == cell_at(16, 10)

  // That's four diagonals and a straight step to the end, a diagonal round it, and three steps
  // back.
  expect detour.delay == Delay { planned: 5 * 282 + 4 * 200, wild: 6 * 200 }
}

test "fire burns through a long, weak break, even one whose cells touch only at their corners" {
  :by(straight) = passage_past(cell_at(15, 0), cell_at(15, rows - 1), 600) else panic("it burns")
  expect straight.goes_through and straight.delay.planned - straight.delay.wild >= 400
  :by(slanted) = passage_past(cell_at(0, 31), cell_at(31, 0), 210) else panic("it burns")
  expect slanted.goes_through
}

test "a strip from edge to edge holds" {
  expect passage_past(cell_at(0, 31), cell_at(31, 0), fireproof) == :holds
}

test "a strip in the far corner shelters nothing" {
  expect passage_past(cell_at(95, 63), cell_at(95, 63), fireproof) == :shelters_nothing
}

test "water isn't a break" {
  expect breaks_in(level(:water), level(:water).wild_fuel()) == []
}

test "a cell is behind a slanting strip if the untreated fire would squeeze through to it" {
  land = level(:grass)
  strip: Area = [cell_at(15, 16), cell_at(16, 15)]
  lee = lee_of(land, strip, Set.of(strip), spread(land, land.wild_fuel(), :calm, cell_at(10, 10)))
  expect lee.has(cell_at(16, 16)) and not lee.has(cell_at(15, 15))
}

test "a ring shuts fire out of its middle, though fire goes around to its far side" {
  land = level(:grass)
  var fuel = land.wild_fuel()
  ring: Area = [cell_at(15, 9), cell_at(14, 10), cell_at(16, 10), cell_at(15, 11)]
  for cell in ring { fuel[cell] = fireproof }
  origin = cell_at(10, 10)
  wild = spread(land, land.wild_fuel(), :calm, origin)
  :holds_some(detour) =
    passage(land, ring, spread(land, fuel, :calm, origin), wild) else panic("it's closed")
  expect not detour.goes_through and detour.route.last() == cell_at(17, 10)
  expect detour.delay == Delay { planned: 4 * 282 + 3 * 200, wild: 7 * 200 }
}

// The map's corner has a pond on one side and a break of one cell, with this pace, on the other.
fn passage_by_pond(pace: Pace) -> Passage {
  var land = level(:grass)
  land.covers[cell_at(1, 0)] = :water
  var fuel = land.wild_fuel()
  fuel[cell_at(0, 1)] = pace
  origin = cell_at(10, 10)
  passage(
    land,
    [cell_at(0, 1)],
    spread(land, fuel, :calm, origin),
    spread(land, land.wild_fuel(), :calm, origin),
  )
}

test "a break that's tied to water shelters what lies behind the corner where they touch" {
  expect passage_by_pond(fireproof) == :holds
  :by(detour) = passage_by_pond(400) else panic("it burns")
  expect detour.goes_through and not detour.route.has(cell_at(0, 1))
  expect detour.delay == Delay { planned: 9 * 282 + 2 * 282, wild: 10 * 282 }
}

test "a cleared cell that buys Quail Hollow over two minutes isn't said to shelter nothing" {
  var fuel = valley.wild_fuel()
  fuel[cell_at(18, 32)] = fireproof
  planned = spread(valley, fuel, :northeast, Strike.lookout.cell())
  wild = spread(valley, valley.wild_fuel(), :northeast, Strike.lookout.cell())
  homes = Place.quail_hollow.cells()
  expect arrival(planned, homes) > arrival(wild, homes) + 120
  expect passage(valley, [cell_at(18, 32)], planned, wild) is :by(_)
}
