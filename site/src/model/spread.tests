import random
import ../test_helpers/samples { level }
import ./grid { cell_at, column_of, row_of }
import ./land { Cover, fireproof }

test "on level grass in still air, fire takes 200 seconds a cell, or 282 on a diagonal" {
  land = level(:grass)
  fire = spread(land, land.wild_fuel(), :calm, cell_at(10, 10))
  expect fire.times[cell_at(10, 10)] == 0
  expect fire.times[cell_at(20, 10)] == 10 * 200
  expect fire.times[cell_at(20, 14)] == 6 * 200 + 4 * 282
  expect fire.route_to(cell_at(12, 12)) == [cell_at(10, 10), cell_at(11, 11), cell_at(12, 12)]
}

test "a strip whose cells touch only at their corners holds, until it has a gap" {
  land = level(:grass)
  var fuel = land.wild_fuel()
  for i in 0..=20 { fuel[cell_at(i, 20 - i)] = fireproof }
  held = spread(land, fuel, :west, cell_at(2, 2))
  for cell in 0..cell_count {
    expect (held.times[cell] < unreached) == (column_of(cell) + row_of(cell) < 20)
  }

  expect held.route_to(cell_at(30, 30)) == []

  // The fire then cuts diagonally across the corner of the gap.
  fuel[cell_at(4, 16)] = 200
  route = spread(land, fuel, :west, cell_at(2, 2)).route_to(cell_at(30, 30))
  expect route.has(cell_at(4, 15)) and route.has(cell_at(5, 16))
}

test "fire goes round the nearer end of a strip" {
  land = level(:grass)
  var fuel = land.wild_fuel()
  for row in 8..=20 { fuel[cell_at(15, row)] = fireproof }
  fire = spread(land, fuel, :calm, cell_at(10, 10))
  expect fire.times[cell_at(20, 10)] == 4 * 200 + 6 * 282
  expect fire.route_to(cell_at(20, 10)).has(cell_at(15, 7))
}

// Tries every step in the landscape, over and over, until none of them helps.
fn slow_times(land: Land, fuel: Fuel, wind: Wind, origin: Cell) -> List<Int> {
  var times = List.filled(cell_count, unreached), has_changed = true
  times[origin] = 0
  while has_changed {
    has_changed = false
    for from in 0..cell_count {
      if times[from] == unreached { continue }
      for heading in Direction.all {
        to = neighbor(from, heading) else continue
        time = times[from] + step_time(land, fuel, wind, from, to, heading)
        if time < times[to] { (times[to], has_changed) = (time, true) }
      }
    }
  }

  times
}

fn rough_ground(seed: u8) -> Land {
  var rng = random.new(seed), land = level(:grass)
  for cell in 0..cell_count {
    land.heights[cell] = rng.below(40)
    land.covers[cell] = Cover.all[rng.below(Cover.all.size)]
  }

  land
}

test "the search agrees with a slow one on rough ground" (seed: u8, wind: Wind, origin: Cell) {
  set_time_limit(120s)
  land = rough_ground(seed)
  fuel = land.wild_fuel()
  expect spread(land, fuel, wind, origin).times.map(time => Int(time))
    == slow_times(land, fuel, wind, origin)
}

test "a mended fire is the same as a new one" (
  seed: u8,
  wind: Wind,
  origin: Cell,
  cells: List<Cell>,
) {
  set_time_limit(120s)
  land = rough_ground(seed)
  var slower = land.wild_fuel()
  for cell in cells { slower[cell] = fireproof }
  var fire = spread(land, slower, wind, origin)
  hasten(land, land.wild_fuel(), wind, edit fire, slower, cells)
  expect fire.times == spread(land, land.wild_fuel(), wind, origin).times
}

test "a fire that was fenced in gets out when it's mended for a gap" {
  land = level(:grass)
  var fenced = land.wild_fuel()
  for i in 0..=20 { fenced[cell_at(i, 20 - i)] = fireproof }
  var fire = spread(land, fenced, :west, cell_at(2, 2)), gapped = copy fenced
  gapped[cell_at(4, 16)] = 200
  hasten(land, gapped, :west, edit fire, fenced, [cell_at(4, 16)])
  expect fire.times[cell_at(30, 30)] < unreached
  expect fire.times == spread(land, gapped, :west, cell_at(2, 2)).times
}
