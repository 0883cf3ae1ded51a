import ../test_helpers/samples { level }
import ./grid { neighbor }

const start = cell_at(10, 10)

fn time_toward(heading: Direction, land: Land, fuel: Fuel, wind: Wind = :calm) -> Seconds {
  to = neighbor(start, heading) else panic("the start is far from the edge")
  step_time(land, fuel, wind, start, to, heading)
}

test "a diagonal step is longer than a straight one" {
  land = level(:grass)
  expect time_toward(:east, land, land.wild_fuel()) == 200
  expect time_toward(:southeast, land, land.wild_fuel()) == 282
}

test "fire runs with the wind, and creeps against it" {
  land = level(:timber)
  expect time_toward(:east, land, land.wild_fuel(), wind: :west) == 180
  expect time_toward(:north, land, land.wild_fuel(), wind: :west) == 400
  expect time_toward(:west, land, land.wild_fuel(), wind: :west) == 640
  expect time_toward(:north, land, land.wild_fuel(), wind: :south) == 140
  expect time_toward(:southwest, land, land.wild_fuel(), wind: :northeast) == 140
}

test "fire climbs faster than it descends" {
  var land = level(:grass)
  land.heights[cell_at(11, 10)] = 110
  land.heights[cell_at(9, 10)] = 90
  expect time_toward(:east, land, land.wild_fuel()) == 160
  expect time_toward(:west, land, land.wild_fuel()) == 240
}

test "a diagonal step has to burn across the quicker of its flanks" {
  land = level(:grass)
  var fuel = land.wild_fuel()
  fuel[cell_at(11, 10)] = fireproof
  expect time_toward(:southeast, land, fuel) == 282
  fuel[cell_at(10, 11)] = 1000
  expect time_toward(:southeast, land, fuel) == 1410
  fuel[cell_at(10, 11)] = fireproof
  expect time_toward(:southeast, land, fuel) == unreached
}
