import ../test_helpers/samples { level }
import ./grid { cell_at, columns }
import ./land { fireproof }

// On level grass, this is 10 cells north of Coyote Knob and 32 south of Raven Peak.
const cabin: Area = [cell_at(58, 42), cell_at(58, 43)]

test "every strike is tested in every wind" {
  expect Set.of(scenarios).size == Strike.all.size * Wind.all.size
}

test "the headline is the soonest that any fire reaches any part of a place" {
  land = level(:grass)
  wild = Forecast(land, land.wild_fuel())
  found = headline(wild, wild, cabin)
  expect found.worst == Scenario { strike: :coyote, wind: :south }
  expect found.delay == Delay { planned: 10 * 70, wild: 10 * 70 }
}

test "holding off the worst fire only gains the time until the next worst" {
  land = level(:grass)
  var fuel = land.wild_fuel()
  for column in 0..columns { fuel[cell_at(column, 44)] = fireproof }
  found = headline(Forecast(land, fuel), Forecast(land, land.wild_fuel()), cabin)

  // The gale takes 70 seconds for each of 20 cells southwest, and 90 for each of 11 south.
  expect found.worst == Scenario { strike: :raven, wind: :northeast }
  expect found.delay == Delay { planned: 20 * 70 + 11 * 90, wild: 700 }
  expect found.delay.minutes_gained() == 39 - 11
}
