// The model's promises about the routes that the page draws. Nothing here runs.
import ./grid { Cell, Direction, neighbor }
import ./guarantees { is_open_step, last_step_is_open }
import ./land { Fuel, Land }
import ./plan { Plan, Year }
import ./regrowth { fuel_in }
import ./spread { Fire, is_explained, is_fastest, is_no_shortcut }
import ./step { step_time, unreached }
import ./wind { Wind }

// A jump to a cell that isn't a neighbor takes all day.
spec fn time_between(land: Land, fuel: Fuel, wind: Wind, from: Cell, to: Cell) -> Int {
  heading = Direction.all.first_where(it => neighbor(from, it) == some(to)) else return unreached
  step_time(land, fuel, wind, from, to, heading)
}

// The sum of the times of a route's steps.
spec fn time_along(land: Land, fuel: Fuel, wind: Wind, route: [Cell]) -> Int {
  if route.size < 2 { return 0 }
  end = route.size - 1
  time_along(land, fuel, wind, route[..end])
    + time_between(land, fuel, wind, route[end - 1], route[end])
}

// A route runs from the strike to its goal, and never into or between this year's cleared cells.
// Its steps add up to the time that's shown for the goal.
pub proof fn a_route_is_one_that_fire_can_take(
  land: Land,
  plan: Plan,
  year: Year,
  wind: Wind,
  fire: Fire,
  goal: Cell,
) {
  require is_fastest(land, fuel_in(land, plan, year), wind, fire) and fire.times[goal] < unreached

  spec route = fire.route_to(goal)
  claim route.first() == fire.origin and route.last() == goal
  claim every i in 1..route.size { is_open_step(land, plan, year, route[i - 1], route[i]) }
  claim time_along(land, fuel_in(land, plan, year), wind, route) == fire.times[goal]

  steps_add_up(land, fuel_in(land, plan, year), wind, fire, route)
  prove every i in 1..route.size { is_open_step(land, plan, year, route[i - 1], route[i]) } by {
    last_step_is_open(land, plan, year, wind, fire, route[i])
  }
}

// No other way from the strike would get there sooner.
pub proof fn no_route_is_faster(land: Land, fuel: Fuel, wind: Wind, fire: Fire, other: [Cell]) {
  require is_fastest(land, fuel, wind, fire) and other.first() == fire.origin
  claim time_along(land, fuel, wind, other) >= fire.times[other[other.size - 1]]
  decreases other.size

  if other.size > 1 {
    end = other.size - 1
    no_route_is_faster(land, fuel, wind, fire, other[..end])
    prove every heading: Direction {
      is_no_shortcut(land, fuel, wind, fire, other[end - 1], heading)
    }
  }
}

proof fn steps_add_up(land: Land, fuel: Fuel, wind: Wind, fire: Fire, route: [Cell]) {
  require is_fastest(land, fuel, wind, fire) and fire.took(route)
  require fire.times[route[route.size - 1]] < unreached
  claim route[0] == fire.origin
  claim time_along(land, fuel, wind, route) == fire.times[route[route.size - 1]]
  decreases route.size

  end = route.size - 1
  prove is_explained(land, fuel, wind, fire, route[end])
  if end > 0 and fire.approaches[route[end]] is some(last) {
    steps_add_up(land, fuel, wind, fire, route[..end])
    prove is_no_shortcut(land, fuel, wind, fire, last.from, last.heading)
    prove time_between(land, fuel, wind, last.from, route[end])
      == step_time(land, fuel, wind, last.from, route[end], last.heading)
  }
}
