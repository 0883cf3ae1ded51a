// The model's promises about the routes that the page draws, and its verdicts on breaks. Nothing
// here runs.
import ./breaks { is_behind, is_crossing, passage }
import ./grid { Cell, Direction, cell_count, neighbor, passes_between, share_a_side }
import ./guarantees { is_open_step, last_step_is_open }
import ./land { Fuel, Land }
import ./places { Area }
import ./plan { Plan, Year }
import ./regrowth { fuel_in }
import ./spread { Fire, is_explained, is_fastest, is_no_shortcut }
import ./step { step_time, unreached }
import ./wind { Wind }

// A jump to a cell that isn't a neighbor takes all day.
spec fn time_between(land: Land, fuel: Fuel, wind: Wind, from: Cell, to: Cell) -> Int {
  heading = Direction.all.first_where(it => neighbor(from, it) == some(to)) else return unreached
  step_time(land, fuel, wind, from, to, heading)
}

// The sum of the times of a route's steps.
spec fn time_along(land: Land, fuel: Fuel, wind: Wind, route: [Cell]) -> Int {
  if route.size < 2 { return 0 }
  end = route.size - 1
  time_along(land, fuel, wind, route[..end])
    + time_between(land, fuel, wind, route[end - 1], route[end])
}

// A route runs from the strike to its goal, and never into or between this year's cleared cells.
// Its steps add up to the time that's shown for the goal.
pub proof fn a_route_is_one_that_fire_can_take(
  land: Land,
  plan: Plan,
  year: Year,
  wind: Wind,
  fire: Fire,
  goal: Cell,
) {
  require is_fastest(land, fuel_in(land, plan, year), wind, fire) and fire.times[goal] < unreached

  spec route = fire.route_to(goal)
  claim route.first() == fire.origin and route.last() == goal
  claim every i in 1..route.size { is_open_step(land, plan, year, route[i - 1], route[i]) }
  claim time_along(land, fuel_in(land, plan, year), wind, route) == fire.times[goal]

  steps_add_up(land, fuel_in(land, plan, year), wind, fire, route)
  prove every i in 1..route.size { is_open_step(land, plan, year, route[i - 1], route[i]) } by {
    last_step_is_open(land, plan, year, wind, fire, route[i])
  }
}

// No other way from the strike would get there sooner.
pub proof fn no_route_is_faster(land: Land, fuel: Fuel, wind: Wind, fire: Fire, other: [Cell]) {
  require is_fastest(land, fuel, wind, fire) and other.first() == fire.origin
  claim time_along(land, fuel, wind, other) >= fire.times[other[other.size - 1]]
  decreases other.size

  if other.size > 1 {
    end = other.size - 1
    no_route_is_faster(land, fuel, wind, fire, other[..end])
  }
}

proof fn steps_add_up(land: Land, fuel: Fuel, wind: Wind, fire: Fire, route: [Cell]) {
  require is_fastest(land, fuel, wind, fire) and fire.took(route)
  require fire.times[route[route.size - 1]] < unreached
  claim route[0] == fire.origin
  claim time_along(land, fuel, wind, route) == fire.times[route[route.size - 1]]
  decreases route.size

  end = route.size - 1
  prove is_explained(land, fuel, wind, fire, route[end])
  if end > 0 and fire.approaches[route[end]] is some(last) {
    steps_add_up(land, fuel, wind, fire, route[..end])
    prove time_between(land, fuel, wind, last.from, route[end])
      == step_time(land, fuel, wind, last.from, route[end], last.heading)
  }
}

// The page never says that fire burns through a break that was all cleared this year.
pub proof fn a_fresh_strip_is_never_burned_through(
  land: Land,
  plan: Plan,
  year: Year,
  wind: Wind,
  cells: Area,
  planned: Fire,
  wild: Fire,
) {
  require is_fastest(land, fuel_in(land, plan, year), wind, planned)
    and not cells.has(planned.origin)
  require every cell in cells { plan.seasons[year].work.get(cell) == :clear }
  claim if passage(land, cells, planned, wild).detour() is some(detour) { not detour.goes_through }

  prove every cell: Cell {
    if planned.approaches[cell] is some(last) { not is_crossing(land, cells, last.from, cell) }
  } by {
    last_step_is_open(land, plan, year, wind, planned, cell)
    if planned.approaches[cell] is some(last) {
      last_step_is_open(land, plan, year, wind, planned, last.from)
    }
  }
}

// If the page says that a break shelters nothing, then with no other work, fire would come no later
// to any cell outside it. This doesn't rely on the code's idea of what's behind a break.
pub proof fn a_break_that_shelters_nothing_buys_no_time(
  land: Land,
  wind: Wind,
  cells: Area,
  planned: Fire,
  wild: Fire,
  fuel: Fuel,
  alone: Fire,
  cell: Cell,
) {
  require passage(land, cells, planned, wild) is :shelters_nothing
  require every other: Cell { cells.has(other) or fuel[other] == land.covers[other].pace }
  require is_fastest(land, land.wild_fuel(), wind, wild) and is_fastest(land, fuel, wind, alone)
  require alone.origin == wild.origin and not cells.has(cell)
  claim alone.times[cell] <= wild.times[cell]
  decreases wild.times[cell]

  prove is_explained(land, land.wild_fuel(), wind, wild, cell)

  if wild.approaches[cell] is some(last) {
    prove not is_behind(land, cells, wild, cell)
    a_break_that_shelters_nothing_buys_no_time(
      land, wind, cells, planned, wild, fuel, alone, last.from,
    )
    (left, right) = step.flanks(last.from, cell)
    prove share_a_side(cell, last.from)
      or passes_between(last.from, cell, left, right)
        and passes_between(last.from, cell, right, left)

    // The fire could still take the same last step, and no more slowly.
    prove is_no_shortcut(land, fuel, wind, alone, last.from, last.heading)
    prove step_time(land, fuel, wind, last.from, cell, last.heading)
      <= step_time(land, land.wild_fuel(), wind, last.from, cell, last.heading)
  }
}

// Some ground that has only the break, water and the edge of the map around it.
spec fn is_pocket(land: Land, cells: Area, pocket: [Bool]) -> Bool {
  pocket.size == cell_count and (every cell in cells { not pocket[cell] }) and every inner: Cell {
    every outer: Cell {
      if pocket[inner] and share_a_side(inner, outer) {
        pocket[outer] or cells.has(outer) or land.covers[outer] == :water
      }
    }
  }
}

// If a break closes off any ground that would have burned, and now none of that does, the page says
// that fire is shut out. This doesn't rely on the code's idea of what's behind a break.
pub proof fn a_spared_pocket_is_never_overlooked(
  land: Land,
  wind: Wind,
  cells: Area,
  planned: Fire,
  wild: Fire,
  pocket: [Bool],
  home: Cell,
) {
  require is_fastest(land, land.wild_fuel(), wind, wild) and land.covers[wild.origin] != :water
  require is_pocket(land, cells, pocket) and not pocket[wild.origin]
  require pocket[home] and wild.times[home] < unreached
  require every cell: Cell {
    if pocket[cell] { planned.times[cell] == unreached }
  }

  claim passage(land, cells, planned, wild) is :holds | :holds_some(_)

  a_pocket_is_entered_across_the_break(land, wind, cells, wild, pocket, home)
}

// This is by induction, back along the untreated fire's route.
proof fn a_pocket_is_entered_across_the_break(
  land: Land,
  wind: Wind,
  cells: Area,
  wild: Fire,
  pocket: [Bool],
  cell: Cell,
) {
  require is_fastest(land, land.wild_fuel(), wind, wild) and land.covers[wild.origin] != :water
  require is_pocket(land, cells, pocket) and not pocket[wild.origin]
  require pocket[cell] and wild.times[cell] < unreached
  claim any entry: Cell { pocket[entry] and is_behind(land, cells, wild, entry) }
  decreases wild.times[cell]

  prove is_explained(land, land.wild_fuel(), wind, wild, cell)

  if wild.approaches[cell] is some(last) {
    if pocket[last.from] {
      a_pocket_is_entered_across_the_break(land, wind, cells, wild, pocket, last.from)
    } else {
      prove is_explained(land, land.wild_fuel(), wind, wild, last.from)
      prove land.covers[last.from] != :water
      (left, right) = step.flanks(last.from, cell)
      prove share_a_side(cell, last.from)
        or passes_between(last.from, cell, left, right)
          and passes_between(last.from, cell, right, left)
      prove land.covers[left] != :water or land.covers[right] != :water
      prove is_behind(land, cells, wild, cell)
    }
  }
}
