// The model's promises about whole fires. Nothing here runs: it's all for `stet prove`.
import ./forecast { Forecast, Scenario, headline }
import ./places { Area }
import ./grid { Cell, Direction, are_touching, cell_count, neighbor, passes_between }
import ./land { Fuel, Land, fireproof }
import ./plan { Plan, Year }
import ./regrowth { fuel_in, pace_in, pace_left }
import ./spread { Fire, is_fastest, is_no_shortcut, spread }
import ./step { step_time, unreached }
import ./wind { Wind }

// Adding work to a plan never brings a fire anywhere sooner, in any year or any wind.
pub proof fn more_work_never_hastens_fire(
  land: Land,
  less: Plan,
  more: Plan,
  year: Year,
  wind: Wind,
  strike: Cell,
  cell: Cell,
) {
  require more.includes(less)
  claim spread(land, fuel_in(land, more, year), wind, strike).times[cell]
    >= spread(land, fuel_in(land, less, year), wind, strike).times[cell]

  (slow, quick) = (fuel_in(land, more, year), fuel_in(land, less, year))
  prove every other: Cell { slow[other] >= quick[other] } by {
    more_work_is_slower(land, less, more, year, other)
  }

  slower_fuel_burns_later(
    land,
    quick,
    slow,
    wind,
    spread(land, quick, wind, strike),
    spread(land, slow, wind, strike),
    cell,
  )
}

// No plan brings a fire anywhere sooner than it would come with no treatment at all.
pub proof fn no_plan_hastens_fire(
  land: Land,
  plan: Plan,
  year: Year,
  wind: Wind,
  strike: Cell,
  cell: Cell,
) {
  claim spread(land, fuel_in(land, plan, year), wind, strike).times[cell]
    >= spread(land, land.wild_fuel(), wind, strike).times[cell]

  (treated, wild) = (fuel_in(land, plan, year), land.wild_fuel())
  slower_fuel_burns_later(
    land,
    wild,
    treated,
    wind,
    spread(land, wild, wind, strike),
    spread(land, treated, wind, strike),
    cell,
  )
}

// Adding work to a plan never takes a minute from anyone's headline, even if it changes which case
// is their worst.
pub proof fn more_work_never_lowers_a_headline(
  land: Land,
  less: Plan,
  more: Plan,
  year: Year,
  before: Forecast,
  after: Forecast,
  wild: Forecast,
  area: Area,
) {
  require more.includes(less)
  require before.is_for(land, fuel_in(land, less, year))
    and after.is_for(land, fuel_in(land, more, year))
  claim headline(after, wild, area).delay.planned >= headline(before, wild, area).delay.planned

  (slow, quick) = (fuel_in(land, more, year), fuel_in(land, less, year))
  prove every cell: Cell { slow[cell] >= quick[cell] } by {
    more_work_is_slower(land, less, more, year, cell)
  }

  slower_fuel_gains_time(land, quick, slow, before, after, area)
}

// The minutes gained in a headline are never negative.
pub proof fn no_headline_is_a_loss(
  land: Land,
  plan: Plan,
  year: Year,
  planned: Forecast,
  wild: Forecast,
  area: Area,
) {
  require planned.is_for(land, fuel_in(land, plan, year)) and wild.is_for(land, land.wild_fuel())
  claim headline(planned, wild, area).delay.minutes_gained() >= 0

  slower_fuel_gains_time(land, land.wild_fuel(), fuel_in(land, plan, year), wild, planned, area)
}

pub proof fn slower_fuel_gains_time(
  land: Land,
  quick: Fuel,
  slow: Fuel,
  early: Forecast,
  late: Forecast,
  area: Area,
) {
  require every cell: Cell { slow[cell] >= quick[cell] }
  require early.is_for(land, quick) and late.is_for(land, slow)
  claim every scenario: Scenario {
    every cell in area {
      late.fire(scenario).times[cell] >= early.fire(scenario).times[cell]
    }
  }

  prove every scenario: Scenario {
    every cell in area {
      late.fire(scenario).times[cell] >= early.fire(scenario).times[cell]
    }
  } by {
    slower_fuel_burns_later(
      land,
      quick,
      slow,
      scenario.wind,
      early.fire(scenario),
      late.fire(scenario),
      cell,
    )
  }
}

pub proof fn more_work_is_slower(land: Land, less: Plan, more: Plan, now: Year, cell: Cell) {
  require more.includes(less)
  claim pace_in(land.covers[cell], more, cell, now) >= pace_in(land.covers[cell], less, cell, now)

  cover = land.covers[cell]
  prove every done: Year {
    pace_left(cover, more, cell, done, now) >= pace_left(cover, less, cell, done, now)
  }
}

// This is by induction, back along the route that the later fire took.
proof fn slower_fuel_burns_later(
  land: Land,
  quick: Fuel,
  slow: Fuel,
  wind: Wind,
  early: Fire,
  late: Fire,
  cell: Cell,
) {
  require every other: Cell { slow[other] >= quick[other] }
  require is_fastest(land, quick, wind, early) and is_fastest(land, slow, wind, late)
  require early.origin == late.origin
  claim late.times[cell] >= early.times[cell]
  decreases late.times[cell]

  if late.approaches[cell] is some(last) {
    slower_fuel_burns_later(land, quick, slow, wind, early, late, last.from)

    // The early fire could have taken the same last step, and no more slowly.
    prove is_no_shortcut(land, quick, wind, early, last.from, last.heading)
    prove step_time(land, slow, wind, last.from, cell, last.heading)
      >= step_time(land, quick, wind, last.from, cell, last.heading)
  }
}

// Whether a cell is under water, or part of a strip that's cleared in this year.
pub spec fn is_bare(land: Land, plan: Plan, year: Year, cell: Cell) -> Bool {
  plan.seasons[year].work.get(cell) == :clear or land.covers[cell] == :water
}

// A step to a cell nearby that isn't bare, and not through a corner where two bare cells touch.
pub spec fn is_open_step(land: Land, plan: Plan, year: Year, from: Cell, to: Cell) -> Bool {
  from != to and are_touching(from, to) and not is_bare(land, plan, year, to) and every a: Cell {
    every b: Cell {
      not (passes_between(from, to, a, b)
        and is_bare(land, plan, year, a)
        and is_bare(land, plan, year, b))
    }
  }
}

// Whatever its shape, and even with open ends, a strip is never burned or slipped through. Each
// cell that burns is the strike's, or caught by an open step from one that burned before it.
pub proof fn fire_takes_only_open_steps(
  land: Land,
  plan: Plan,
  year: Year,
  wind: Wind,
  strike: Cell,
  cell: Cell,
) {
  spec times = spread(land, fuel_in(land, plan, year), wind, strike).times
  claim if cell != strike and is_bare(land, plan, year, cell) { times[cell] == unreached }
  claim if cell != strike and times[cell] < unreached {
    any from: Cell {
      times[from] < times[cell] and is_open_step(land, plan, year, from, cell)
    }
  }

  last_step_is_open(
    land,
    plan,
    year,
    wind,
    spread(land, fuel_in(land, plan, year), wind, strike),
    cell,
  )
}

pub proof fn last_step_is_open(
  land: Land,
  plan: Plan,
  year: Year,
  wind: Wind,
  fire: Fire,
  cell: Cell,
) {
  require is_fastest(land, fuel_in(land, plan, year), wind, fire)
  claim if cell != fire.origin and fire.times[cell] < unreached {
    fire.approaches[cell] is some(last)
      and fire.times[last.from] < fire.times[cell]
      and is_open_step(land, plan, year, last.from, cell)
  }

  if fire.approaches[cell] is some(last) {
    only_bare_ground_stops_a_step(land, plan, year, wind, last.from, cell, last.heading)
  }
}

// Fire can take a step just when it's open, so a model in which nothing burned wouldn't pass.
pub proof fn only_bare_ground_stops_a_step(
  land: Land,
  plan: Plan,
  year: Year,
  wind: Wind,
  from: Cell,
  to: Cell,
  heading: Direction,
) {
  require neighbor(from, heading) == some(to)
  claim (step_time(land, fuel_in(land, plan, year), wind, from, to, heading) < unreached)
    == is_open_step(land, plan, year, from, to)
}

// A strip that only slows fire, such as an old one, has no gap at its corners either. Passing
// between two cells takes at least as long as it would if all the ground were like the quicker one.
pub proof fn a_corner_is_no_shortcut(
  land: Land,
  fuel: Fuel,
  wind: Wind,
  from: Cell,
  to: Cell,
  heading: Direction,
  a: Cell,
  b: Cell,
) {
  require neighbor(from, heading) == some(to) and passes_between(from, to, a, b)
  claim step_time(land, fuel, wind, from, to, heading)
    >= step_time(land, List.filled(cell_count, min(fuel[a], fuel[b])), wind, from, to, heading)
}

// Whether someone walking north, south, east and west from the cells marked `inside` would have to
// cross this year's cleared strips, or water, to get out. Strips whose cells touch only at their
// corners are enough for that.
spec fn is_fenced(land: Land, plan: Plan, year: Year, inside: [Bool]) -> Bool {
  inside.size == cell_count and every from: Cell {
    every heading: Direction {
      if inside[from] and not heading.is_diagonal() and neighbor(from, heading) is some(to) {
        inside[to] or is_bare(land, plan, year, to)
      }
    }
  }
}

// A fire never gets past a continuous cleared strip, diagonally or otherwise.
pub proof fn fire_never_crosses_a_strip(
  land: Land,
  plan: Plan,
  year: Year,
  wind: Wind,
  strike: Cell,
  inside: [Bool],
  cell: Cell,
) {
  require is_fenced(land, plan, year, inside) and inside[strike] and not inside[cell]
  claim spread(land, fuel_in(land, plan, year), wind, strike).times[cell] == unreached

  fuel = fuel_in(land, plan, year)

  fire_stays_inside(land, fuel, wind, spread(land, fuel, wind, strike), inside, cell)
}

spec fn holds_at(fuel: Fuel, inside: [Bool], from: Cell, heading: Direction) -> Bool {
  to = neighbor(from, heading) else return true
  inside.size == cell_count and (not inside[from] or inside[to] or fuel[to] == fireproof)
}

proof fn fire_stays_inside(
  land: Land,
  fuel: Fuel,
  wind: Wind,
  fire: Fire,
  inside: [Bool],
  cell: Cell,
) {
  require inside.size == cell_count and inside[fire.origin] and is_fastest(land, fuel, wind, fire)
  require every from: Cell {
    every heading: Direction {
      heading.is_diagonal() or holds_at(fuel, inside, from, heading)
    }
  }

  claim inside[cell] or fire.times[cell] == unreached
  decreases fire.times[cell]

  if fire.approaches[cell] is some(last) {
    fire_stays_inside(land, fuel, wind, fire, inside, last.from)
    step_stays_inside(land, fuel, wind, inside, last.from, cell, last.heading)
  }
}

// A diagonal step is two straight ones by way of either flank, and the fence stops one of each two.
proof fn step_stays_inside(
  land: Land,
  fuel: Fuel,
  wind: Wind,
  inside: [Bool],
  from: Cell,
  to: Cell,
  heading: Direction,
) {
  require inside.size == cell_count and inside[from] and neighbor(from, heading) == some(to)
  require every cell: Cell {
    every way: Direction { way.is_diagonal() or holds_at(fuel, inside, cell, way) }
  }

  claim inside[to] or step_time(land, fuel, wind, from, to, heading) == unreached

  if heading.is_diagonal() {
    across = if heading.east_by > 0 { Direction.east } else { Direction.west }
    down = if heading.south_by > 0 { Direction.south } else { Direction.north }
    (beside, below) = step.flanks(from, to)
    prove neighbor(from, across) == some(beside) and neighbor(beside, down) == some(to)
    prove neighbor(from, down) == some(below) and neighbor(below, across) == some(to)
  }
}
