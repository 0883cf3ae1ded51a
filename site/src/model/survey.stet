// A plan with all ten years of its fires, from which it's quick to tell what less work would do.
import ./forecast { Forecast, minutes }
import ./grid { Cell }
import ./guarantees { more_work_is_slower, slower_fuel_gains_time }
import ./land { Fuel, Land }
import ./outlook { headline_in }
import ./places { Place }
import ./plan { Plan, Year, year_count }
import ./regrowth { fuel_in, pace_in }
import ./step { Seconds }

// One year's fires.
data Prospect { fuel: Fuel, fires: Forecast }

pub type Survey { pub readonly land: Land, pub readonly plan: Plan, years: List<Frozen<Prospect>> }
  where years.size == year_count
  claim every year: Year { @years[year].is_for(@land, @plan, year) }

spec fn Prospect.is_for(self, land: Land, plan: Plan, year: Year) -> Bool {
  (every cell: Cell { @fuel[cell] == pace_in(land.covers[cell], plan, cell, year) })
    and @fires.is_for(land, @fuel)
}

pub fn Survey.new(land: Land, plan: Plan) -> Survey {
  claim result.is_of(land, plan)

  years = List.filled_by(year_count, year => {
    fuel = fuel_in(land, plan, year)
    Frozen.of(Prospect { fires: Forecast(land, fuel), fuel })
  })

  Survey { land, plan, years }
}

// The survey of the plan that lacks these cells in the year `done`.
pub fn Survey.without(self, done: Year, cells: [Cell]) -> Survey {
  claim result.is_of(@land, @plan.without(done, cells))

  plan = @plan.without(done, cells)
  prove every year: Year {
    is_quickened_for(@years[year].fuel, @land, plan, year, cells)
  } by {
    prove every cell: Cell {
      pace_in(@land.covers[cell], plan, cell, year)
        <= pace_in(@land.covers[cell], @plan, cell, year)
    } by {
      more_work_is_slower(@land, plan, @plan, year, cell)
    }
  }

  years = List.filled_by(year_count, year => mended(@years[year], @land, plan, year, cells))
  Survey { land: @land, plan, years }
}

// The plan leaves this fuel as it is, except that it's quicker in some of these cells.
spec fn is_quickened_for(fuel: Fuel, land: Land, plan: Plan, year: Year, cells: [Cell]) -> Bool {
  every cell: Cell {
    pace = pace_in(land.covers[cell], plan, cell, year)
    pace == fuel[cell] or cells.has(cell) and pace < fuel[cell]
  }
}

fn mended(
  before: Frozen<Prospect>,
  land: Land,
  plan: Plan,
  year: Year,
  cells: [Cell],
) -> Frozen<Prospect> {
  proved require before.fires.is_for(land, before.fuel)
  proved require is_quickened_for(before.fuel, land, plan, year, cells)
  claim result.is_for(land, plan, year)

  changed = cells.filter(cell => pace_in(land.covers[cell], plan, cell, year) != before.fuel[cell])
  if changed.is_empty() { return before }
  var fuel = copy before.fuel, fires = copy before.fires
  for done, cell in changed {
    invariant every other: Cell {
      fuel[other]
        == if changed[..done].has(other) {
          pace_in(land.covers[other], plan, other, year)
        } else {
          before.fuel[other]
        }
    }

    fuel[cell] = pace_in(land.covers[cell], plan, cell, year)
  }

  fires.hasten(land, fuel, before.fuel, changed)
  Frozen.of(Prospect { fuel, fires })
}

// The time on a place's card when the slider is on this year.
pub fn Survey.headline(self, year: Year, place: Place) -> Seconds {
  claim result == headline_in(@land, @plan, year, place).planned

  fires = @years[year].fires

  // Each of these is no sooner than the other, so they're the same.
  spec fuel = fuel_in(@land, @plan, year)
  spec fresh = Forecast(@land, fuel)
  proof slower_fuel_gains_time(@land, fuel, @years[year].fuel, fresh, fires, place.cells())
  proof slower_fuel_gains_time(@land, @years[year].fuel, fuel, fires, fresh, place.cells())
  fires.arrival(fires.worst_case(place.cells()), place.cells())
}

// The card's whole minutes, where "Not reached" is 1,440.
pub spec fn Survey.card(self, year: Year, place: Place) -> Int { minutes(@headline(year, place)) }

pub spec fn Survey.is_of(self, land: Land, plan: Plan) -> Bool {
  identical(@land, land) and identical(@plan, plan)
}

pub spec fn Survey.is_within(self, other: Survey) -> Bool {
  identical(@land, other.land) and other.plan.includes(@plan)
}

// Taking work out never adds a minute to any card, in any year.
pub proof fn less_work_never_raises_a_card(less: Survey, more: Survey) {
  require less.is_within(more)
  claim every place: Place {
    every year: Year { less.card(year, place) <= more.card(year, place) }
  } by {
    (quick, slow) = (less.years[year], more.years[year])
    prove every cell: Cell { slow.fuel[cell] >= quick.fuel[cell] } by {
      more_work_is_slower(more.land, less.plan, more.plan, year, cell)
    }

    slower_fuel_gains_time(more.land, quick.fuel, slow.fuel, quick.fires, slow.fires, place.cells())
  }
}
