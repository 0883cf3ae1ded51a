// A plan with all ten years of its fires, from which it's quick to tell what less work would do.
import ./forecast { Forecast }
import ./grid { Cell }
import ./land { Fuel, Land }
import ./outlook { headline_in }
import ./places { Place }
import ./plan { Plan, Year, year_count }
import ./regrowth { fuel_in, pace_in }
import ./step { Seconds }

// One year's fires.
data Prospect { fuel: Fuel, fires: Forecast }

pub type Survey { pub readonly land: Land, pub readonly plan: Plan, years: List<Frozen<Prospect>> }
  where years.size == year_count
  claim every year: Year { @years[year].is_for(@land, @plan, year) }

spec fn Prospect.is_for(self, land: Land, plan: Plan, year: Year) -> Bool {
  (every cell: Cell { @fuel[cell] == pace_in(land.covers[cell], plan, cell, year) })
    and @fires.is_for(land, @fuel)
}

pub fn Survey.new(land: Land, plan: Plan) -> Survey {
  claim identical(result.land, land) and identical(result.plan, plan)

  years = List.filled_by(year_count, year => {
    fuel = fuel_in(land, plan, year)
    Frozen.of(Prospect { fires: Forecast(land, fuel), fuel })
  })

  Survey { land, plan, years }
}

// The survey of the plan that lacks these cells in the year `done`.
pub fn Survey.without(self, done: Year, cells: [Cell]) -> Survey {
  claim identical(result.land, @land) and identical(result.plan, @plan.without(done, cells))

  plan = @plan.without(done, cells)
  years = List.filled_by(year_count, year => mended(@years[year], @land, plan, year, cells))
  Survey { land: @land, plan, years }
}

fn mended(
  before: Frozen<Prospect>,
  land: Land,
  plan: Plan,
  year: Year,
  cells: [Cell],
) -> Frozen<Prospect> {
  changed = cells.filter(cell => pace_in(land.covers[cell], plan, cell, year) != before.fuel[cell])
  if changed.is_empty() { return before }
  var fuel = copy before.fuel, fires = copy before.fires
  for cell in changed { fuel[cell] = pace_in(land.covers[cell], plan, cell, year) }
  fires.hasten(land, fuel, before.fuel, changed)
  Frozen.of(Prospect { fuel, fires })
}

// The time on a place's card when the slider is on this year.
pub fn Survey.headline(self, year: Year, place: Place) -> Seconds {
  claim result == headline_in(@land, @plan, year, place).planned

  fires = @years[year].fires
  fires.arrival(fires.worst_case(place.cells()), place.cells())
}
