// What the model says about the plan.
import ../model/forecast { Forecast }
import ../model/regrowth { fuel_in }
import ../model/spread { spread }
import ../model/valley { valley }
import ./editing
import ./viewing

pub live wild = Forecast(valley, valley.wild_fuel())
pub live wild_fire = @wild.fire(viewing.scenario)

// The fire on the map follows a stroke as it's drawn.
pub live draft_fuel = fuel_in(valley, editing.draft, editing.year)
pub live fire = spread(valley, @draft_fuel, viewing.scenario.wind, viewing.scenario.strike.cell())
