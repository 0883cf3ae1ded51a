// What the model says about the plan.
import ../model/forecast { Forecast }
import ../model/valley { valley }
import ./viewing

pub live wild = Forecast(valley, valley.wild_fuel())
pub live wild_fire = @wild.fire(viewing.scenario)
