// Each place's headline in every year of a plan.
import ./forecast { Delay, Forecast, headline }
import ./land { Land }
import ./places { Place }
import ./plan { Plan, year_count }
import ./regrowth { fuel_in }

pub type Outlook { years: List<List<Delay>> }

// This runs up to 132 fires, so the page leaves it to a worker.
pub fn Outlook.new(land: Land, plan: Plan) -> Outlook {
  wild_fuel = land.wild_fuel()
  wild = Forecast(land, wild_fuel)
  years = List.filled_by(year_count, year => {
    fuel = fuel_in(land, plan, year)
    if fuel == wild_fuel { delays(wild, wild) } else { delays(Forecast(land, fuel), wild) }
  })

  Outlook { years }
}

fn delays(planned: Forecast, wild: Forecast) -> List<Delay> {
  Place.all.map(place => headline(planned, wild, place.cells()).delay)
}

pub fn Outlook.by_year(self, place: Place) -> List<Delay> { @years.map(year => year[Int(place)]) }
