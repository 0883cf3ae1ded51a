// Each place's headline in every year of a plan.
import ./forecast { Delay, Forecast, headline }
import ./land { Land }
import ./places { Place }
import ./plan { Plan, Year, year_count }
import ./regrowth { fuel_in }

pub type Outlook { years: List<List<Delay>> }
  where years.size == year_count and years.all(year => year.size == Place.all.size)

// This runs up to 132 fires, so the page leaves it to a worker.
pub fn Outlook.new(land: Land, plan: Plan) -> Outlook {
  claim every year: Year {
    every place: Place {
      result.years[year][Int(place)] == headline_in(land, plan, year, place)
    }
  }

  wild_fuel = land.wild_fuel()
  wild = Forecast(land, wild_fuel)
  years = List.filled_by(year_count, year => {
    fuel = fuel_in(land, plan, year)
    if fuel == wild_fuel { delays(wild, wild) } else { delays(Forecast(land, fuel), wild) }
  })

  Outlook { years }
}

// The figure that a place's card has when the slider is on this year.
pub spec fn headline_in(land: Land, plan: Plan, year: Year, place: Place) -> Delay {
  planned = Forecast(land, fuel_in(land, plan, year))
  headline(planned, Forecast(land, land.wild_fuel()), place.cells()).delay
}

fn delays(planned: Forecast, wild: Forecast) -> List<Delay> {
  Place.all.map(place => headline(planned, wild, place.cells()).delay)
}

pub fn Outlook.by_year(self, place: Place) -> List<Delay> { @years.map(year => year[Int(place)]) }

// Each of the ten figures beside a headline is the headline of its own year.
pub proof fn each_year_has_its_headline(land: Land, plan: Plan, place: Place, year: Year) {
  spec figures = Outlook(land, plan).by_year(place)
  claim figures.size == year_count and figures[year] == headline_in(land, plan, year, place)
}
