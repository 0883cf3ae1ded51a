// What some work buys: each place's headline in each year, less what it would be without that work.
import ./forecast { minutes }
import ./places { Place }
import ./plan { Year, year_count }
import ./step { unreached }
import ./survey { Survey }

// `is_held_off` says that the work is what keeps fire out.
pub data Figure { minutes: Int, is_held_off: Bool }

pub type Worth { places: List<List<Figure>>, pub readonly minutes: Int }
  where places.size == Place.all.size and places.all(years => years.size == year_count)

pub fn Worth.between(with_work: Survey, without_work: Survey) -> Worth {
  places = Place.all.map(place => List.filled_by(year_count, year => {
    (later, sooner) = (with_work.headline(year, place), without_work.headline(year, place))
    Figure {
      minutes: minutes(later) - minutes(sooner),
      is_held_off: later == unreached and sooner != unreached,
    }
  }))

  Worth { minutes: places.sum(years => years.sum(figure => figure.minutes)), places }
}

pub fn Worth.at(self, place: Place, year: Year) -> Figure { @places[Int(place)][year] }

pub fn Worth.places_helped(self) -> List<Place> {
  Place.all.filter(place => @places[Int(place)].any(figure => figure.minutes > 0))
}

// To the nearest dollar, with halves going up. Work that buys nothing has none.
pub fn Worth.cost_per_minute(self, cost: Int) -> Int? {
  if @minutes == 0 { none } else { (2 * cost + @minutes) / (2 * @minutes) }
}
