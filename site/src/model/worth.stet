// What some work buys: each place's headline in each year, less what it would be without that work.
import ./forecast { minutes }
import ./places { Place }
import ./plan { Year, year_count }
import ./step { unreached }
import ./survey { Survey, less_work_never_raises_a_card }

// `is_held_off` says that the work is what keeps fire out.
pub data Figure { minutes: Int, is_held_off: Bool }

pub type Worth { places: List<List<Figure>>, pub readonly minutes: Int }
  where places.size == Place.all.size and places.all(years => years.size == year_count)
  claim @minutes == @places.sum(years => years.sum(figure => figure.minutes))

pub spec fn Worth.is_never_negative(self) -> Bool {
  every place: Place {
    every year: Year { @at(place, year).minutes >= 0 }
  }
}

pub fn Worth.between(with_work: Survey, without_work: Survey) -> Worth {
  proved require without_work.is_within(with_work)
  claim result.is_never_negative()
  claim every place: Place {
    every year: Year {
      (before, after) = (with_work.card(year, place), without_work.card(year, place))
      result.at(place, year).minutes == before - after
        and result.at(place, year).is_held_off == (before == 1440 and after < 1440)
    }
  }

  proof less_work_never_raises_a_card(without_work, with_work)
  places = Place.all.map(place => List.filled_by(year_count, year => {
    (later, sooner) = (with_work.headline(year, place), without_work.headline(year, place))
    Figure {
      minutes: minutes(later) - minutes(sooner),
      is_held_off: later == unreached and sooner != unreached,
    }
  }))

  Worth { minutes: places.sum(years => years.sum(figure => figure.minutes)), places }
}

pub fn Worth.at(self, place: Place, year: Year) -> Figure { @places[Int(place)][year] }

pub fn Worth.places_helped(self) -> List<Place> {
  claim every place: Place {
    result.has(place) == (any year: Year { @at(place, year).minutes > 0 })
  }

  Place.all.filter(place => @places[Int(place)].any(figure => figure.minutes > 0))
}

// To the nearest dollar, with halves going up. Work that buys nothing has none.
pub fn Worth.cost_per_minute(self, cost: Int) -> Int? {
  claim (result is none) == (@minutes == 0)
  claim if result is some(price) and @minutes > 0 and cost >= 0 {
    (2 * price - 1) * @minutes <= 2 * cost < (2 * price + 1) * @minutes
  }

  if @minutes == 0 { none } else { (2 * cost + @minutes) / (2 * @minutes) }
}

// Work "buys nothing" just when every one of its figures is zero.
pub proof fn no_minutes_means_no_figure(worth: Worth) {
  require worth.is_never_negative()
  claim worth.minutes >= 0
  claim (worth.minutes == 0) == (every place: Place {
    every year: Year { worth.at(place, year).minutes == 0 }
  })
}
