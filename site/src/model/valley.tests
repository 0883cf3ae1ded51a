import ./forecast { Forecast, Scenario, headline }
import ./grid { cell_at, columns, rows }
import ./places { Strike, is_roadless }
import ./plan { Plan }
import ./regrowth { fuel_in }
import ./spread { spread }
import ./step { unreached }
import ./wind { Wind }

test "with no treatment, every strike reaches every place in every wind" {
  for strike in Strike.all {
    for wind in Wind.all {
      fire = spread(valley, valley.wild_fuel(), wind, strike.cell())
      expect Place.all.all(place => place.cells().any(cell => fire.times[cell] < unreached))
    }
  }
}

test "no place is under water, or where crews can't go" {
  for place in Place.all {
    expect place.cells().all(cell => valley.covers[cell] != :water and not is_roadless(cell))
  }
}

test "Lake Road's headline isn't later than a fire that has crossed it beside some grazing" {
  var plan = Plan.empty()
  for cell in [cell_at(87, 47), cell_at(88, 47), cell_at(89, 48), cell_at(90, 49)] {
    expect plan.seasons[0].treat(cell, :graze)
  }

  planned = Forecast(valley, fuel_in(valley, plan, 0))
  fire = planned.fire(Scenario { strike: :coyote, wind: :west })
  far_side = cell_at(87, 46)
  expect headline(planned, planned, Place.lake_road.cells()).delay.planned <= fire.times[far_side]
}

// The places are fixed, so this tries every corner of every one.
test "no fire can step between two cells of a place without being in it" {
  cells = Set.of(Place.all[each(0..Place.all.size)].cells())
  for row in 1..rows {
    for column in 1..columns {
      falling = [cell_at(column - 1, row - 1), cell_at(column, row)].count(it => cells.has(it))
      rising = [cell_at(column - 1, row), cell_at(column, row - 1)].count(it => cells.has(it))
      expect (falling, rising) is not (2, 0) | (0, 2)
    }
  }
}
