import ./places { Strike, is_roadless }
import ./spread { spread }
import ./step { unreached }
import ./wind { Wind }

test "with no treatment, every strike reaches every place in every wind" {
  for strike in Strike.all {
    for wind in Wind.all {
      fire = spread(valley, valley.wild_fuel(), wind, strike.cell())
      expect Place.all.all(place => place.cells().any(cell => fire.times[cell] < unreached))
    }
  }
}

test "no place is under water, or where crews can't go" {
  for place in Place.all {
    expect place.cells().all(cell => valley.covers[cell] != :water and not is_roadless(cell))
  }
}
