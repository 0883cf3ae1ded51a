// Each place's name on the map, with when the fire that's shown gets there.
import ../model/forecast { Delay, arrival }
import ../model/places { Place }
import ../state/results
import ../words
import ./paths

// A road's label is set to one side of it.
table offset(place: Place) -> (Int, Int) {
  :north_grade => (58, 2)
  :valley_road => (-62, -4)
  :lake_road   => (-4, 32)
  else         => (0, 0)
}

pub view Labels() {
  for place in Place.all {
    delay = Delay {
      planned: arrival(results.fire, place.cells()),
      wild: arrival(results.wild_fire, place.cells()),
    }
    (across, down) = offset(place)

    <g
      class="label {place.name}"
      transform="{paths.placed(place.center())} translate({across} {down})"
    >
      <rect x="-41" y="-15" width="82" height="29" rx="6"/>
      <text class="name" y="-2.5">{place.label}</text>
      <text class="when" y="10.5">
        {words.arrival(delay.planned)}
        if not delay.is_held_off() and delay.minutes_gained() > 0 {
          <tspan>" +{delay.minutes_gained()}"</tspan>
        }
      </text>
    </g>
  }
}
