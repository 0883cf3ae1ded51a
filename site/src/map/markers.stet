// The lightning strikes and the wind, as the map shows them.
import ../model/places { Strike, roadless_radius }
import ../state/viewing
import ./paths

pub view Strikes() {
  for strike in Strike.all {
    <g
      class="strike"
      class.lit={strike == viewing.scenario.strike}
      transform={paths.placed(strike.cell())}
    >
      <circle class="roadless" r={roadless_radius * paths.cell_size + 2}/>
      <circle class="disk" r="12"/>
      <path class="bolt" d="M1.5 -8L-5 1.5H-0.5L-1.5 8L5 -1.5H0.5Z"/>
      <text y="27">{strike.label}</text>
    </g>
  }
}

pub view WindVane() {
  live wind = viewing.scenario.wind

  <g class="vane" transform="translate(42 42)">
    <circle r="27"/>
    if @wind.speed > 0 {
      <path transform="rotate({45 * Int(@wind.toward)})" d="M0 -20L11 3L3 0V19H-3V0L-11 3Z"/>
    } else {
      <circle class="still" r="6"/>
    }
    <text y="43">"{@wind.speed} km/h"</text>
  </g>
}

pub view ScaleBar() {
  <g class="scale" transform="translate(20 624)">
    <path d="M0 -5V0H100V-5"/>
    <text x="50" y="-5">"500 m"</text>
  </g>
}
