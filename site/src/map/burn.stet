// The ground that the fire on the map has burned.
import ../model/spread { Fire }
import ../model/step { unreached }
import ../state/viewing
import ./contour { Field, outline }

const band_minutes = 15

// Outlines enclose high values, so this counts the minutes downward. A cell that's never reached is
// far enough down for the front to stop short of it.
fn earliness(fire: Fire) -> Field {
  fire.times.map(time => if time == unreached { -1.0e4 } else { -F64(time) / 60.0 })
}

// The children are drawn over the burned ground, which would hide them, but under the front.
pub view Burn(fire: Fire, children: view()) {
  live field = earliness(fire)
  live band_count = viewing.clock.to_int_clamped(0, viewing.last_minute) / band_minutes
  live front = outline(@field, -viewing.clock)

  <g>
    <path class="burned" d={@front}/>
    for band in 1..=@band_count { <Band field={@field} minute={band * band_minutes}/> }
  </g>
  children()
  <path class="front" d={@front}/>
}

// This is a view of its own so that it isn't traced again as the clock runs.
view Band(field: Field, minute: Int) {
  <path class="band" d={outline(field, -F64(minute))}/>
}

// Where the front would be by now, with no treatment.
pub view WildFront(fire: Fire) {
  live field = earliness(fire)

  <path class="wild-front" d={outline(@field, -viewing.clock)}/>
}
