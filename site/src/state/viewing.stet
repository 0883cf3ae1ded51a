// Which fire the map shows, and how far it has burned.
import ../model/forecast { Delay, Scenario, minutes }
import ../model/grid { Cell }
import ../model/places { Place, Strike }
import ../model/wind { Wind }

pub const last_minute = 240
const minutes_a_second = 24.0

pub var scenario = Scenario { strike: :raven, wind: :northeast }

// The minutes since the lightning struck.
pub var clock = 60.0

// What the fire's whole route is drawn to. A break is known by one of its cells, since its letter
// may change with the plan.
pub type Subject = nothing_chosen | place(Place) | break_at(Cell)
pub var subject = Subject.nothing_chosen

pub fn is_on_break(cells: [Cell]) -> Bool { @subject is :break_at(cell) and cells.has(cell) }

// Shows a fire just as it arrives at a place.
pub fn show_fire_at(place: Place, fire: Scenario, delay: Delay) {
  (@subject, @scenario) = (:place(place), fire)
  show_arrival(delay)
}

pub fn show_break(cell: Cell, delay: Delay?) {
  @subject = :break_at(cell)
  if delay is some(known) { show_arrival(known) }
}

fn show_arrival(delay: Delay) { set_clock(min(minutes(delay.planned) + 1, last_minute)) }

pub const map_id: Literal = "valley-map"

// The tables are below the map, so after one of them changes it, it has to be brought into view.
pub fn return_to_map() {
  Window.focus(map_id)
  Window.scroll_to("top")
}

pub fn show_strike(strike: Strike) { @scenario.strike = strike }
pub fn show_wind(wind: Wind) { @scenario.wind = wind }

pub fn set_clock(minute: Int) {
  run_fire.stop()
  @clock = F64(minute)
}

pub action run_fire() {
  skip if running

  @clock = 0.0
  var last_frame = await Window.next_frame()
  while @clock < last_minute {
    now = await Window.next_frame()

    // A hidden tab gets no frames, so a long gap counts as a short one.
    seconds = min(now - last_frame, 250.0) / 1000.0
    last_frame = now
    @clock = min(@clock + seconds * minutes_a_second, last_minute)
  }
}

pub fn run_or_stop_fire() {
  if run_fire.running { run_fire.stop() } else { run_fire() }
}
