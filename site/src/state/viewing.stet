// Which fire the map shows, and how far it has burned.
import ../model/forecast { Headline, Scenario, minutes }
import ../model/places { Place, Strike }
import ../model/wind { Wind }

pub const last_minute = 240
const minutes_a_second = 24.0

pub var scenario = Scenario { strike: :raven, wind: :northeast }

// The minutes since the lightning struck.
pub var clock = 60.0

// The place that the fire's route is drawn to.
pub var place: Place? = none

// Shows the fire that gets to a place soonest, just as it arrives.
pub fn show_worst_case(chosen: Place, headline: Headline) {
  @place = chosen
  if headline.delay.is_held_off() { return }
  @scenario = headline.worst
  set_clock(min(minutes(headline.delay.planned) + 1, last_minute))
}

pub fn show_strike(strike: Strike) { @scenario.strike = strike }
pub fn show_wind(wind: Wind) { @scenario.wind = wind }

pub fn set_clock(minute: Int) {
  run_fire.stop()
  @clock = F64(minute)
}

pub action run_fire() {
  skip if running

  @clock = 0.0
  var last_frame = await Window.next_frame()
  while @clock < last_minute {
    now = await Window.next_frame()

    // A hidden tab gets no frames, so a long gap counts as a short one.
    seconds = min(now - last_frame, 250.0) / 1000.0
    last_frame = now
    @clock = min(@clock + seconds * minutes_a_second, last_minute)
  }
}

pub fn run_or_stop_fire() {
  if run_fire.running { run_fire.stop() } else { run_fire() }
}
