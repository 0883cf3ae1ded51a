// Chooses the fire that's on the map, and runs its clock.
import icons { Icon }
import ../words
import ../model/places { Strike }
import ../model/wind { Wind }
import ../state/viewing

pub view FireControls() {
  <section class="panel fire-controls" aria-label="Fire on the map">
    <h2>"Fire on the map"<span class="on-paper">": {words.scenario(viewing.scenario)}"</span></h2>
    <div class="segmented" role="group" aria-label="Lightning strike">
      for strike in Strike.all {
        <button
          aria-pressed={strike == viewing.scenario.strike}
          on.click={viewing.show_strike(strike)}
        >
          {strike.label}
        </button>
      }
    </div>
    <div class="segmented" role="group" aria-label="Wind">
      for wind in Wind.all {
        <button aria-pressed={wind == viewing.scenario.wind} on.click={viewing.show_wind(wind)}>
          {wind.label}
        </button>
      }
    </div>
    <FireClock/>
    <ul class="key" aria-label="Key to the fire">
      <li><span class="line solid"></span>"Front"</li>
      <li><span class="line dotted"></span>"Front if untreated"</li>
      <li><span class="line dashed"></span>"Fastest way past a break"</li>
    </ul>
  </section>
}

view FireClock() {
  live minute = viewing.clock.to_int_clamped(0, viewing.last_minute)

  <div class="clock">
    <button class="small" on.click={viewing.run_or_stop_fire()}>
      if viewing.run_fire.running {
        <Icon name={icons.square}/>
        "Stop"
      } else {
        <Icon name={icons.play}/>
        "Run fire"
      }
    </button>
    <input
      type="range"
      aria-label="Minutes after the strike"
      min="0"
      max={viewing.last_minute}
      value={@minute}
      on.input={viewing.set_clock(value)}
    />
    <span class="minute">"{@minute} min"</span>
  </div>
}
