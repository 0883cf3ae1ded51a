// Each place's worst case, and the minutes that the plan gains there.
import ../model/forecast { Delay, scenario_count }
import ../model/places { Kind, Place }
import ../state/editing
import ../state/results
import ../state/viewing
import ../words

pub view Headlines() {
  <section class="panel" aria-label="Worst cases">
    <header>
      <h2>"Time before fire arrives"</h2>
      <p>
        "The worst of {scenario_count} tested fires in {words.year_name(editing.year)}. Choose a place to see it."
      </p>
    </header>
    <Group title="Neighborhoods" kind={:neighborhood}/>
    <Group title="Escape roads" kind={:road}/>
  </section>
}

view Group(title: Str, kind: Kind) {
  <h3>{title}</h3>
  <ul aria-label={title}>
    for place in Place.all {
      if place.kind == kind { <li><Card place={place}/></li> }
    }
  </ul>
}

view Card(place: Place) {
  live headline = results.headlines[Int(place)]

  <button
    class="plain place {place.name}"
    aria-pressed={viewing.place == place}
    on.click={viewing.show_worst_case(place, @headline)}
  >
    <span class="name">{place.label}</span>
    <strong class="time">{words.arrival(@headline.delay.planned)}</strong>
    <Gain delay={@headline.delay}/>
    <span class="cause">
      if @headline.delay.is_held_off() {
        "No tested fire gets here"
      } else {
        {words.scenario(@headline.worst)}
      }
    </span>
    <span class="wild">"{words.arrival(@headline.delay.wild)} untreated"</span>
  </button>
}

pub view Gain(delay: Delay) {
  <span class="gain" class.some={delay.minutes_gained() > 0}>{words.gain(delay)}</span>
}
