// Each place's worst case, and the minutes that the plan gains there.
import ../model/forecast { scenario_count }
import ../model/places { Kind, Place }
import ../state/editing
import ../state/results
import ../state/viewing
import ../words
import ./card { Card }
import ./decade { Decade }

pub view Headlines() {
  <p class="caption">
    "The soonest that any of {scenario_count} tested fires arrives in {words.year_name(editing.year)}. Choose a place to see that fire."
  </p>
  <Group title="Neighborhoods" kind={:neighborhood}/>
  <Group title="Escape roads" kind={:road}/>
}

view Group(title: Str, kind: Kind) {
  <h3>{title}<span>"Gain by year"</span></h3>
  <ul class="cards" aria-label={title}>
    for place in Place.all {
      if place.kind == kind { <PlaceCard place={place}/> }
    }
  </ul>
}

view PlaceCard(place: Place) {
  live headline = results.headlines[Int(place)]

  <Card
    class="place {place.name}"
    title={place.label}
    detail={
      if @headline.delay.is_held_off() {
        "By any tested fire"
      } else {
        words.scenario(@headline.worst)
      }
    }
    delay={@headline.delay}
    untreated="worst was"
    is_chosen={viewing.subject == :place(place)}
    on.choose={viewing.show_fire_at(place, @headline.worst, @headline.delay)}
  >
    <Decade place={place}/>
  </Card>
}
