// How the fire on the map gets past each break.
import ../model/breaks { Detour, Passage }
import ../state/editing
import ../state/results { Break }
import ../state/viewing
import ../words
import ./card { Card }

pub view BreakList() {
  <p class="caption">
    "The fire on the map, and its fastest way to the most sheltered spot that it reaches behind each break. "
    "The gain there is the whole plan's."
  </p>
  if results.breaks.is_empty() {
    <p class="empty">
      "No break is standing in {words.year_name(editing.year)}. Paint one on the map."
    </p>
  } else {
    <ul class="cards" aria-label="Breaks">
      for found in results.breaks key found.letter { <BreakCard found={found}/> }
    </ul>
  }
}

fn way_past(detour: Detour) -> Str {
  if detour.goes_through { "Burns through" } else { "Goes around" }
}

fn verdict(passage: Passage) -> Str {
  match passage {
    :by(detour) => way_past(detour)
    :holds_some(_) => "Shut out of some ground behind it"
    :holds => "Never gets behind it"
    :shelters_nothing => "Shelters nothing by itself"
  }
}

fn detail(found: Break) -> Text {
  place = words.whereabouts(found.middle)
  :holds_some(rest) = found.passage else return place
  (planned, wild) = (words.arrival(rest.delay.planned), words.arrival(rest.delay.wild))
  "{place}. {way_past(rest)} to the rest in {planned}, was {wild}"
}

view BreakCard(found: Break) {
  // Where some ground is never reached, no time would be true of all that the break shelters.
  live delay = if found.passage is :by(detour) { some(detour.delay) } else { none }

  <Card
    title="{found.letter} · {verdict(found.passage)}"
    detail={detail(found)}
    delay={@delay}
    untreated="was"
    is_chosen={viewing.is_on_break(found.cells)}
    on.choose={viewing.show_break(found.middle, found.passage.detour()?.delay)}
  />
}
