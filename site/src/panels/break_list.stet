// How the fire on the map gets past each break.
import ../model/breaks { Passage }
import ../state/editing
import ../state/results { Break }
import ../state/viewing
import ../words
import ./card { Card }

pub view BreakList() {
  <p class="caption">
    "The fastest way to the most sheltered spot behind each break, for the fire on the map. "
    "The gain there is the whole plan's."
  </p>
  if results.breaks.is_empty() {
    <p class="empty">
      "No break is standing in {words.year_name(editing.year)}. Paint one on the map."
    </p>
  } else {
    <ul class="cards" aria-label="Breaks">
      for found in results.breaks key found.letter { <BreakCard found={found}/> }
    </ul>
  }
}

fn verdict(passage: Passage) -> Str {
  match passage {
    :by(detour) => if detour.goes_through { "Burns through" } else { "Goes around" }
    :holds => "Never gets behind it"
    :shelters_nothing => "Not in this fire's way"
  }
}

view BreakCard(found: Break) {
  live delay = if found.passage is :by(detour) { some(detour.delay) } else { none }

  <Card
    title="{found.letter} · {verdict(found.passage)}"
    detail={words.whereabouts(found.middle)}
    delay={@delay}
    untreated="was"
    is_chosen={viewing.is_on_break(found.cells)}
    on.choose={viewing.show_break(found.middle, @delay)}
  />
}
