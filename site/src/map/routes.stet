// The ways that the fire on the map takes, to a place and past each break.
import ../model/forecast { first_reached }
import ../model/grid { Cell, squared_distance }
import ../state/results { Break }
import ../state/viewing
import ./paths

pub view Routes() {
  <marker
    id="arrowhead"
    viewBox="0 0 10 10"
    refX="6"
    refY="5"
    markerWidth="13"
    markerHeight="13"
    markerUnits="userSpaceOnUse"
    orient="auto"
  >
    <path class="arrowhead" d="M1 1L9 5L1 9L3 5Z"/>
  </marker>
  for found in results.breaks key found.letter {
    if found.passage.detour() is some(detour) {
      is_chosen = viewing.is_on_break(found.cells)

      <g class="past-break" class.chosen={is_chosen} data-break={found.letter}>
        <Route
          cells={if is_chosen { detour.route } else { last_stretch(detour.route, found.cells) }}
        />
      </g>
    }
  }
  if viewing.subject is :place(place) {
    <g class="to-place chosen">
      <Route cells={results.fire.route_to(first_reached(results.fire, place.cells()))}/>
    </g>
  }
  for found in results.breaks key found.letter { <Badge found={found}/> }
}

const near_by = 5

// Whole routes to every break would cover the map, so each starts where it first nears its break.
fn last_stretch(route: [Cell], cells: [Cell]) -> List<Cell> {
  start =
    route.find_where(step => cells.any(cell => squared_distance(step, cell) <= near_by * near_by))
  route[(start else panic("a detour ends beside its break"))..].list()
}

view Route(cells: [Cell]) {
  live path = paths.curve(cells)

  <path class="casing" d={@path}/>
  <path class="route" d={@path} marker-end="url(#arrowhead)"/>
}

view Badge(found: Break) {
  <g
    class="letter"
    class.chosen={viewing.is_on_break(found.cells)}
    transform={paths.placed(found.middle)}
  >
    <circle r="7.5"/>
    <text y="3.4">{found.letter}</text>
  </g>
}
