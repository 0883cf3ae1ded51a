// The ways that the fire on the map takes.
import ../model/forecast { first_reached }
import ../model/grid { Cell }
import ../state/results
import ../state/viewing
import ./paths

pub view Routes() {
  <marker
    id="arrowhead"
    viewBox="0 0 10 10"
    refX="6"
    refY="5"
    markerWidth="13"
    markerHeight="13"
    markerUnits="userSpaceOnUse"
    orient="auto"
  >
    <path class="arrowhead" d="M1 1L9 5L1 9L3 5Z"/>
  </marker>
  if viewing.place is some(place) {
    <g class="to-place">
      <Route cells={results.fire.route_to(first_reached(results.fire, place.cells()))}/>
    </g>
  }
}

view Route(cells: [Cell]) {
  live path = paths.curve(cells)

  <path class="casing" d={@path}/>
  <path class="route" d={@path} marker-end="url(#arrowhead)"/>
}
