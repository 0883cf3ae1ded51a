// The parts of the map that never change.
import ../model/places { Place }
import ../model/valley { valley }
import ./paths
import ./scenery

// This is a picture of its own, under the rest of the map, so that the browser paints it only once.
pub view Terrain() {
  <svg class="terrain" viewBox="0 0 {paths.width} {paths.height}" aria-hidden="true">
    <filter id="soften"><feGaussianBlur stdDeviation="3"/></filter>
    <rect class="grass" width={paths.width} height={paths.height}/>
    <path class="brush" d={scenery.extent(valley, [:brush, :timber])}/>
    <path class="timber" d={scenery.extent(valley, [:timber])}/>
    <path class="homes" d={scenery.extent(valley, [:homes])}/>
    <g filter="url(#soften)">
      for i, shape in scenery.relief(valley, 1.0) key i { <path class="shadow" d={shape}/> }
      for i, shape in scenery.relief(valley, -1.0) key i { <path class="sunlight" d={shape}/> }
    </g>
    <path class="contour" d={scenery.contours(valley, 25)}/>
    <path class="contour major" d={scenery.contours(valley, 100)}/>
    <path class="water" d={scenery.extent(valley, [:water])}/>
    <path class="tufts" d={scenery.tufts(valley)}/>
    <path class="bushes" d={scenery.bushes(valley)}/>
    <path class="trees" d={scenery.trees(valley)}/>
  </svg>
}

// Roads and houses are drawn over the fire, so that they stay easy to find.
pub view Settlements() {
  for place in Place.all {
    if place.kind == :road {
      <path class="verge" d={paths.curve(place.bends())}/>
      <path class="road" d={paths.curve(place.bends())}/>
    }
  }
  <path class="houses" d={scenery.houses(valley)}/>
}
