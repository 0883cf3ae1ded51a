// The map, with all of its layers.
import ../state/results
import ./burn { Burn }
import ./markers { ScaleBar, Strikes, WindVane }
import ./paths
import ./terrain { Settlements, Terrain }

pub view ValleyMap() {
  <div class="map">
    <Terrain/>
    <svg
      class="overlay"
      viewBox="0 0 {paths.width} {paths.height}"
      role="img"
      aria-label="Map of the valley"
    >
      <Burn fire={results.wild_fire}/>
      <Settlements/>
      <Strikes/>
      <WindVane/>
      <ScaleBar/>
    </svg>
  </div>
}
