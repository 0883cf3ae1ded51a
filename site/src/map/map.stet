// The map, with all of its layers.
import extra/zoomable { Zoom, Zoomable }
import ../state/results
import ./burn { Burn, WildFront }
import ./markers { ScaleBar, Strikes, WindVane }
import ./labels { Labels }
import ./readout { Readout }
import ./routes { Routes }
import ./surface { Surface, closest_zoom }
import ./terrain { Settlements, Terrain }
import ./work { Brush, FreshWork, Hatching, OldWork }

pub view ValleyMap() {
  var zoom = Zoom.new()

  <div class="frame">
    <Zoomable label="Map" most={closest_zoom} zoom={edit @zoom}>
      <div class="map">
        <Terrain/>
        <Surface zoom={edit @zoom}>
          <Hatching/>
          <Burn fire={results.fire}>
            <OldWork/>
            <FreshWork/>
          </Burn>
          <WildFront fire={results.wild_fire}/>
          <Settlements/>
          <Routes/>
          <Labels/>
          <Strikes/>
          <WindVane/>
          <ScaleBar/>
          <Brush/>
        </Surface>
      </div>
    </Zoomable>
    <Readout/>
  </div>
}
