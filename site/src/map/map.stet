// The map, with all of its layers.
import extra/zoomable { Zoom, Zoomable }
import ../model/places { Area }
import ../state/results
import ./burn { Burn, WildFront }
import ./framing { showing_all }
import ./markers { ScaleBar, Strikes, WindVane }
import ./labels { Labels }
import ./readout { Readout }
import ./routes { Routes }
import ./surface { Surface, closest_zoom }
import ./terrain { Settlements, Terrain }
import ./work { Brush, FreshWork, Hatching, OldWork }

var zoom = Zoom.new()

pub fn bring_into_view(cells: Area) { @zoom = showing_all(@zoom, cells) }

pub view ValleyMap() {
  <div class="frame">
    <Zoomable label="Map" most={closest_zoom} zoom={edit @zoom}>
      <div class="map">
        <Terrain/>
        <Surface zoom={edit @zoom}>
          <Hatching/>
          <Burn fire={results.fire}>
            <OldWork/>
            <FreshWork/>
          </Burn>
          <WildFront fire={results.wild_fire}/>
          <Settlements/>
          <Routes/>
          <Labels/>
          <Strikes/>
          <WindVane/>
          <ScaleBar/>
          <Brush/>
        </Surface>
      </div>
    </Zoomable>
    <Readout/>
  </div>
}
