// The map, with all of its layers.
import extra/zoomable { Zoomable }
import ../state/results
import ./burn { Burn, WildFront }
import ./markers { ScaleBar, Strikes, WindVane }
import ./labels { Labels }
import ./readout { Readout }
import ./routes { Routes }
import ./surface { Surface }
import ./terrain { Settlements, Terrain }
import ./work { Brush, FreshWork, Hatching, OldWork }

pub view ValleyMap() {
  <div class="frame">
    <Zoomable label="Map" most={4.0}>
      <div class="map">
        <Terrain/>
        <Surface>
          <Hatching/>
          <Burn fire={results.fire}>
            <OldWork/>
            <FreshWork/>
          </Burn>
          <WildFront fire={results.wild_fire}/>
          <Settlements/>
          <Routes/>
          <Labels/>
          <Strikes/>
          <WindVane/>
          <ScaleBar/>
          <Brush/>
        </Surface>
      </div>
    </Zoomable>
    <Readout/>
  </div>
}
