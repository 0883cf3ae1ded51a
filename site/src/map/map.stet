// The map, with all of its layers.
import ../state/results
import ./burn { Burn, WildFront }
import ./frame { Frame }
import ./markers { ScaleBar, Strikes, WindVane }
import ./labels { Labels }
import ./readout { Readout }
import ./routes { Routes }
import ./surface { Surface }
import ./terrain { Settlements, Terrain }
import ./work { Brush, FreshWork, Hatching, OldWork }

pub view ValleyMap() {
  <div class="frame">
    <Frame>
      <div class="map">
        <Terrain/>
        <Surface>
          <Hatching/>
          <Burn fire={results.fire}>
            <OldWork/>
            <FreshWork/>
          </Burn>
          <WildFront fire={results.wild_fire}/>
          <Settlements/>
          <Routes/>
          <Labels/>
          <Strikes/>
          <WindVane/>
          <ScaleBar/>
          <Brush/>
        </Surface>
      </div>
    </Frame>
    <Readout/>
  </div>
}
