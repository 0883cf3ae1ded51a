// Tests some fuel against every strike in every wind, and finds each place's worst case.
import ./grid { Cell }
import ./land { Fuel, Land }
import ./places { Area, Strike }
import ./spread { Fire, hasten, is_fastest, is_quickened, spread }
import ./step { Seconds, unreached }
import ./wind { Wind }

pub data Scenario { strike: Strike, wind: Wind }

const wind_count = 4
pub const scenario_count = 3 * wind_count
type Position = Int where 0 <= it < scenario_count

fn position_of(scenario: Scenario) -> Position {
  Int(scenario.strike) * wind_count + Int(scenario.wind)
}

fn scenario_at(position: Position) -> Scenario {
  Scenario { strike: Strike.all[position / wind_count], wind: Wind.all[position % wind_count] }
}

pub const scenarios = List.filled_by(scenario_count, position => scenario_at(position))

pub type Forecast { fires: List<Fire> } where fires.size == scenario_count

pub fn Forecast.fire(self, scenario: Scenario) -> read Fire { @fires[position_of(scenario)] }

pub spec fn is_fire_for(land: Land, fuel: Fuel, scenario: Scenario, fire: Fire) -> Bool {
  fire.origin == scenario.strike.cell() and is_fastest(land, fuel, scenario.wind, fire)
}

pub spec fn Forecast.is_for(self, land: Land, fuel: Fuel) -> Bool {
  every scenario: Scenario { is_fire_for(land, fuel, scenario, @fire(scenario)) }
}

pub fn Forecast.new(land: Land, fuel: Fuel) -> Forecast {
  claim result.is_for(land, fuel)

  var fires = List<Fire>()
  for position in 0..scenario_count {
    invariant fires.size == position

    scenario = scenario_at(position)
    fires.push(spread(land, fuel, scenario.wind, scenario.strike.cell()))
  }

  Forecast { fires }
}

// Mends a forecast that was made for slower fuel in these cells.
pub fn Forecast.hasten(edit self, land: Land, fuel: Fuel, slower: Fuel, cells: [Cell]) {
  proved require @is_for(land, slower) and is_quickened(fuel, slower, cells)
  claim @is_for(land, fuel)

  for position in 0..scenario_count {
    hasten(land, fuel, scenario_at(position).wind, edit @fires[position], slower, cells)
  }
}

// The cell of an area that a fire gets to first.
pub fn first_reached(fire: Fire, area: Area) -> Cell {
  claim area.has(result) and every cell in area { fire.times[result] <= fire.times[cell] }

  area.min_by(cell => fire.times[cell]) else panic("an area has a cell")
}

pub fn arrival(fire: Fire, area: Area) -> Seconds { fire.times[first_reached(fire, area)] }

pub fn Forecast.arrival(self, scenario: Scenario, area: Area) -> Seconds {
  arrival(@fire(scenario), area)
}

// The scenario that leaves an area the least time. Of several that tie, it's the first.
pub fn Forecast.worst_case(self, area: Area) -> Scenario {
  claim every other: Scenario { @arrival(result, area) <= @arrival(other, area) }

  var worst = scenario_at(0)
  for position in 1..scenario_count {
    if @arrival(scenario_at(position), area) < @arrival(worst, area) {
      worst = scenario_at(position)
    }
  }

  worst
}

// When fire comes with the plan, and when it would come with no treatment.
pub data Delay { planned: Seconds, wild: Seconds }

// Times are rounded down, so that nobody is told that they have longer than they do.
pub fn minutes(time: Seconds) -> Int {
  claim 60 * result <= time < 60 * (result + 1)

  time / 60
}

pub fn Delay.is_held_off(self) -> Bool { @planned == unreached }

// This subtracts the whole minutes, so that the figures on the page add up.
pub fn Delay.minutes_gained(self) -> Int {
  claim (60 * result - (@planned - @wild)).abs() < 60

  minutes(@planned) - minutes(@wild)
}

pub data Headline { worst: Scenario, delay: Delay }

// Compares an area's worst case under the plan with its worst case untreated. They may be different
// scenarios, since holding off one fire only helps until the next fastest arrives.
pub fn headline(planned: Forecast, wild: Forecast, area: Area) -> Headline {
  // No tested fire is in any part of the area sooner than the headline says.
  claim every scenario: Scenario {
    every cell in area {
      result.delay.planned <= planned.fire(scenario).times[cell]
        and result.delay.wild <= wild.fire(scenario).times[cell]
    }
  }

  // And both of its times are those of fires that were tested.
  claim any cell in area {
    result.delay.planned == planned.fire(result.worst).times[cell]
  }

  claim any scenario: Scenario {
    any cell in area { result.delay.wild == wild.fire(scenario).times[cell] }
  }

  worst = planned.worst_case(area)
  Headline {
    worst,
    delay: Delay {
      planned: planned.arrival(worst, area),
      wild: wild.arrival(wild.worst_case(area), area),
    },
  }
}
