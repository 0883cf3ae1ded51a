// When a fire reaches each cell, and by which route. This is Dijkstra's search for shortest paths.
import ./grid { Cell, Direction, are_touching, cell_count, neighbor, neighbors }
import ./land { Fuel, Land }
import ./step { Seconds, step_time, unreached }
import ./wind { Wind }

// The fire's last step into a cell.
pub data Approach { from: Cell, heading: Direction }

pub type Fire {
  pub readonly origin: Cell,
  pub readonly times: List<Seconds>,
  pub readonly approaches: List<Approach?>,
} where times.size == cell_count and approaches.size == cell_count
  // Each step comes from a neighbor that burned earlier, so a route can be traced back to its
  // start.
  claim every cell: Cell {
    if @approaches[cell] is some(last) {
      @times[last.from] < @times[cell] and are_touching(last.from, cell)
    }
  }

// This step wouldn't get anywhere sooner than the fire does.
pub spec fn is_no_shortcut(
  land: Land,
  fuel: Fuel,
  wind: Wind,
  fire: Fire,
  from: Cell,
  heading: Direction,
) -> Bool {
  to = neighbor(from, heading) else return true
  fire.times[to] <= fire.times[from] + step_time(land, fuel, wind, from, to, heading)
}

pub spec fn has_no_shortcut(land: Land, fuel: Fuel, wind: Wind, fire: Fire, from: Cell) -> Bool {
  every heading: Direction { is_no_shortcut(land, fuel, wind, fire, from, heading) }
}

// The fire began in this cell, or never came, or had the time to step here from a neighbor.
pub spec fn is_explained(land: Land, fuel: Fuel, wind: Wind, fire: Fire, to: Cell) -> Bool {
  match fire.approaches[to] {
    none => to == fire.origin or fire.times[to] == unreached
    some(last) => neighbor(last.from, last.heading) == some(to)
      and fire.times[to] < unreached
      and fire.times[to]
        >= fire.times[last.from] + step_time(land, fuel, wind, last.from, to, last.heading)
  }
}

// Together these make each time that of the fastest route from the origin.
pub spec fn is_fastest(land: Land, fuel: Fuel, wind: Wind, fire: Fire) -> Bool {
  fire.times[fire.origin] == 0
    and (every cell: Cell { has_no_shortcut(land, fuel, wind, fire, cell) })
    and (every cell: Cell { is_explained(land, fuel, wind, fire, cell) })
}

data Lit { time: Seconds, cell: Cell }

fn is_sooner(a: Lit, b: Lit) -> Bool { a.time < b.time }

pub fn spread(land: Land, fuel: Fuel, wind: Wind, origin: Cell) -> Fire {
  claim result.origin == origin and is_fastest(land, fuel, wind, result)
  claim terminates
  claim never panics

  var fire = Fire {
    origin,
    times: List.filled(cell_count, unreached),
    approaches: List.filled(cell_count, none),
  }

  var front = Heap<Lit>()
  fire.times[origin] = 0
  front.push(Lit { time: 0, cell: origin }, is_sooner)
  burn_out(land, fuel, wind, edit fire, edit front)
  fire
}

// The fuel is the same as the slower one, except that it's quicker in some of these cells.
pub spec fn is_quickened(fuel: Fuel, slower: Fuel, cells: [Cell]) -> Bool {
  every cell: Cell {
    fuel[cell] == slower[cell] or cells.has(cell) and fuel[cell] < slower[cell]
  }
}

// Mends a fire that was run in slower fuel. That's far less work than running it again, since it
// only searches the ground that now burns sooner.
pub fn hasten(land: Land, fuel: Fuel, wind: Wind, edit fire: Fire, slower: Fuel, cells: [Cell]) {
  proved require is_fastest(land, slower, wind, fire) and is_quickened(fuel, slower, cells)
  claim fire.origin == old fire.origin and is_fastest(land, fuel, wind, fire)

  // A step only depends on the fuel around the cell that it starts from.
  var front = Heap<Lit>()
  around = cells.flat_map(cell => neighbors(cell) + [cell])
  for cell in around { front.push(Lit { time: fire.times[cell], cell }, is_sooner) }

  prove every from: Cell { is_explained(land, fuel, wind, fire, from) }
  prove every from: Cell {
    around.has(from) or has_no_shortcut(land, fuel, wind, fire, from)
  } by {
    if not around.has(from) {
      prove every near: Cell {
        if are_touching(near, from) { not cells.has(near) }
      }

      same_fuel_same_steps(land, fuel, slower, wind, fire, from)
    }
  }

  burn_out(land, fuel, wind, edit fire, edit front)
}

proof fn same_fuel_same_steps(
  land: Land,
  fuel: Fuel,
  other: Fuel,
  wind: Wind,
  fire: Fire,
  from: Cell,
) {
  require every near: Cell {
    if are_touching(near, from) { fuel[near] == other[near] }
  }

  require has_no_shortcut(land, other, wind, fire, from)
  claim has_no_shortcut(land, fuel, wind, fire, from)
}

// Spreads the fire from the cells that are queued, until there's no faster way to anywhere.
fn burn_out(land: Land, fuel: Fuel, wind: Wind, edit fire: Fire, edit front: Heap<Lit>) {
  proved require fire.times[fire.origin] == 0
  proved require every cell: Cell { is_explained(land, fuel, wind, fire, cell) }
  proved require every cell: Cell {
    is_queued(fire, front, cell) or has_no_shortcut(land, fuel, wind, fire, cell)
  }

  claim fire.origin == old fire.origin and is_fastest(land, fuel, wind, fire)
  claim terminates
  claim never panics

  while front.pop(is_sooner) is some(lit) {
    invariant fire.origin == old fire.origin and fire.times[fire.origin] == 0
    invariant every cell: Cell { is_explained(land, fuel, wind, fire, cell) }
    invariant every cell: Cell {
      is_queued(fire, front, cell) or has_no_shortcut(land, fuel, wind, fire, cell)
    }

    // Each entry that's queued takes at least a second off some cell's time.
    decreases fire.times.sum() + front.size

    // A cell is queued again whenever a faster way to it is found, which outdates its other entry.
    if lit.time != fire.times[lit.cell] { continue }
    spec work_left = fire.times.sum() + front.size
    for done, heading in Direction.all {
      invariant fire.times.sum() + front.size <= work_left
      invariant every cell: Cell {
        cell == lit.cell
          or is_queued(fire, front, cell)
          or has_no_shortcut(land, fuel, wind, fire, cell)
      }

      invariant every tried in Direction.all[..done] {
        is_no_shortcut(land, fuel, wind, fire, lit.cell, tried)
      }

      try_step(land, fuel, wind, lit.cell, heading, edit fire, edit front)
    }
  }
}

spec fn is_queued(fire: Fire, front: Heap<Lit>, cell: Cell) -> Bool {
  front.items().has(Lit { time: fire.times[cell], cell })
}

fn try_step(
  land: Land,
  fuel: Fuel,
  wind: Wind,
  from: Cell,
  heading: Direction,
  edit fire: Fire,
  edit front: Heap<Lit>,
) {
  to = neighbor(from, heading) else return
  time = fire.times[from] + step_time(land, fuel, wind, from, to, heading)
  if time < fire.times[to] {
    fire.times[to] = time
    fire.approaches[to] = Approach { from, heading }
    front.push(Lit { time, cell: to }, is_sooner)
  }
}

// Each cell was lit from the one before it, and the first from none.
pub spec fn Fire.took(self, route: [Cell]) -> Bool {
  route.size > 0 and @approaches[route[0]] is none and every i in 1..route.size {
    @approaches[route[i]] is some(last) and last.from == route[i - 1]
  }
}

// The cells that the fire crosses on its way to this one, starting with its origin. It's empty if
// the fire doesn't get there.
pub fn Fire.route_to(self, goal: Cell) -> List<Cell> {
  claim if @times[goal] == unreached {
    result.is_empty()
  } else {
    @took(result) and result.last() == goal
  }

  claim terminates
  claim never panics

  if @times[goal] == unreached { return [] }
  var route: List<Cell> = [goal], cell = goal
  while @approaches[cell] is some(last) {
    invariant route.first() == goal and route.last() == cell
    invariant every i in 1..route.size {
      @approaches[route[i - 1]] is some(step) and step.from == route[i]
    }

    decreases @times[cell]

    cell = last.from
    route.push(cell)
  }

  route.reversed()
}
