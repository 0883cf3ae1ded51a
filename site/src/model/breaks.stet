// Finds the breaks that are standing in some year, and a fire's fastest way past each.
import ./forecast { Delay }
import ./grid { Cell, are_touching, cell_count, neighbors, passes_between }
import ./land { Fuel, Land }
import ./patches { patches, times_in }
import ./places { Area }
import ./spread { Fire }
import ./step { flanks, unreached }

// A break is a patch of ground where work of any kind, from any year, still slows a fire.
pub fn breaks_in(land: Land, fuel: Fuel) -> List<Area> {
  claim every cell: Cell {
    result.sum(patch => times_in(patch, cell))
      == if fuel[cell] > land.covers[cell].pace { 1 } else { 0 }
  }

  var slowed = List<Cell>()
  for cell in 0..cell_count {
    invariant every other: Cell {
      times_in(slowed, other)
        == if other < cell and fuel[other] > land.covers[other].pace { 1 } else { 0 }
    }

    if fuel[cell] > land.covers[cell].pace { slowed.push(cell) }
  }

  patches(slowed)
}

// The fastest route from the strike to a spot behind a break. Of those that the fire reaches, it's
// the one that's sheltered for longest.
pub data Detour { route: List<Cell>, goes_through: Bool, delay: Delay }

pub type Passage =
  | by(Detour)          // The fire reaches all of the ground behind it.
  | holds_some(Detour)  // The fire is shut out of some of that ground, and reaches the rest.
  | holds               // The fire never gets behind it.
  | shelters_nothing    // Even untreated, this fire wouldn't cross it to get anywhere else.

pub fn Passage.detour(self) -> read Detour? {
  match self {
    :by(detour) | :holds_some(detour) => detour
    :holds | :shelters_nothing => none
  }
}

// A step goes into or out of a break, or between one of its cells and another or the water's edge.
pub spec fn is_crossing(land: Land, cells: [Cell], from: Cell, to: Cell) -> Bool {
  cells.has(from) or cells.has(to) or any a in cells {
    any b: Cell {
      passes_between(from, to, a, b) and (cells.has(b) or land.covers[b] == :water)
    }
  }
}

// A diagonal step burns across the quicker of the two cells that it passes between. With no
// treatment, that would be one of the break's.
spec fn is_cutting_corner(land: Land, cells: [Cell], from: Cell, to: Cell) -> Bool {
  any a in cells {
    any b: Cell {
      passes_between(from, to, a, b) and land.covers[a].pace < land.covers[b].pace
    }
  }
}

// The cells behind a break are those beside it that the untreated fire would come to across it.
pub spec fn is_behind(land: Land, cells: [Cell], wild: Fire, cell: Cell) -> Bool {
  not cells.has(cell)
    and wild.approaches[cell] is some(last)
    and (is_crossing(land, cells, last.from, cell)
      or is_cutting_corner(land, cells, last.from, cell))
}

fn crosses(land: Land, inside: Set<Cell>, from: Cell, to: Cell) -> Bool {
  (left, right) = flanks(from, to)
  inside.has(from)
    or inside.has(to)
    or inside.has(left) and (inside.has(right) or land.covers[right] == :water)
    or inside.has(right) and land.covers[left] == :water
}

fn cuts_corner(land: Land, inside: Set<Cell>, from: Cell, to: Cell) -> Bool {
  (left, right) = flanks(from, to)
  (left_pace, right_pace) = (land.covers[left].pace, land.covers[right].pace)
  inside.has(left) and left_pace < right_pace or inside.has(right) and right_pace < left_pace
}

proof fn crosses_when_it_should(
  land: Land,
  cells: [Cell],
  inside: Set<Cell>,
  from: Cell,
  to: Cell,
) {
  require are_touching(from, to) and every cell: Cell { inside.has(cell) == cells.has(cell) }
  claim crosses(land, inside, from, to) == is_crossing(land, cells, from, to)
}

fn lee_of(land: Land, cells: Area, inside: Set<Cell>, wild: Fire) -> List<Cell> {
  proved require every cell: Cell { inside.has(cell) == cells.has(cell) }
  claim every cell: Cell { result.has(cell) == is_behind(land, cells, wild, cell) }

  prove every cell: Cell {
    if wild.approaches[cell] is some(last) {
      is_behind(land, cells, wild, cell)
        == (not inside.has(cell)
          and (crosses(land, inside, last.from, cell)
            or cuts_corner(land, inside, last.from, cell)))
    }
  }

  beside = cells.flat_map(cell => neighbors(cell))

  prove every other in cells {
    every cell: Cell {
      if other != cell and are_touching(other, cell) {
        neighbors(other).has(cell) and beside.has(cell)
      }
    }
  }

  beside.filter(cell => {
    not inside.has(cell)
      and wild.approaches[cell] is some(last)
      and (crosses(land, inside, last.from, cell) or cuts_corner(land, inside, last.from, cell))
  })
}

// It's the fire's own route, to the spot behind the break that gains the most of any that's
// reached.
pub spec fn is_detour(
  detour: Detour,
  land: Land,
  cells: [Cell],
  planned: Fire,
  wild: Fire,
) -> Bool {
  route = detour.route
  goal = route.last() else return false
  planned.took(route)
    and is_behind(land, cells, wild, goal)
    and detour.delay.planned == planned.times[goal] < unreached
    and detour.delay.wild == wild.times[goal]
    and detour.goes_through
      == (any i in 1..route.size { is_crossing(land, cells, route[i - 1], route[i]) })
    and every cell: Cell {
      if is_behind(land, cells, wild, cell) and planned.times[cell] < unreached {
        planned.times[cell] - wild.times[cell] <= detour.delay.planned - detour.delay.wild
      }
    }
}

pub fn passage(land: Land, cells: Area, planned: Fire, wild: Fire) -> Passage {
  spec is_any_reached = any cell: Cell {
    is_behind(land, cells, wild, cell) and planned.times[cell] < unreached
  }

  spec is_any_spared = any cell: Cell {
    is_behind(land, cells, wild, cell) and planned.times[cell] == unreached
  }

  claim match result {
    :by(_) => is_any_reached and not is_any_spared
    :holds_some(_) => is_any_reached and is_any_spared
    :holds => not is_any_reached and is_any_spared
    :shelters_nothing => not is_any_reached and not is_any_spared
  }

  claim if result.detour() is some(detour) { is_detour(detour, land, cells, planned, wild) }

  inside = Set.of(cells)
  lee = lee_of(land, cells, inside, wild)
  if lee.is_empty() { return :shelters_nothing }
  reached = lee.filter(cell => planned.times[cell] < unreached)
  goal = reached.max_by(cell => planned.times[cell] - wild.times[cell]) else return :holds
  route = planned.route_to(goal)
  prove every i in 1..route.size {
    crosses(land, inside, route[i - 1], route[i])
      == is_crossing(land, cells, route[i - 1], route[i])
  } by {
    crosses_when_it_should(land, cells, inside, route[i - 1], route[i])
  }

  detour = Detour {
    goes_through: any i in 1..route.size { crosses(land, inside, route[i - 1], route[i]) },
    delay: Delay { planned: planned.times[goal], wild: wild.times[goal] },
    route,
  }

  if reached.size == lee.size { :by(detour) } else { :holds_some(detour) }
}
