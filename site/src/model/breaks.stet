// Finds the breaks that are standing in some year, and a fire's fastest way past each.
import ./forecast { Delay }
import ./grid { Cell, cell_count, neighbors }
import ./land { Fuel, Land }
import ./patches { patches }
import ./places { Area }
import ./spread { Fire }
import ./step { flanks, unreached }

// A break is a patch of ground where work of any kind, from any year, still slows a fire.
pub fn breaks_in(land: Land, fuel: Fuel) -> List<Area> {
  var slowed = List<Cell>()
  for cell in 0..cell_count {
    if fuel[cell] > land.covers[cell].pace { slowed.push(cell) }
  }

  patches(slowed)
}

// The fastest route from the strike to a spot behind a break. Of those that the fire reaches, it's
// the one that's sheltered for longest.
pub data Detour { route: List<Cell>, goes_through: Bool, delay: Delay }

pub type Passage =
  | by(Detour)          // The fire reaches all of the ground behind it.
  | holds_some(Detour)  // The fire is shut out of some of that ground, and reaches the rest.
  | holds               // The fire never gets behind it.
  | shelters_nothing    // Even untreated, this fire wouldn't cross it to get anywhere else.

pub fn Passage.detour(self) -> read Detour? {
  match self {
    :by(detour) | :holds_some(detour) => detour
    :holds | :shelters_nothing => none
  }
}

// Whether a step goes into or out of a break, or squeezes between two of its cells.
fn crosses(inside: Set<Cell>, from: Cell, to: Cell) -> Bool {
  (left, right) = flanks(from, to)
  inside.has(from) or inside.has(to) or inside.has(left) and inside.has(right)
}

// The cells behind a break are those beside it that the untreated fire would come to across it.
fn lee_of(cells: Area, inside: Set<Cell>, wild: Fire) -> List<Cell> {
  cells.flat_map(cell => neighbors(cell)).filter(cell => {
    not inside.has(cell)
      and wild.approaches[cell] is some(last)
      and crosses(inside, last.from, cell)
  })
}

pub fn passage(cells: Area, planned: Fire, wild: Fire) -> Passage {
  inside = Set.of(cells)
  lee = lee_of(cells, inside, wild)
  if lee.is_empty() { return :shelters_nothing }
  reached = lee.filter(cell => planned.times[cell] < unreached)
  goal = reached.max_by(cell => planned.times[cell] - wild.times[cell]) else return :holds
  route = planned.route_to(goal)
  detour = Detour {
    goes_through: any i in 1..route.size { crosses(inside, route[i - 1], route[i]) },
    delay: Delay { planned: planned.times[goal], wild: wild.times[goal] },
    route,
  }

  if reached.size == lee.size { :by(detour) } else { :holds_some(detour) }
}
