// The work that the district means to do in each of the next ten years.
import json { Json }
import ./grid { Cell }
import ./treatment { Treatment }

pub const year_count = 10
pub const yearly_budget = 80_000

// The first year is 0.
pub type Year = Int where 0 <= it < year_count

// One year's work. A cell has at most one entry in the map, so it can only be charged once.
//
// The map's order matters, though `==` ignores it, and it's saved with the plan. The jobs of each
// treatment are numbered in the order of their first cells here. A new cell goes last, and no
// method but `put_first` and `swap_out` moves another. So taking out a whole job leaves the rest in
// order, and any other change has to end with `jobs.keep_jobs_in_order`.
pub type Season { pub readonly work: Map<Cell, Treatment> = Map() }
  claim @work.values().sum(treatment => treatment.price) <= yearly_budget

pub fn Season.cost(self) -> Int { @work.values().sum(treatment => treatment.price) }

pub fn Season.price_of(self, cell: Cell) -> Int { @work.get(cell)?.price else 0 }

pub fn Season.cells_with(self, treatment: Treatment) -> List<Cell> {
  claim result.size == @work.values().count(it => it == treatment)
  claim every cell: Cell { result.has(cell) == (@work.get(cell) == treatment) }
  claim every cell: Cell {
    result.count(it => it == cell) == if @work.get(cell) == treatment { 1 } else { 0 }
  }

  var cells = List<Cell>()
  for cell, planned in @work {
    if planned == treatment { cells.push(cell) }
  }

  cells
}

// Whether the cell gets this treatment or a stronger one.
pub fn Season.has_at_least(self, cell: Cell, treatment: Treatment) -> Bool {
  @work.get(cell) is some(planned) and planned.is_at_least(treatment)
}

pub spec fn Season.includes(self, other: Season) -> Bool {
  every cell, treatment in other.work { @has_at_least(cell, treatment) }
}

pub spec fn Season.can_afford(self, cell: Cell, treatment: Treatment) -> Bool {
  @cost() - @price_of(cell) + treatment.price <= yearly_budget
}

// A stronger treatment takes the place of a weaker one, and only the difference is charged. A
// weaker one changes nothing. Returns false if the budget won't stretch to it.
pub fn Season.treat(edit self, cell: Cell, treatment: Treatment) -> Bool {
  spec extra = max(treatment.price - old @price_of(cell), 0)
  claim result == (old @cost() + extra <= yearly_budget)
  claim if result {
    @has_at_least(cell, treatment) and @cost() == old @cost() + extra
  }

  claim if not result or old @has_at_least(cell, treatment) { identical(self, old self) }
  claim every other: Cell { other == cell or @work.get(other) == (old @work).get(other) }
  claim @includes(old self)

  if @has_at_least(cell, treatment) { return true }
  if @cost() - @price_of(cell) + treatment.price > yearly_budget { return false }
  @work[cell] = treatment
  true
}

// The rest stay in order.
pub fn Season.erase(edit self, cells: [Cell]) {
  claim every cell: Cell {
    @work.get(cell) == if cells.has(cell) { none } else { (old @work).get(cell) }
  }

  // A stroke can sweep thousands of cells that have no work, and those needn't be searched.
  treated = cells.filter(cell => @work.has(cell))
  @work.retain((cell, _) => not treated.has(cell))
}

// Erases a cell, and puts the last one in its place, which can renumber the jobs. It's only for
// `workable_part`, which says why.
pub fn Season.swap_out(edit self, cell: Cell) {
  claim not @work.has(cell) and @cost() == old @cost() - old @price_of(cell)
  claim every other: Cell { other == cell or @work.get(other) == (old @work).get(other) }

  @work.swap_remove(cell)
}

// Changes only the order of the work.
pub fn Season.put_first(edit self, cells: [Cell]) {
  claim every cell: Cell { @work.get(cell) == (old @work).get(cell) }
  claim @cost() == old @cost()

  order = cells + @work.keys()
  var reordered = Map<Cell, Treatment>()
  for done, cell in order {
    invariant every other: Cell {
      reordered.get(other) == if order[..done].has(other) { @work.get(other) } else { none }
    }

    if @work.get(cell) is some(treatment) { reordered[cell] = treatment }
  }

  proof permutation_of_equal_maps(reordered, @work)
  @work = reordered
}

pub data Plan { seasons: List<Season> } where seasons.size == year_count

pub Season is Json
pub Plan is Json

pub fn Plan.empty() -> Plan {
  claim every season in result.seasons { season.work.is_empty() }

  Plan { seasons: List.filled(year_count, Season {}) }
}

pub fn Plan.is_empty(self) -> Bool { @seasons.all(season => season.work.is_empty()) }

pub fn Plan.cost(self) -> Int { @seasons.sum(season => season.cost()) }

// A copy of the plan, with some cells erased from one year.
pub fn Plan.without(self, year: Year, cells: [Cell]) -> Plan {
  claim result.differs_only_in(year, self) and @includes(result)
  claim every cell: Cell {
    result.seasons[year].work.get(cell)
      == if cells.has(cell) { none } else { @seasons[year].work.get(cell) }
  }

  var rest = copy self
  rest.seasons[year].erase(cells)
  rest
}

// Whether this plan does all that the other does, or better, in the same years.
pub spec fn Plan.includes(self, other: Plan) -> Bool {
  every year: Year { @seasons[year].includes(other.seasons[year]) }
}

pub spec fn Plan.differs_only_in(self, year: Year, other: Plan) -> Bool {
  every kept: Year {
    kept == year or identical(@seasons[kept], other.seasons[kept])
  }
}
