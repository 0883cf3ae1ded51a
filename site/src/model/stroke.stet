// One drag of the brush across the map.
import ./grid { Cell, column_of, row_of, shifted }
import ./jobs { keep_jobs_in_order }
import ./land { Land }
import ./line { is_gapless, line }
import ./painting { Obstacle, are_to_blame, is_erased, is_painted }
import ./places { is_roadless }
import ./plan { Plan, Year }
import ./treatment { Treatment }
import ./workable { is_workable }

// `radius` is how many cells the brush reaches beyond the one under the pointer.
pub table Width | label: Str | radius: Int {
  narrow        | "50 m"     | 0
  medium        | "150 m"    | 1
  wide          | "250 m"    | 2
}

// The brush is a square, less its corners if it's wide.
pub spec fn is_under_brush(cell: Cell, center: Cell, width: Width) -> Bool {
  across = (column_of(cell) - column_of(center)).abs()
  down = (row_of(cell) - row_of(center)).abs()
  across <= width.radius and down <= width.radius and across + down < 4
}

// The cells under a round brush.
pub fn footprint(center: Cell, width: Width) -> List<Cell> {
  claim every cell: Cell { result.has(cell) == is_under_brush(cell, center, width) }

  var cells = List<Cell>()
  for down in -width.radius..=width.radius {
    for across in -width.radius..=width.radius {
      is_in_circle = across * across + down * down <= width.radius * width.radius + 1
      if is_in_circle and shifted(center, across, down) is some(cell) { cells.push(cell) }
    }
  }

  cells
}

pub type Ink = treat(Treatment) | erase

// The cells are in the order that they were painted, which is the order that they're paid for.
// `trail` is where the middle of the brush has been.
pub type Stroke {
  pub readonly ink: Ink,
  pub readonly year: Year,
  pub readonly width: Width,
  pub readonly trail: ProofOnly<List<Cell>>,
  tip: Cell,
  cells: Set<Cell>,
}
  claim is_gapless(@trail) and @trail.last() == @tip
  claim every cell: Cell { @cells.has(cell) == is_swept(cell, @trail, @width) }

pub spec fn is_swept(cell: Cell, trail: [Cell], width: Width) -> Bool {
  any center in trail { is_under_brush(cell, center, width) }
}

pub fn Stroke.new(ink: Ink, year: Year, width: Width, start: Cell) -> Stroke {
  claim result.ink == ink and result.year == year and result.width == width
  claim result.trail == [start]

  Stroke {
    ink,
    year,
    width,
    trail: proof_only([start]),
    tip: start,
    cells: Set.of(footprint(start, width)),
  }
}

pub fn Stroke.extend_to(edit self, end: Cell) {
  claim @ink == old @ink and @year == old @year and @width == old @width
  claim @trail == old @trail + line(old @tip, end) and @trail.last() == end

  centers = line(@tip, end)
  for center in centers {
    for cell in footprint(center, @width) { @cells.add(cell) }
  }

  @tip = end
  @trail = proof_only(@trail + centers)
}

pub data Outcome { plan: Plan, obstacles: Set<Obstacle> = Set() }

pub fn Stroke.applied_to(self, take plan: Plan, land: Land) -> Outcome {
  spec before = (old plan).seasons[@year]
  spec swept = @cells.map(cell => cell)
  claim result.plan.differs_only_in(@year, old plan)
  claim if is_workable(old plan, land) { is_workable(result.plan, land) }
  claim match @ink {
    :treat(treatment) => result.plan.includes(old plan)
      and is_painted(result.plan.seasons[@year], before, land, treatment, swept)
      and are_to_blame(result.obstacles, result.plan.seasons[@year], land, treatment, swept)
    :erase => is_erased(result.plan.seasons[@year], before, swept) and result.obstacles.is_empty()
  }

  untouched = copy plan.seasons[@year]
  var outcome = Outcome { plan }
  cells = @cells.map(cell => cell)
  match @ink {
    :treat(treatment) =>
      outcome.obstacles = painting.paint(edit outcome.plan, land, @year, treatment, cells)
    :erase => outcome.plan.seasons[@year].erase(cells)
  }

  keep_jobs_in_order(edit outcome.plan.seasons[@year], untouched)
  outcome
}

// Erasing takes the work under the brush, in the stroke's own year, and no other.
pub proof fn erasing_takes_only_what_it_covers(
  stroke: Stroke,
  plan: Plan,
  land: Land,
  year: Year,
  cell: Cell,
) {
  require stroke.ink is :erase
  claim stroke.applied_to(plan, land).plan.seasons[year].work.get(cell)
    == if year == stroke.year and is_swept(cell, stroke.trail, stroke.width) {
      none
    } else {
      plan.seasons[year].work.get(cell)
    }
}

// A drag with the clearing tool leaves a gapless strip along its whole trail, or else says what got
// in the way.
pub proof fn a_drag_leaves_no_silent_gap(stroke: Stroke, plan: Plan, land: Land) {
  require stroke.ink == :treat(:clear)

  spec outcome = stroke.applied_to(plan, land)
  spec season = outcome.plan.seasons[stroke.year]
  claim is_gapless(stroke.trail)
  claim every cell in stroke.trail {
    season.work.get(cell) == :clear
      or is_roadless(cell) and outcome.obstacles.has(:roadless)
      or land.covers[cell] is :homes | :water and outcome.obstacles.has(:unsuited)
      or not season.can_afford(cell, :clear) and outcome.obstacles.has(:over_budget)
  }
}
