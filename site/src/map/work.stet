// The treatments, as the map shows them.
import ../model/grid { Cell }
import ../model/plan { Plan, Year }
import ../model/regrowth { remnant }
import ../model/valley { valley }
import ../model/stroke { footprint }
import ../model/treatment { Treatment }
import ../state/document
import ../state/editing
import ./paths

pub view Hatching() {
  <defs>
    <pattern id="graze" width="5" height="5" patternUnits="userSpaceOnUse">
      <rect width="5" height="5" fill="#c9a6e8"/>
      <circle cx="2.5" cy="2.5" r="0.9" fill="#6b3a99"/>
    </pattern>
    <pattern
      id="thin"
      width="4"
      height="4"
      patternUnits="userSpaceOnUse"
      patternTransform="rotate(45)"
    >
      <rect width="4" height="4" fill="#7fd6d0"/>
      <rect width="1.3" height="4" fill="#0d6b70"/>
    </pattern>
  </defs>
}

// Older work is drawn fainter as the vegetation comes back, in this many steps.
const fade_steps = 4

// The cells where earlier years' work still counts, by its treatment and how much of it is left.
fn regrowing(plan: Plan, year: Year) -> Map<(Treatment, Int), List<Cell>> {
  var groups = Map<(Treatment, Int), List<Cell>>()
  for cell in Set.of(plan.seasons[..year].flat_map(season => season.work.keys())) {
    left = remnant(valley.covers[cell], plan, cell, year) else continue
    if left.done == year { continue }
    life = left.years_left + year - left.done
    groups.get_or_insert((left.treatment, (fade_steps * left.years_left).ceil_div(life)), [])
      .push(cell)
  }

  groups
}

pub view OldWork() {
  for (treatment, strength), cells in regrowing(document.plan, editing.year) {
    <path
      class="old fill {treatment.name}"
      opacity={0.1 + 0.13 * F64(strength)}
      d={paths.squares(cells)}
    />
  }
}

pub view FreshWork() {
  for treatment in Treatment.all {
    shape = paths.squares(editing.draft.seasons[editing.year].cells_with(treatment))

    // The edge is drawn first, so that the fill hides all of it but the outside.
    <g class="fresh {treatment.name}">
      <path class="edge" d={shape}/>
      <path class="fill" d={shape}/>
    </g>
  }
}

pub view Brush() {
  if editing.cursor is some(cell) {
    <path class="brush-tip" d={paths.squares(footprint(cell, editing.width))}/>
  }
}
