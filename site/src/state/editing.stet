// The plan, and the brush that changes it.
import ../model/grid { Cell }
import ../model/painting { Obstacle }
import ../model/plan { Plan, Year }
import ../model/stroke { Ink, Stroke, Width }
import ../model/valley { valley }
import ../words

pub table Tool | label: Str | ink: Ink?      | usual_width: Width {
  look         | "Look"     | none           | :narrow
  graze        | "Graze"    | :treat(:graze) | :wide
  thin         | "Thin"     | :treat(:thin)  | :medium
  clear        | "Clear"    | :treat(:clear) | :narrow
  erase        | "Erase"    | :erase         | :medium
}

pub var plan = Plan.empty()
pub var year: Year = 0
pub var tool = Tool.clear
pub var width = Tool.clear.usual_width

// The cell that the pointer or the arrow keys are on.
pub var cursor: Cell? = none

// A stroke only becomes part of the plan when it's finished.
pub var stroke: Stroke? = none
pub live draft = if @stroke is some(stroke) { stroke.applied_to(@plan, valley).plan } else { @plan }

// Why some of the last stroke was skipped.
pub var notice: Text? = none

pub fn choose_year(chosen: Year) {
  abandon_stroke()
  @year = chosen
}

pub fn choose_tool(chosen: Tool) {
  abandon_stroke()
  (@tool, @width) = (chosen, chosen.usual_width)
}

pub fn choose_width(chosen: Width) {
  abandon_stroke()
  @width = chosen
}

pub fn move_cursor(to: Cell?) {
  @cursor = to
  if to is some(cell) and edit @stroke is some(stroke) { stroke.extend_to(cell) }
}

pub fn begin_stroke(at: Cell) {
  ink = @tool.ink else return
  @stroke = Stroke(ink, @year, @width, at)
  @cursor = at
  @notice = none
}

pub fn abandon_stroke() {
  @stroke = none
  @notice = none
}

pub fn finish_stroke() {
  finished = @stroke.take() else return
  outcome = finished.applied_to(@plan, valley)
  @notice = match finished.ink {
    :treat(treatment) => Obstacle.all
      .first_where(it => outcome.obstacles.has(it))
      .map(it => Text(words.skipped(it, treatment)))
    :erase if outcome.plan == @plan =>
      "There's no {words.year_name(@year)} work there. Each year's work is erased in its own year."
    :erase => none
  }

  @plan = outcome.plan
}
