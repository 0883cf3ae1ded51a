// The brush, and the other ways of changing the plan.
import ../model/example { example }
import ../model/grid { Cell }
import ../model/painting
import ../model/plan { Plan, Year, year_count }
import ../model/stroke { Ink, Stroke, Width }
import ../model/valley { valley }
import ../words
import ./document
import ./lines

pub table Tool | label: Str | ink: Ink?      | usual_width: Width {
  look         | "Look"     | none           | :narrow
  graze        | "Graze"    | :treat(:graze) | :wide
  thin         | "Thin"     | :treat(:thin)  | :medium
  clear        | "Clear"    | :treat(:clear) | :narrow
  erase        | "Erase"    | :erase         | :medium
}

pub var year: Year = 0
pub var tool = Tool.clear
pub var width = Tool.clear.usual_width

// The cell that the pointer or the arrow keys are on.
pub var cursor: Cell? = none

// A stroke only becomes part of the plan when it's finished.
pub var stroke: Stroke? = none

pub live draft = if @stroke is some(stroke) {
  stroke.applied_to(document.plan, valley).plan
} else {
  document.plan
}

// A stroke that's under way already looks like part of the plan, so doing something else keeps it.
pub fn move_on() {
  lines.hear(:moved_on)
  finish_stroke()
}

// For a change to a job in the work list. Returns false, and does nothing, if a stroke that was
// under way or another tab has left the list behind. The job may then have other cells, buy more
// than its row said, or be gone.
pub fn change_as_listed<E>(make_change: fn(edit Plan) fails E) -> Bool {
  listed = copy document.plan
  move_on()
  document.change_if_still(listed, make_change)
}

pub fn choose_year(chosen: Year) {
  move_on()
  @year = chosen
}

pub fn choose_tool(chosen: Tool) {
  move_on()
  (@tool, @width) = (chosen, chosen.usual_width)
}

pub fn choose_width(chosen: Width) {
  move_on()
  @width = chosen
}

pub fn move_cursor(to: Cell?) {
  @cursor = to
  if to is some(cell) and edit @stroke is some(stroke) { stroke.extend_to(cell) }
}

pub fn begin_stroke(at: Cell) {
  ink = @tool.ink else return

  // This comes first, so that a stroke which `move_on` finishes keeps its line.
  lines.hear(:stroke_begun)
  move_on()
  @stroke = Stroke(ink, @year, @width, at)
  @cursor = at
}

pub fn abandon_stroke() {
  @stroke = none
  lines.hear(:moved_on)
}

pub fn finish_stroke() {
  finished = @stroke.take() else return
  var complaint: Text? = none
  document.change(plan => {
    outcome = finished.applied_to(plan, valley)
    complaint = match finished.ink {
      :treat(treatment) => words.skipped(outcome.obstacles, treatment)
      :erase if outcome.plan == plan => words.nothing_to_erase(@year)
      :erase => none
    }

    plan = outcome.plan
  })

  if complaint is some(text) { lines.say(:editing, text) }
}

// In the middle of a stroke, that's the step to take back.
pub fn undo() {
  if @stroke is none { step_through_history(() => document.undo_step()) } else { abandon_stroke() }
}

pub fn redo() { step_through_history(() => document.redo_step()) }

// Goes to a year that the step changed, since it could otherwise pass unseen.
fn step_through_history(take_step: fn()) {
  move_on()
  before = copy document.plan
  take_step()
  changed = List
    .filled_by(year_count, it => Year(it))
    .filter(it => document.plan.seasons[it] != before.seasons[it])
  if not changed.has(@year) { @year = changed.first() else @year }
}

pub fn start_over() { replace_plan(Plan.empty(), words.started_over) }

pub fn load_example() { replace_plan(example, words.took_example) }

// There's no step to undo if another tab has done the same while the planner was being asked.
fn replace_plan(next: Plan, sentence: fn(Bool) -> Text) {
  choose_year(0)
  can_undo = document.change(it => it = next)
  lines.say(:editing, sentence(can_undo))
}

pub live can_repeat = @year > 0 and not document.plan.seasons[@year - 1].work.is_empty()

pub fn repeat_last_year() {
  move_on()
  var ran_out = false
  document.change(plan => {
    ran_out = painting.repeat_last_year(edit plan, valley, @year).has(:over_budget)
  })

  if ran_out { lines.say(:editing, words.repeated_in_part) }
}
