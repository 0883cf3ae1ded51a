// The plan, which is kept in the browser, and the steps that can be undone.
import storage
import extra/undo
import ../model/example { example }
import ../model/plan { Plan }
import ../model/valley { valley }
import ../model/workable { workable_part }
import ../work_list { work_list }
import ./lines

const key = "fuel-break-plan"

var history = undo.History<Plan>.new(max_steps: 200)

live saved = storage.slot(key, example, on.outside_change: hear_other_tab())

// After another tab has changed the plan, Undo would erase that tab's work.
fn hear_other_tab() {
  @history.clear()
  lines.hear(:plan_changed)
}

fn save(plan: Plan) {
  @saved.set(plan)
  lines.hear(:plan_changed)
}

// Everything that's drawn, costed or changed starts from this, and never from what's saved.
pub live plan = workable_part(@saved.value, valley)

pub live jobs = work_list(@plan)

// What the saved plan would have spent on work that can't be done.
pub live cost_left_out = @saved.value.cost() - @plan.cost()

// While what's saved can't be read, an open tab keeps its plan, and a new one has the example. The
// next change replaces the text, which the slot first copies to another key.
pub live is_unreadable = @saved.is_unreadable

pub fn saved_text() -> Text? { Storage.get(:local, key) }

pub live can_undo = @history.can_undo()
pub live can_redo = @history.can_redo()

// A frozen tab doesn't hear what the others save, so every change begins by looking.
pub fn newest_plan() -> Plan {
  @saved.read_again()
  @plan
}

// So does waking up or printing, which would otherwise show an old plan's figures.
task look_before_showing {
  loop {
    await Window.wait_for(["visibilitychange", "pageshow", "beforeprint"])
    @saved.read_again()
  }
}

// Saves a change as one step to undo. Returns false, and adds no step, if the plan comes out the
// same. If `make_change` fails, nothing is saved.
pub fn change<E>(make_change: fn(edit Plan) fails E) -> ignorable Bool {
  var next = newest_plan()
  make_change(edit next)
  if next == @plan { return false }
  @history.record(@plan)
  save(next)
  true
}

// For a change that only makes sense for one plan. Returns false if that's no longer the newest.
pub fn change_if_still<E>(expected: Plan, make_change: fn(edit Plan) fails E) -> Bool {
  var is_expected = false
  change(newest => {
    is_expected = newest == expected
    if is_expected { make_change(edit newest) }
  })

  is_expected
}

pub fn undo_step() {
  var restored = newest_plan()
  if @history.undo(edit restored) { save(restored) }
}

pub fn redo_step() {
  var restored = newest_plan()
  if @history.redo(edit restored) { save(restored) }
}
