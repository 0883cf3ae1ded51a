// Takes whole jobs off the plan, one at a time or by trimming.
import tasks
import worker
import ../model/plan { Plan }
import ../model/valley { valley }
import ../trim { Trimmed, trim }
import ../words
import ../work_list { Item }
import ./document { Remark }
import ./editing

// A word about the last try. That a trim was overtaken stays true whatever happens next.
type News = plain(Remark) | promising_undo(Remark) | trim_overtaken

var latest: News? = none

// A move shares the line. Its word is kept apart, so that a trim which it overtakes can't replace
// it.
var about_move: Remark? = none

pub live news = if run_trim.running {
  "Trimming…"
} else {
  [document.text_of(@about_move), text_of(@latest)].filter_map(it => it).join(" ")
}

fn text_of(news: News?) -> Text? {
  match try news {
    :plain(remark) | :promising_undo(remark) => document.text_of(remark)
    :trim_overtaken => "The plan changed during the trim, so it dropped nothing."
  }
}

fn say(text: Str) {
  (@about_move, @latest) = (none, :plain(document.remark(text)))
}

pub fn say_of_move(text: Str) { (@about_move, @latest) = (document.remark(text), none) }

// Once a stroke has begun, Undo would take that back instead.
task withdraw_promise {
  run while editing.stroke is not none

  if @latest is some(:promising_undo(_)) { @latest = none }
}

// Returns false if the list was out of date, since the job may then buy more than its row said.
pub fn drop(job: Item) -> Bool {
  listed = copy document.plan
  editing.move_on()
  if not document.replace_if_still(listed, listed.without(job.year, job.cells)) {
    say("The plan had just changed, so nothing was dropped.")
    return false
  }

  text = "Dropped job {job.number}, which saves {words.dollars(job.cost)}. Undo brings it back."
  (@about_move, @latest) = (none, :promising_undo(document.remark(text)))
  true
}

type Ending = finished(Trimmed) | overtaken | failed

pub action run_trim() {
  skip if running

  editing.move_on()
  plan = document.newest_plan()
  match await race(() => await trim_in_worker(plan), () => await change_from(plan)) {
    :finished(trimmed) if document.replace_if_still(plan, trimmed.plan) =>
      say(words.trimmed(trimmed.dropped.size, plan.cost() - trimmed.plan.cost()))

    // Whoever changed the plan may make several more strokes before they look here.
    :finished(_) | :overtaken => @latest = :trim_overtaken
    :failed => say("The trim couldn't be worked out, so it dropped nothing.")
  }
}

fn trim_in_worker(plan: Plan) -> Ending {
  found = await tasks.isolated(() => await worker.run(() => trim(valley, plan))) catch _ { none }
  trimmed = found else return :failed

  // A stroke that's under way may be about to change the plan.
  await until editing.stroke is none
  :finished(trimmed)
}

fn change_from(plan: Plan) -> Ending {
  await until document.plan != plan
  :overtaken
}

pub fn stop_trim() {
  run_trim.stop()
  say("The trim was stopped, so it dropped nothing.")
}
