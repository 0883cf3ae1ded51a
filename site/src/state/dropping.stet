// Takes whole jobs off the plan.
import ../model/plan { Plan }
import ../words
import ../work_list { Item }
import ./document
import ./editing

// A word about the last try, with the plan that it left. It's shown until that changes.
data News { text: Text, plan: Plan }

var latest: News? = none
pub live news = if @latest is some(latest) and latest.plan == document.plan { latest.text } else { "" }

fn say(text: Str) { @latest = News { text, plan: document.plan } }

// Returns false if the list was out of date, since the job may then buy more than its row said.
pub fn drop(job: Item) -> Bool {
  listed = copy document.plan
  editing.move_on()
  if not document.replace_if_still(listed, listed.without(job.year, job.cells)) {
    say("The plan had just changed, so nothing was dropped.")
    return false
  }

  say("Dropped job {job.number}, which saves {words.dollars(job.cost)}. Undo brings it back.")
  true
}
