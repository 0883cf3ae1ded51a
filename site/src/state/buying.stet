// What each job buys, as far as that has been worked out.
import tasks
import worker
import ../appraisal { Appraisal }
import ../model/plan { Plan }
import ../model/valley { valley }
import ../work_list { Worths }
import ./document
import ./results

// Redrawing a long list for every job would leave no time for the brush.
const time_between_draws = 300ms

var appraised = Plan.empty()
var found = Worths()
var has_given_up = false

// From the moment that the plan changes, nothing that was found for the old one can be read.
live is_current = @appraised == document.plan
pub live worths = if @is_current { @found } else { Worths() }
pub live has_failed = @is_current and @has_given_up

task appraise {
  restart on document.plan

  (@appraised, @found, @has_given_up) = (document.plan, Worths(), false)
  if @appraised.is_empty() { return }

  // The ten-year charts go first, in case there's only one core to spare.
  await sleep(150ms)
  await until not results.is_looking_ahead
  @has_given_up = not (await tasks.isolated(() => await fill_in(@appraised)) catch _ { false })
}

// Returns false if there's no worker to do it.
fn fill_in(plan: Plan) -> Bool {
  var appraisal = await worker.keep(() => Appraisal(valley, plan)) else return false
  var ready = Worths(), last_draw = Clock.monotonic()
  while await appraisal.run((edit it) => it.next()) is some((job, worth)) {
    ready[job.id()] = worth
    if Clock.monotonic() - last_draw >= time_between_draws {
      (@found, last_draw) = (ready, Clock.monotonic())
    }
  }

  @found = ready
  true
}
