// A planner for fuel breaks. The rules are in model/, and what the page remembers is in state/.
import icons { Icon }
import site
import widgets/dialog
import widgets/tooltips
import ./state/document
import ./state/editing
import ./model/example { example }
import ./panels/findings { Findings }
import ./panels/guide { Guide }
import ./panels/reports { Reports }
import ./panels/saved_plan { SavedPlanAlert }
import ./panels/years { Years }
import ./panels/toolbar { Toolbar }
import ./commands
import ./double_clicks
import ./map/map { ValleyMap }
import ./panels/fire_controls { FireControls }

const config = site.Config { base: "./", render: :in_browser }

view Page() {
  <div class="planner" on.keydown={commands.take_key(event)}>
    <Masthead/>
    <SavedPlanAlert/>
    <main>
      <div class="workbench">
        <Toolbar/>
        <ValleyMap/>
        <Years/>
        <Reports/>
      </div>
      <div class="sidebar">
        <FireControls/>
        <Findings/>
        <Guide/>
      </div>
    </main>
    <double_clicks.Shield/>
    <dialog.ConfirmDialog/>
    <tooltips.Tooltips/>
  </div>
}

// There's only one saved plan, and Undo's steps aren't saved with it.
fn agrees_to_lose_plan(question: Str, accept: Str) -> Bool {
  await dialog.confirm(
    question,
    detail: "Undo can bring your plan back, but not once you reload or close this tab, or change the plan in another.",
    accept: accept,
    decline: "Keep my plan",
    is_destructive: true,
  )
}

fn offer_example() {
  if await agrees_to_lose_plan("Replace your plan with the example?", "Replace it") {
    editing.load_example()
  }
}

fn offer_to_start_over() {
  if await agrees_to_lose_plan("Erase all ten years of your plan?", "Erase it") {
    editing.start_over()
  }
}

view Masthead() {
  <header class="masthead" id="top">
    <h1><Icon name={icons.flame}/>"Fuel Break Planner"</h1>
    <p>"Paint treatments on the hills, and see how many minutes they buy."</p>
    <div class="actions">
      <button
        class="ghost small"
        disabled={document.plan == example}
        on.click={await offer_example()}
      >
        "Example plan"
      </button>
      <button
        class="ghost small"
        disabled={document.plan.is_empty()}
        on.click={await offer_to_start_over()}
      >
        "Start over"
      </button>
      <commands.KeysButton/>
    </div>
  </header>
}
