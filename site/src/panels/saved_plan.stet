// Says so when the plan on the page isn't the one that's saved.
import browser
import ../model/example { example }
import ../state/document
import ../words

fn download_saved_text() {
  text = document.saved_text() else return
  Files.download(File([text], "unreadable-plan.txt"))
}

pub view SavedPlanAlert() {
  if document.is_unreadable {
    <div class="alert warning" role="alert">
      <p>
        "Your saved plan couldn't be read, so this is "
        if document.plan == example { "the example plan. " } else { "the one that this tab had. " }
        "Your next change will replace what's saved, so download that first if it might be mended."
      </p>
      <button class="small" on.click={download_saved_text()}>"Download the saved plan"</button>
    </div>
  }
  if document.cost_left_out > 0 {
    <div class="alert warning" role="alert">
      <p>
        "Your saved plan had {words.dollars(document.cost_left_out)} of work on homes, water, "
        "roadless ground or plants that it doesn't suit. That has been left out, and the rest kept."
      </p>
    </div>
  }
}
