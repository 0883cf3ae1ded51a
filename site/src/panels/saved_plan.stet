// Says so when the plan on the page isn't the one that's saved.
import ../state/document
import ../words

pub view SavedPlanAlert() {
  if document.cost_left_out > 0 {
    <p class="alert warning" role="alert">
      "Your saved plan had {words.dollars(document.cost_left_out)} of work on homes, water, "
      "roadless ground or plants that it doesn't suit. That has been left out, and the rest kept."
    </p>
  }
}
