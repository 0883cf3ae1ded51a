// The example under "Try it" in README.md.
import test_tabs { css, open_tab, role }
import ./test_helpers/browsing { example_total, rows, surface, total_of, wait_for_figures }

with test_tabs

const alder_flat = css(".place.alder_flat")

test "the README's example gives the figures that it says" {
  set_time_limit(120s)
  tab = open_tab("/")
  expect total_of(tab) == example_total
  for button in ["Start over", "Erase it"] { tab.click(button) }
  expect tab.texts(alder_flat)
    == ["Alder Flat 48 min No gain Coyote Knob, south gusts worst was 48 min"]

  tab.hover(css("h1"))
  for _ in 0..20 {
    if not tab.is_focused(role(:button, "Undo")) { tab.press("tab") }
  }

  for _ in 0..2 { tab.press("tab") }
  expect tab.is_focused(surface)
  for key in ["shift+down", "space", "shift+right", "shift+right", "space"] { tab.press(key) }
  expect tab.texts(alder_flat)
    == ["Alder Flat 49 min +1 min Raven Peak, northeast gale worst was 48 min"]

  wait_for_figures(tab)
  expect tab.texts(rows)[1..]
    == ["1 Cleared strip 400 m south of Alder Flat 2.75 $22,000 22 $1,000 Alder Flat, Valley Road"]
}
