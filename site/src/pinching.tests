import test_tabs { BrowserTab, css, wait }
import ./browsing { example_total, open_empty, open_sized, surface, total_of }

with test_tabs

// How many times the map is enlarged.
fn scale_of(tab: BrowserTab) -> F64 {
  tab.bounding_box(surface).width / tab.bounding_box(css(".frame")).width
}

test "a pinch zooms with a brush in hand, and the finger that's left paints nothing" {
  set_time_limit(120s)
  (tool, x, y) = each(("Clear", 405.0, 305.0), ("Erase", 555.0, 365.0))
  tab = open_sized(390, 800)
  tab.tap(tool)
  tab.finger_down(surface, x - 30.0, y)
  wait(50ms)
  tab.finger_down(surface, x + 30.0, y, finger: 2)
  tab.finger_move(surface, x - 80.0, y)
  tab.finger_move(surface, x + 60.0, y, finger: 2)
  lifted = each(1, 2)
  tab.finger_up(finger: lifted)
  tab.finger_move(surface, x, y + 30.0, finger: 3 - lifted)
  tab.finger_up(finger: 3 - lifted)
  expect total_of(tab) == example_total and tab.is_disabled("Undo")
  expect scale_of(tab) > 2.0 and tab.attribute(tool, "aria-pressed") == "true"
}

test "one finger paints, before a pinch and after it" {
  tab = open_empty(has_touch: true)
  tab.resize(390, 800)
  tab.finger_down(surface, 325.0, 265.0)
  tab.finger_move(surface, 385.0, 265.0)
  tab.finger_up()
  expect total_of(tab) == "$14,000 for 1 job"

  // The second finger drops a stroke however long it is.
  tab.finger_down(surface, 105.0, 365.0)
  tab.finger_move(surface, 305.0, 365.0)
  wait(2s)
  expect tab.is_visible("Year 1: $56,000")
  tab.finger_down(surface, 405.0, 365.0, finger: 2)
  expect tab.is_visible("Year 1: $14,000")
  for finger in [1, 2] { tab.finger_up(finger: finger) }

  tab.finger_down(surface, 325.0, 305.0)
  tab.finger_up()
  expect total_of(tab) == "$16,000 for 2 jobs"
}
