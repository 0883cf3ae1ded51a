import random
import test_tabs { BrowserTab, css, wait }
import ./test_helpers/browsing { example_total, open_empty, open_page, surface, total_of }

with test_tabs

const frame = css(".frame")

// How many times the map is enlarged.
fn scale_of(tab: BrowserTab) -> F64 {
  tab.bounding_box(surface).width / tab.bounding_box(frame).width
}

test "a pinch zooms with a brush in hand, and the finger that's left paints nothing" {
  set_time_limit(120s)
  (tool, x, y) = each(("Clear", 405.0, 305.0), ("Erase", 555.0, 365.0))
  tab = open_page(:phone)
  tab.tap(tool)
  tab.finger_down(surface, x - 30.0, y)
  wait(50ms)
  tab.finger_down(surface, x + 30.0, y, finger: 2)
  tab.finger_move(surface, x - 80.0, y)
  tab.finger_move(surface, x + 60.0, y, finger: 2)
  lifted = each(1, 2)
  tab.finger_up(finger: lifted)
  tab.finger_move(surface, x, y + 30.0, finger: 3 - lifted)
  tab.finger_up(finger: 3 - lifted)
  expect total_of(tab) == example_total and tab.is_disabled("Undo")
  expect scale_of(tab) > 2.0 and tab.attribute(tool, "aria-pressed") == "true"
}

test "one finger paints, before a pinch and after it" {
  tab = open_empty(:phone)
  tab.finger_down(surface, 325.0, 265.0)
  tab.finger_move(surface, 385.0, 265.0)
  tab.finger_up()
  expect total_of(tab) == "$14,000 for 1 job"

  // The second finger drops a stroke however long it is.
  tab.finger_down(surface, 105.0, 365.0)
  tab.finger_move(surface, 305.0, 365.0)
  wait(2s)
  expect tab.is_visible("Year 1: $56,000")
  tab.finger_down(surface, 405.0, 365.0, finger: 2)
  expect tab.is_visible("Year 1: $14,000")
  for finger in [1, 2] { tab.finger_up(finger: finger) }

  tab.finger_down(surface, 325.0, 305.0)
  tab.finger_up()
  expect total_of(tab) == "$16,000 for 2 jobs"
}

// Up to three fingers land, move and lift in any order, but the first two are down together. They
// keep to the left of the zoom buttons.
fn play_fingers(tab: BrowserTab, seed: Int, has_brush: Bool) {
  var rng = random.new(seed), down = List<Int>()
  for step in 0..9 {
    (x, y) = (10.0 + 230.0 * rng.float(), 10.0 + 220.0 * rng.float())
    finger = if step < 2 { 1 + step } else { 1 + rng.below(3) }
    if step == 0 and has_brush {
      // A stroke comes first, where Look would pan.
      tab.finger_down(frame, 120.0, 120.0)
      tab.finger_move(frame, x, y)
      down.push(finger)
    } else if not down.has(finger) {
      tab.finger_down(frame, x, y, finger: finger)
      down.push(finger)
    } else if down.size > 1 and rng.below(3) == 0 {
      tab.finger_up(finger: finger)
      down.retain(other => other != finger)
    } else {
      tab.finger_move(frame, x, y, finger: finger)
    }
  }

  for finger in down { tab.finger_up(finger: finger) }
  wait(1s)
}

test "whatever two or three fingers do with a brush in hand, it's just what they do with Look" {
  set_time_limit(300s)
  tab = open_page(:phone)
  var most_scale = 1.0
  for seed in 0..8 {
    views = ["Look", ["Clear", "Erase", "Graze", "Thin"][seed % 4]].map(tool => {
      for button in [tool, "Show all", "Zoom in"] { tab.press_in(button, "enter") }
      wait(1s)
      play_fingers(tab, seed, tool != "Look")
      most_scale = max(most_scale, scale_of(tab))
      tab.bounding_box(surface)
    })

    expect tab.is_disabled("Undo") and tab.is_visible("Year 1: $66,000")
    (look, brush) = (views[0], views[1])
    gaps = [look.x - brush.x, look.y - brush.y, look.width - brush.width]
    expect (seed, gaps.filter(pixels => pixels.abs() >= 3.0)) == (seed, [])
  }

  expect most_scale > 2.5
}

test "a pinch paints nothing if one of its fingers misses the map" {
  set_time_limit(120s)
  tab = open_page(:phone)
  (miss, missing) = each((css(".advice"), 1), (css(".advice"), 2), (Text("Zoom out"), 2))
  for finger in [1, 2] {
    if finger == missing {
      tab.finger_down(miss, 15.0, 15.0, finger: finger)
    } else {
      tab.finger_down(surface, 385.0, 285.0, finger: finger)
    }
  }

  tab.finger_move(surface, 325.0, 285.0, finger: 3 - missing)
  for finger in [1, 2] { tab.finger_up(finger: finger) }
  expect total_of(tab) == example_total and tab.is_disabled("Undo")
}
