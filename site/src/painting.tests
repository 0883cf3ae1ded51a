import random
import test_tabs { BrowserTab, css }
import ./model/grid { column_of, row_of }
import ./model/line { line }
import ./model/places { is_roadless }
import ./model/valley { valley }
import ./test_helpers/browsing {
  bounds_of, cells_in, cleared, draw, go_to_year, notice, open_empty, point_to, surface, total_of,
}

with test_tabs

test "a quick drag leaves an unbroken strip under the pointer" {
  tab = open_empty()
  draw(tab, [(30, 28), (33, 31)])
  expect cleared(tab) == [(30, 28), (31, 29), (32, 30), (33, 31)]
}

test "a tool has its own usual width, which can be changed" {
  tab = open_empty()
  tab.click("Graze")
  draw(tab, [(41, 28)])
  expect cells_in(tab, ".fresh.graze .fill").size == 21
  tab.click("Erase")
  tab.click("50 m")
  draw(tab, [(39, 28), (43, 28)])
  expect cells_in(tab, ".fresh.graze .fill").size == 16
  draw(tab, [(41, 28)])
  expect tab.has_text(css(".advice"), "There's no Year 1 work there.")
}

test "the page says why part of a stroke was skipped" {
  tab = open_empty()
  draw(tab, [(51, 29)])
  expect tab.texts(notice) == ["Homes and water can't be cleared, so they were skipped."]
  draw(tab, [(11, 22)])
  expect tab.has_text(notice, "roadless")
  draw(tab, [(0, 36), (50, 36)])
  expect tab.has_text(notice, "budget ran out") and cleared(tab).size == 40
  tab.click("Thin")
  expect tab.count(notice) == 0
}

test "a strip across homes and into roadless ground is said to have both gaps" {
  tab = open_empty()
  draw(tab, [(51, 22), (51, 52)])
  expect tab.has_text(notice, "roadless")
  expect tab.has_text(notice, "Homes and water")
}

test "after any strip, the page gives the reason for each of its gaps, and no other" {
  set_time_limit(180s)
  tab = open_empty()
  var rng = random.new(1), most_reasons = 0
  for _ in 0..24 {
    trail = line(rng.below(96 * 64), rng.below(96 * 64))
    spots = trail.map(cell => (Int(column_of(cell)), Int(row_of(cell))))
    draw(tab, [spots[0], spots[spots.size - 1]])
    strip = cleared(tab)
    var reasons = Set<Text>()
    for i, cell in trail {
      if strip.has(spots[i]) { continue }
      is_unsuited = valley.covers[cell] is :homes | :water
      reasons.add(
        if is_roadless(cell) { "roadless" } else if is_unsuited { "Homes" } else { "budget" }
      )
    }

    for reason in ["roadless", "Homes", "budget"] {
      expect tab.has_text(css(".advice"), reason) == reasons.has(reason)
    }

    most_reasons = max(most_reasons, reasons.size)
    tab.press("ctrl+z")
  }

  expect most_reasons == 3
}

test "the fire on the map is held by a strip while it's still being drawn, and Escape takes it back" {
  tab = open_empty()
  wild = bounds_of(tab, ".front")
  point_to(tab, 55, 12)
  tab.pointer_down()
  point_to(tab, 66, 32)
  expect bounds_of(tab, ".front").0 > wild.0 and bounds_of(tab, ".wild-front") == wild
  tab.press("escape")
  point_to(tab, 60, 40)
  tab.pointer_up()
  expect cleared(tab) == [] and bounds_of(tab, ".front") == wild
}

test "the keyboard can paint" {
  tab = open_empty()
  tab.focus(surface)
  for key in ["shift+down", "space", "left", "left", "space", "left"] { tab.press(key) }
  expect cleared(tab) == [(46, 37), (47, 37), (48, 37)]
}

test "Enter paints as Space does, even if it's held until it repeats" {
  tab = open_empty(:laptop)
  tab.press_in(surface, "shift+down")
  tab.key_down("enter")
  for _ in 0..each(0, 1, 2) { tab.key_repeat("enter") }
  tab.key_up("enter")
  for key in ["left", "left", "enter", "left"] { tab.press(key) }
  expect cleared(tab) == [(46, 37), (47, 37), (48, 37)] and total_of(tab) == "$6,000 for 1 job"
  tab.click("Undo")
  expect cleared(tab) == [] and tab.is_disabled("Undo")
}

test "a strip drawn by keyboard is still there after a look at the next year" {
  tab = open_empty()
  tab.focus(surface)
  for key in ["shift+down", "space", "left", "left"] { tab.press(key) }
  expect tab.is_visible("Year 1: $6,000")
  for key in ["]", "["] { tab.press(key) }
  expect cleared(tab) == [(46, 37), (47, 37), (48, 37)]
}

test "whatever interrupts a stroke, it's kept as one step, unless it's taken back on purpose" {
  set_time_limit(240s)
  tab = open_empty()
  keys = ["tab", "]", "g", "l", "?", "ctrl+shift+z", "escape", "ctrl+z"]
  for cause in keys.list() + ["150 m", "Thin", "Still air", "Year 3: $0", "the map"] {
    tab.focus(surface)
    for key in ["c", "shift+down", "space", "left"] { tab.press(key) }
    if keys.has(cause) {
      tab.press(cause)
    } else if cause == "the map" {
      draw(tab, [(51, 29)])  // These are homes, so the click adds nothing.
    } else {
      tab.click(cause)
    }

    // This closes any dialog, and would drop a stroke that was still under way.
    tab.press("escape")
    cost = if cause is "escape" | "ctrl+z" { "$0" } else { "$4,000" }
    expect (cause, tab.name_of(css(".year:first-child"))) == (cause, "Year 1: {cost}")
    tab.press_in("Keys", "ctrl+z")
    expect tab.texts(css(".total strong")) == ["$0"] and tab.is_disabled("Undo")
  }
}

test "leaving the map finishes the keyboard's stroke, and puts the brush away" {
  tab = open_empty()
  tab.focus(surface)
  for key in ["shift+down", "space", "left"] { tab.press(key) }
  expect cleared(tab).size == 2 and tab.count(css(".brush-tip")) == 1
  tab.press("tab")
  expect cleared(tab) == [(47, 37), (48, 37)] and tab.count(css(".brush-tip")) == 0
}

test "a finger doesn't steer the mouse's stroke, and a touch that's canceled paints nothing" {
  tab = open_empty(:touch_laptop)
  point_to(tab, 30, 28)
  tab.pointer_down()
  tab.finger_down(surface, 405.0, 205.0)
  tab.finger_move(surface, 445.0, 205.0)
  tab.finger_up()
  point_to(tab, 32, 28)
  tab.pointer_up()
  expect cleared(tab) == [(30, 28), (31, 28), (32, 28)]
  tab.click("Undo")

  tab.finger_down(surface, 305.0, 285.0)
  tab.finger_move(surface, 335.0, 285.0)
  expect cleared(tab) == [(30, 28), (31, 28), (32, 28), (33, 28)]
  tab.cancel_touch()
  expect cleared(tab) == []
}

test "when the map is zoomed in, the brush still paints under the pointer, and Look only pans" {
  tab = open_empty()
  tab.click("Zoom in")
  test_tabs.wait(1s)
  zoomed = tab.bounding_box(surface)
  draw(tab, [(40, 30), (42, 30)])
  expect cleared(tab) == [(40, 30), (41, 30), (42, 30)] and tab.bounding_box(surface) == zoomed
  tab.click("Look")
  draw(tab, [(40, 34), (43, 34), (46, 34)])
  expect cleared(tab).size == 3 and tab.bounding_box(surface).x > zoomed.x
}

fn is_brush_in_sight(tab: BrowserTab) -> Bool {
  (brush, frame) = (tab.bounding_box(css(".brush-tip")), tab.bounding_box(css(".frame")))
  frame.x <= brush.x <= frame.x + frame.width - brush.width
    and frame.y <= brush.y <= frame.y + frame.height - brush.height
}

test "when the map is zoomed in, it follows the keyboard's brush" {
  tab = open_empty()
  tab.click("Zoom in")
  for _ in 0..7 { tab.press_in(surface, "shift+left") }
  expect is_brush_in_sight(tab)
}

test "at each zoom, the keyboard's brush starts in sight, and stays so all round the map" {
  set_time_limit(240s)
  tab = open_empty()
  for _ in 0..each(0, 1, 2) { tab.click("Zoom in") }
  test_tabs.wait(1s)
  tab.click("Look")
  draw(tab, [(40, 30), (45, 32), (58, 38)])
  tab.click("Graze")
  panned = tab.bounding_box(surface)
  for key in ["space", "escape"] { tab.press_in(surface, key) }
  expect is_brush_in_sight(tab) and tab.bounding_box(surface) == panned
  for (key, presses) in [("left", 10), ("up", 7), ("right", 19), ("down", 13)] {
    for _ in 0..presses {
      tab.press("shift+{key}")
      expect is_brush_in_sight(tab)
    }
  }

  expect (tab.bounding_box(surface).width - panned.width).abs() < 1.0
}

test "on a small laptop, a dab after a notice paints only what was under the brush" {
  tab = open_empty()
  tab.resize(1024, 740)
  tab.click("Graze")
  draw(tab, [(51, 29)])
  expect tab.count(notice) == 1
  point_to(tab, 41, 28)
  brush = tab.bounding_box(css(".brush-tip"))
  tab.pointer_down()

  // The hand slips by a pixel.
  tab.point_at(css("html"), brush.x + brush.width / 2.0 + 1.0, brush.y + brush.height / 2.0)
  tab.pointer_up()
  expect cells_in(tab, ".fresh.graze .fill").size == 21
}

test "no notice moves the map as it comes or goes, whatever the tool and the window" {
  set_time_limit(240s)
  tab = open_empty()
  for i, width in [360, 720, 1024, 1280] {
    go_to_year(tab, i + 1)
    tab.resize(width, 900)
    for tool in ["Erase", "Graze", "Thin", "Clear"] {
      tab.click(tool)
      place = tab.bounding_box(surface)

      // This finds nothing to erase, and then meets roadless ground, homes and the budget.
      draw(tab, [(11, 22), (90, 36)])
      expect tab.count(notice) == 1 and tab.bounding_box(surface) == place
      tab.pointer_down()
      expect tab.count(notice) == 0 and tab.bounding_box(surface) == place
      tab.press("escape")
      tab.pointer_up()
    }
  }
}
