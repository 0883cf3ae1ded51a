import json
import random
import test_tabs { BrowserTab, css, role, wait }
import ./test_helpers/browsing {
  Screen, Spot, cleared, click_at, draw, example_total, middle_of, notice, open_empty, open_page,
  place_of, point_to, save_elsewhere, saved_text, surface, total_of,
}
import ./test_helpers/plans { plan_of_strips }

with test_tabs

// The second click is where the first was, whatever has come to be there.
fn double_click(tab: BrowserTab, screen: Screen, target: Str) {
  tab.hover(target)
  spot = middle_of(tab, target)
  click_at(tab, screen.pointer, spot)
  wait(150ms)
  click_at(tab, screen.pointer, spot)
}

fn scroll_until(tab: BrowserTab, target: Str, y: F64) {
  tab.scroll_by(css("h1"), 0.0, middle_of(tab, target).1 - y)
  wait(1s)
}

test "a double click that closes a dialog leaves the plan alone" {
  set_time_limit(240s)
  screen = each(Screen.laptop, Screen.desktop, Screen.phone)
  tab = open_page(screen)
  for opener in ["Start over", "Keys", "Open job 1"] {
    if opener == "Keys" and screen == :phone { continue }
    tab.click(opener)
    wait(1s)
    double_click(tab, screen, if opener == "Start over" { "Keep my plan" } else { "Close" })
    expect total_of(tab) == example_total and tab.is_disabled("Undo")
    expect tab.count(role(:dialog)) == 0 and not tab.is_focused(surface)
    wait(1s)
  }
}

test "a double click on Erase it leaves an empty plan, which is one step to undo" {
  set_time_limit(120s)
  screen = each(Screen.laptop, Screen.desktop, Screen.phone)
  tab = open_page(screen)
  tab.click("Start over")
  wait(1s)
  double_click(tab, screen, "Erase it")
  expect total_of(tab) == "$0 for 0 jobs"
  tab.click("Undo")
  expect total_of(tab) == example_total and tab.is_disabled("Undo")
}

test "a double click on Replace it gives just the example" {
  set_time_limit(120s)
  screen = each(Screen.laptop, Screen.desktop, Screen.phone)
  tab = open_page(screen)
  save_elsewhere(tab, json.encode(plan_of_strips([[(38, 28)]])))
  tab.click("Example plan")
  wait(1s)
  double_click(tab, screen, "Replace it")
  expect total_of(tab) == example_total
}

test "a double click on a link that scrolls to the map does what one click does" {
  set_time_limit(240s)
  (screen, link, y) = each(
    (Screen.laptop, place_of(3), 450.0),
    (Screen.laptop, css(".fire-table .arrival", text: "67 +18"), 450.0),
    (Screen.phone, css(".place.alder_flat button"), 200.0),
  )
  tab = open_page(screen)
  if link.contains("fire-table") { tab.click("All 12 fires") }
  scroll_until(tab, link, y)
  double_click(tab, screen, link)
  expect tab.bounding_box(surface).y > -1.0 and tab.is_disabled("Undo")

  wait(1s)
  draw(tab, [(38, 28)])
  tab.click("Work list")
  expect total_of(tab) == "$283,250 for 20 jobs"
}

fn is_in(tab: BrowserTab, target: Str, spot: Spot) -> Bool {
  box = tab.bounding_box(target)
  box.x < spot.0 < box.x + box.width and box.y < spot.1 < box.y + box.height
}

test "whatever is clicked first, and however the map gets under the pointer, the rest does nothing" {
  set_time_limit(300s)
  screen = each(Screen.laptop, Screen.phone)
  tab = open_page(screen)
  map = tab.bounding_box(surface)
  var rng = random.new(1)
  for round in 0..16 {
    tab.click(["Clear", "Erase", "Graze", "Look"][round % 4])
    tab.scroll_by(css("h1"), 0.0, map.y + map.height + 300.0 * rng.float())
    wait(1s)
    spot = (
      map.x + 30.0 + (map.width - 190.0) * rng.float(),
      map.y + 30.0 + (map.height - 60.0) * rng.float(),
    )
    click_at(tab, screen.pointer, spot)
    if tab.count(role(:dialog)) > 0 { tab.press("escape") }
    plan = saved_text(tab)
    tab.scroll_by(css("html"), 0.0, -9000.0)

    // It may be a triple click, and the hand may slip.
    for _ in 0..1 + rng.below(2) {
      wait(Duration.from_ms(rng.below(400)))
      slipped = (spot.0 + 50.0 * rng.float() - 25.0, spot.1 + 50.0 * rng.float() - 25.0)
      expect is_in(tab, surface, slipped)
      click_at(tab, screen.pointer, slipped)
    }

    wait(1s)
    expect saved_text(tab) == plan and tab.count(notice) == 0
    expect tab.bounding_box(surface) == map
  }
}

test "a double click on a zoom button doesn't paint, even if it slips off the button" {
  set_time_limit(120s)
  screen = each(Screen.laptop, Screen.phone)
  tab = open_page(screen)
  for button in ["Zoom in", "Zoom out", "Show all"] {
    (x, y) = middle_of(tab, button)
    click_at(tab, screen.pointer, (x, y))
    wait(150ms)
    click_at(tab, screen.pointer, (x, y - 30.0))
    expect tab.is_disabled("Undo") and tab.count(notice) == 0
    wait(1s)
  }
}

test "a click that's later, further off, or after another on the map still paints" {
  set_time_limit(120s)
  tab = open_page(:laptop)
  tab.click("Start over")
  (x, y) = middle_of(tab, "Keep my plan")
  click_at(tab, :mouse, (x, y))
  (gap, slip) = each((500ms, 0.0), (0ms, 52.0))
  wait(gap)
  click_at(tab, :mouse, (x, y - slip))
  expect total_of(tab) == "$283,250 for 20 jobs"
  click_at(tab, :mouse, (x, y - slip - 30.0))
  expect total_of(tab) == "$285,250 for 21 jobs"
}

test "a double click on the map paints once with a brush in hand, and zooms in with Look" {
  tab = open_empty(:laptop)
  whole = tab.bounding_box(surface)
  point_to(tab, 38, 28)
  tab.double_click(surface)
  wait(1s)
  expect cleared(tab) == [(38, 28)] and total_of(tab) == "$2,000 for 1 job"
  expect tab.bounding_box(surface) == whole
  tab.click("Undo")
  expect cleared(tab) == [] and tab.is_disabled("Undo")

  tab.click("Look")
  point_to(tab, 38, 28)
  tab.double_click(surface)
  wait(1s)
  expect tab.bounding_box(surface).width > 1.5 * whole.width
  expect cleared(tab) == [] and tab.is_disabled("Undo")
}
