import json
import random
import test_tabs { BrowserTab, css, wait }
import ./model/grid { column_of, row_of }
import ./test_helpers/browsing { Screen, cells_in, open_page, place_of, save_elsewhere, surface }
import ./test_helpers/plans { plan_of_strips }
import ./work_list { work_list }

with test_tabs

fn press_all(tab: BrowserTab, targets: [Text]) {
  for target in targets { tab.click(target) }
  wait(1s)
}

// Whether all of each cell is inside the map's frame, to within half a pixel.
fn are_in_view(tab: BrowserTab, cells: [(Int, Int)]) -> Bool {
  (map, frame) = (tab.bounding_box(surface), tab.bounding_box(css(".zoomable-frame")))
  side = map.width / 96.0
  cells.all(((column, row)) => {
    (x, y) = (map.x + side * F64(column) - frame.x, map.y + side * F64(row) - frame.y)
    -0.5 < x < frame.width - side + 0.5 and -0.5 < y < frame.height - side + 0.5
  })
}

test "a job's place shows the job on a zoomed map, which stays put if it's in view already" {
  set_time_limit(120s)
  tab = open_page(:laptop)
  press_all(tab, ["Zoom in", "Zoom in", place_of(6)])
  thinned = cells_in(tab, ".fresh.thin .fill")
  expect tab.texts(css(".years h2")) == ["Year 2"] and thinned.size == 39
  expect are_in_view(tab, thinned)

  press_all(tab, ["Show all", "Zoom in"])
  zoomed = tab.bounding_box(surface)
  press_all(tab, [place_of(8)])
  expect tab.bounding_box(surface) == zoomed
}

test "from any view, a job's place shows all of the job, and moves the map only if it has to" {
  set_time_limit(300s)

  // Two jobs are in corners, and the third is too tall for the closest zoom.
  plan =
    plan_of_strips([[(0, 0)], [(95, 63), (92, 63)], [(40, 24), (36, 46)], [(60, 18), (62, 18)]])
  jobs = work_list(plan)
  screen = each(Screen.laptop, Screen.phone)
  tab = open_page(screen)
  save_elsewhere(tab, json.encode(plan))
  var rng = random.new(screen.width), moves = 0
  for round in 0..12 {
    tab.press_in("Show all", "enter")
    for _ in 0..round % 3 { tab.press_in("Zoom in", "enter") }
    arrow = ["left", "right", "up", "down"][rng.below(4)]
    for _ in 0..rng.below(6) { tab.press_in(css(".zoomable-frame"), arrow) }
    wait(1s)

    job = jobs[round % jobs.size]
    cells = job.cells.map(cell => (Int(column_of(cell)), Int(row_of(cell))))
    for _ in 0..2 {
      (was_in_view, before) = (are_in_view(tab, cells), view_of(tab))
      press_all(tab, [place_of(1 + round % jobs.size)])
      expect (round, are_in_view(tab, cells)) == (round, true)
      expect (round, view_of(tab) == before) == (round, was_in_view)
      expect view_of(tab)[2] <= before[2]
      expect (round, fills_frame(tab)) == (round, true)
      if not was_in_view { moves += 1 }
    }
  }

  expect jobs.size == 4 and moves >= 5
}

// Where the map is in its frame, and its width, in whole pixels.
fn view_of(tab: BrowserTab) -> List<F64> {
  (map, frame) = (tab.bounding_box(surface), tab.bounding_box(css(".zoomable-frame")))
  [map.x - frame.x, map.y - frame.y, map.width].map(pixels => pixels.round())
}

fn fills_frame(tab: BrowserTab) -> Bool {
  (map, frame) = (tab.bounding_box(surface), tab.bounding_box(css(".zoomable-frame")))
  -0.5 < frame.x - map.x < map.width - frame.width + 0.5
    and -0.5 < frame.y - map.y < map.height - frame.height + 0.5
}
