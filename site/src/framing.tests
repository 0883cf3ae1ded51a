import test_tabs { BrowserTab, css, wait }
import ./browsing { cells_in, open_sized, place_of, surface }

with test_tabs

fn press_all(tab: BrowserTab, targets: [Text]) {
  for target in targets { tab.click(target) }
  wait(1s)
}

// Whether all of each cell is inside the map's frame, to within half a pixel.
fn are_in_view(tab: BrowserTab, cells: [(Int, Int)]) -> Bool {
  (map, frame) = (tab.bounding_box(surface), tab.bounding_box(css(".zoomable-frame")))
  side = map.width / 96.0
  cells.all(((column, row)) => {
    (x, y) = (map.x + side * F64(column) - frame.x, map.y + side * F64(row) - frame.y)
    -0.5 < x < frame.width - side + 0.5 and -0.5 < y < frame.height - side + 0.5
  })
}

test "a job's place shows the job on a zoomed map, which stays put if it's in view already" {
  set_time_limit(120s)
  tab = open_sized(1440, 900)
  press_all(tab, ["Zoom in", "Zoom in", place_of(6)])
  thinned = cells_in(tab, ".fresh.thin .fill")
  expect tab.texts(css(".years h2")) == ["Year 2"] and thinned.size == 39
  expect are_in_view(tab, thinned)

  press_all(tab, ["Show all", "Zoom in"])
  zoomed = tab.bounding_box(surface)
  press_all(tab, [place_of(8)])
  expect tab.bounding_box(surface) == zoomed
}
