// What the page tests share.
import test_tabs { BrowserTab, css }

// The smallest box around the points of an SVG path, in cells, as (west, north, east, south).
pub fn bounds_of(tab: BrowserTab, selector: Str) -> (Int, Int, Int, Int) {
  var path = tab.attribute(css(selector), "d") else panic("{selector} isn't a path")
  for command in ["M", "Q", "L", "Z"] { path = path.replace(command, " ") }
  cells = path.words()
    .list()
    .filter_map(word => word.to_float())
    .map(at => (at / 10.0).floor().to_int_clamped(-9, 99))
  columns = List.filled_by(cells.size / 2, i => cells[2 * i]).sorted()
  rows = List.filled_by(cells.size / 2, i => cells[2 * i + 1]).sorted()
  (columns[0], rows[0], columns[columns.size - 1], rows[rows.size - 1])
}
