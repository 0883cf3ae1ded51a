// What the page tests share.
import json
import test_tabs { BrowserTab, css, open_blank_tab, wait }
import ../model/plan { Plan }

pub const surface = css(".surface")

// The line above the map, and the one above the work list.
pub const notice = css(".notice")
pub const news = css(".news")

// The work list's rows, with each year's subtotal, and the total above them.
pub const rows = css(".work-table tbody tr")
pub const total_line = css(".total")

pub type Pointer = mouse | finger

pub table Screen | width: Int | height: Int | pointer: Pointer {
  usual          | 1280       | 800         | :mouse
  touch_laptop   | 1280       | 800         | :finger
  laptop         | 1440       | 900         | :mouse
  desktop        | 1920       | 1080        | :mouse
  phone          | 390        | 800         | :finger
  small_phone    | 360        | 740         | :finger
}

// It isn't taken from the page, since a new key there would lose everyone's plan.
const plan_key = "fuel-break-plan"

// `saved` is the text of the browser's saved plan. Without one, the page has the example.
pub fn open_page(screen: Screen = :usual, saved: Text? = none) -> BrowserTab {
  tab = open_blank_tab()
  if screen.pointer == :finger { tab.add_touch_screen() }
  tab.resize(screen.width, screen.height)
  tab.store(:local, plan_key, saved)
  tab.visit("/")
  tab
}

pub fn open_plan(plan: Plan, screen: Screen = :usual) -> BrowserTab {
  open_page(screen, saved: json.encode(plan))
}

pub fn open_empty(screen: Screen = :usual) -> BrowserTab { open_plan(Plan.empty(), screen) }

pub fn saved_text(tab: BrowserTab) -> Text? { tab.stored(:local, plan_key) }

// The copy that's kept of a saved plan that couldn't be read.
pub fn unread_text(tab: BrowserTab) -> Text? { tab.stored(:local, "{plan_key}.unread") }

// Saves a plan as another tab would. A tab that's frozen doesn't hear of that.
pub fn save_elsewhere(tab: BrowserTab, text: Str?, is_heard: Bool = true) {
  tab.store(:local, plan_key, text, is_heard: is_heard)
}

// The column and the row of each point of an SVG path.
pub fn points_of(tab: BrowserTab, selector: Str) -> List<(Int, Int)> {
  var path = tab.attribute(css(selector), "d") else panic("{selector} isn't a path")
  for command in ["M", "Q", "L", "Z"] { path = path.replace(command, " ") }
  numbers = path.words().list().filter_map(word => word.to_float())
  cells = numbers.map(at => (at / 10.0).floor().to_int_clamped(-9, 99))
  List.filled_by(cells.size / 2, i => (cells[2 * i], cells[2 * i + 1]))
}

// The smallest box around a path, in cells, as (west, north, east, south).
pub fn bounds_of(tab: BrowserTab, selector: Str) -> (Int, Int, Int, Int) {
  points = points_of(tab, selector)
  (across, down) = (points.map(point => point.0).sorted(), points.map(point => point.1).sorted())
  (across[0], down[0], across[across.size - 1], down[down.size - 1])
}

pub fn point_to(tab: BrowserTab, column: Int, row: Int) {
  tab.point_at(surface, F64(10 * column + 5), F64(10 * row + 5))
}

// Drags the brush through these cells.
pub fn draw(tab: BrowserTab, corners: [(Int, Int)]) {
  for i, (column, row) in corners {
    point_to(tab, column, row)
    if i == 0 { tab.pointer_down() }
  }

  tab.pointer_up()
}

// The cells that a path of squares covers, in reading order.
pub fn cells_in(tab: BrowserTab, selector: Str) -> List<(Int, Int)> {
  path = tab.attribute(css(selector), "d") else panic("{selector} isn't a path")
  var cells = List<(Int, Int)>()
  for square in path.split('M') {
    (some(x), some(rest)) = (square.cut(' ').0.to_int(), square.cut(' ').1) else continue
    cells.push((x / 10, (rest.cut('h').0.to_int() else panic("a square has a top")) / 10))
  }

  cells.sorted_by(((column, row)) => (row, column))
}

pub fn cleared(tab: BrowserTab) -> List<(Int, Int)> { cells_in(tab, ".fresh.clear .fill") }

pub fn go_to_year(tab: BrowserTab, year: Int) { tab.type("Year to show and paint", "{year}") }

// The cells of a route, without the points that only round its corners.
pub fn route_of(tab: BrowserTab, selector: Str) -> List<(Int, Int)> {
  points = points_of(tab, selector)
  points[..1].list() + List.filled_by(points.size / 2, i => points[2 * i + 1])
}

// The cells at the two ends of a route.
pub fn ends_of(tab: BrowserTab, selector: Str) -> ((Int, Int), (Int, Int)) {
  points = points_of(tab, selector)
  (points[0], points[points.size - 1])
}

// What each job's row has under one of the work list's headings.
pub fn listed_under(tab: BrowserTab, heading: Str) -> List<Text> {
  tab.texts(css(".work-table tr:not(.table-group) > td[data-label='{heading}']"))
}

pub fn wait_for_figures(tab: BrowserTab) {
  for _ in 0..20 {
    if tab.count(css(".progress"), showing: "Working out") == 0 { return }
    wait(500ms)
  }

  panic("the figures never came")
}

// The seven cards' times in each of the ten years.
pub fn all_headlines(tab: BrowserTab) -> List<List<Text>> {
  List.filled_by(10, year => {
    go_to_year(tab, year + 1)
    tab.texts(css(".place .time"))
  })
}

// A point of the window, in pixels from its top left corner.
pub type Spot = (F64, F64)

pub fn middle_of(tab: BrowserTab, target: Str) -> Spot {
  box = tab.bounding_box(target)
  (box.x + box.width / 2.0, box.y + box.height / 2.0)
}

// Presses whatever is at this point of the window, and lets go.
pub fn click_at(tab: BrowserTab, pointer: Pointer, spot: Spot) {
  layer = css(if tab.count(css("dialog[open]")) > 0 { "dialog[open]" } else { "html" })
  box = tab.bounding_box(layer)
  (x, y) = (spot.0 - box.x, spot.1 - box.y)
  if pointer == :mouse {
    tab.point_at(layer, x, y)
    tab.pointer_down()
    tab.pointer_up()
  } else {
    tab.finger_down(layer, x, y)
    tab.finger_up()
  }
}

// What the plan costs and how many jobs it has, as in "$2,000 for 1 job".
pub fn total_of(tab: BrowserTab) -> Text { tab.texts(total_line)[0].cut_text(", ").0 }

pub const example_total = "$281,250 for 19 jobs"

// The link under "Where" in a job's row.
pub fn place_of(job: Int) -> Text { css("tr:has([aria-label='Open job {job}']) .link") }

pub fn move_job(tab: BrowserTab, job: Int, year: Int) {
  tab.click("Open job {job}")
  tab.type("Move to", "Year {year}")
  tab.click("Move job")
}
