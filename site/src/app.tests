import test_tabs { css, open_tab, wait }
import ./test_helpers/browsing { bounds_of, open_empty, surface, total_line }
import ./test_helpers/reference

with test_tabs

test "the map has the valley's three roads" { expect open_tab("/").count(css(".road")) == 3 }

test "the fire on the map starts at the chosen strike, and runs with the chosen wind" {
  tab = open_empty()
  tab.type("Minutes after the strike", "30")
  tab.click("Coyote Knob")
  tab.click("South gusts")
  expect tab.texts(css(".strike.lit")) == ["Coyote Knob"]
  expect tab.attribute(css(".vane path"), "transform") == "rotate(0)"

  // Coyote Knob is in column 58 and row 53.
  (_, north, _, south) = bounds_of(tab, ".front")
  expect 53 - north > 3 * (south - 53) > 0
  tab.click("West breeze")
  expect tab.attribute(css(".vane path"), "transform") == "rotate(90)"
  (west, _, east, _) = bounds_of(tab, ".front")
  expect east - 58 > 2 * (58 - west) > 0
}

// The box around the cells that have burned by some minute, as (west, north, east, south).
fn burned_by(times: [Int], minute: Int) -> List<Int> {
  cells = List.filled_by(times.size, cell => cell).filter(cell => times[cell] <= 60 * minute)
  columns = cells.map(cell => cell % 96).sorted()
  [columns[0], cells[0] / 96, columns[columns.size - 1], cells[cells.size - 1] / 96]
}

test "the front and each 15-minute line are where the second model has the fire" {
  tab = open_empty()
  tab.type("Minutes after the strike", "55")
  times = reference.times_of([], 0, 0)
  for (selector, minute) in [(".front", 55), (".wild-front", 55), (".band:last-of-type", 45)] {
    (west, north, east, south) = bounds_of(tab, selector)

    // A line runs between the last cell that has burned and the first that hasn't.
    outward = [-1, -1, 1, 1]
    for side, edge in burned_by(times, minute) {
      expect ([west, north, east, south][side] - edge) * outward[side] is 0 | 1
    }
  }
}

test "the tools give the price of a hectare, which is four cells" {
  expect open_empty().texts(css(".tools small")) == ["$1,000/ha", "$2,000/ha", "$8,000/ha"]
}

test "running the fire starts the clock over, and leaves a line for each 15 minutes" {
  tab = open_empty()
  tab.set_frame_rate(5)
  tab.click("Run fire")
  expect tab.texts(css(".minute")) == ["0 min"] and tab.count(css(".band")) == 0
  wait(11s)
  expect tab.texts(css(".minute")) == ["240 min"] and tab.count(css(".band")) == 16
  expect tab.is_visible("Run fire")
}

test "moving the clock by hand stops the fire there" {
  tab = open_empty()
  tab.click("Run fire")
  wait(200ms)
  tab.type("Minutes after the strike", "100")
  wait(1s)
  expect tab.texts(css(".minute")) == ["100 min"] and tab.is_visible("Run fire")
}

test "the page fits a phone and a small laptop" {
  tab = open_tab("/")
  for width in [360, 1024] {
    tab.resize(width, 740)
    expect not tab.overflows_horizontally(css("html"))
      and not tab.overflows_horizontally(css(".fire-controls"))
  }
}

test "on a phone, choosing a place brings the map back into view" {
  tab = open_tab("/")
  tab.resize(360, 740)
  tab.click(css(".place.lake_road button"))
  wait(1s)
  expect tab.bounding_box(surface).y > -1.0
}

test "a printout names its fire and has the work list, but no tools" {
  tab = open_tab("/")
  expect tab.is_visible("Erase")
  tab.set_printing(true)
  expect tab.texts(css(".fire-controls h2")) == ["Fire on the map: Raven Peak, northeast gale"]
  expect tab.is_visible(total_line) and not tab.is_visible("Erase")
}

test "random clicks and keys never break the page" {
  set_time_limit(180s)
  tab = open_tab("/")
  tab.set_frame_rate(2)
  tab.run_random_steps(40)
  expect tab.count(css(".road")) == 3
}
