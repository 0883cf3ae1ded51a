import test_tabs { css, open_tab, wait }
import ./browsing { open_empty, bounds_of }

with test_tabs

test "the map has the valley's three roads" { expect open_tab("/").count(css(".road")) == 3 }

test "the fire on the map starts at the chosen strike, and runs with the chosen wind" {
  tab = open_empty()
  tab.type("Minutes after the strike", "30")
  tab.click("Coyote Knob")
  tab.click("South gusts")
  expect tab.texts(css(".strike.lit")) == ["Coyote Knob"]
  expect tab.attribute(css(".vane path"), "transform") == "rotate(0)"

  // Coyote Knob is in column 58 and row 53.
  (_, north, _, south) = bounds_of(tab, ".front")
  expect 53 - north > 3 * (south - 53) > 0
  tab.click("West breeze")
  expect tab.attribute(css(".vane path"), "transform") == "rotate(90)"
  (west, _, east, _) = bounds_of(tab, ".front")
  expect east - 58 > 2 * (58 - west) > 0
}

test "running the fire starts the clock over, and leaves a line for each 15 minutes" {
  tab = open_empty()
  tab.set_frame_rate(5)
  tab.click("Run fire")
  expect tab.texts(css(".minute")) == ["0 min"] and tab.count(css(".band")) == 0
  wait(11s)
  expect tab.texts(css(".minute")) == ["240 min"] and tab.count(css(".band")) == 16
  expect tab.is_visible("Run fire")
}

test "moving the clock by hand stops the fire there" {
  tab = open_empty()
  tab.click("Run fire")
  wait(200ms)
  tab.type("Minutes after the strike", "100")
  wait(1s)
  expect tab.texts(css(".minute")) == ["100 min"] and tab.is_visible("Run fire")
}

test "the page fits a phone and a small laptop" {
  tab = open_tab("/")
  for width in [360, 1024] {
    tab.resize(width, 740)
    expect not tab.overflows_horizontally(css("html"))
      and not tab.overflows_horizontally(css(".fire-controls"))
  }
}

test "on a phone, choosing a place brings the map back into view" {
  tab = open_tab("/")
  tab.resize(360, 740)
  tab.click(css(".place.lake_road button"))
  wait(1s)
  expect tab.bounding_box(css(".surface")).y > -1.0
}

test "a printout names its fire and has the work list, but no tools" {
  tab = open_tab("/")
  expect tab.is_visible("Erase")
  tab.set_printing(true)
  expect tab.texts(css(".fire-controls h2")) == ["Fire on the map: Raven Peak, northeast gale"]
  expect tab.is_visible(css(".total")) and not tab.is_visible("Erase")
}

test "random clicks and keys never break the page" {
  set_time_limit(180s)
  tab = open_tab("/")
  tab.set_frame_rate(2)
  tab.run_random_steps(40)
  expect tab.count(css(".road")) == 3
}
