import test_tabs { css, open_tab }
import ./browsing { open_empty, bounds_of, cells_in, cleared, draw, go_to_year, point_to }

with test_tabs

test "each year has its own budget, and charges a cell once however often it's painted" {
  tab = open_empty()
  tab.click("Graze")
  tab.click("50 m")
  draw(tab, [(38, 28), (41, 28), (38, 28)])
  expect tab.texts(css(".money")) == ["$79,000 left of $80,000"]
  tab.click("Clear")
  draw(tab, [(40, 28), (41, 28)])
  draw(tab, [(40, 28), (41, 28)])
  expect tab.texts(css(".money")) == ["$75,500 left of $80,000"]

  go_to_year(tab, 4)
  expect tab.texts(css(".money")) == ["$80,000 left of $80,000"]
  draw(tab, [(40, 28)])
  expect tab.texts(css(".money")) == ["$78,000 left of $80,000"]
  tab.click("Year 1: $4,500")
  expect tab.value("Year to show and paint") == "1" and cleared(tab).size == 2
  expect tab.bounding_box(css(".year[aria-pressed=true] .clear")).width
    > 7.0 * tab.bounding_box(css(".year[aria-pressed=true] .graze")).width
}

test "a strip in grass fades from the map over four years" {
  tab = open_empty()
  draw(tab, [(40, 28), (41, 28)])
  var opacities = List<F64>()
  for year in 2..=4 {
    go_to_year(tab, year)
    expect cleared(tab) == [] and cells_in(tab, ".old.clear") == [(40, 28), (41, 28)]
    opacities.push(tab.attribute(css(".old"), "opacity")?.to_float() else 0.0)
  }

  expect opacities[0] > opacities[1] > opacities[2] > 0.0
  go_to_year(tab, 5)
  expect tab.count(css(".old")) == 0
}

test "the fire on the map is that of the chosen year" {
  tab = open_empty()
  wild = bounds_of(tab, ".front")
  go_to_year(tab, 2)
  draw(tab, [(55, 12), (66, 32)])
  expect bounds_of(tab, ".front") != wild
  go_to_year(tab, 1)
  expect bounds_of(tab, ".front") == wild and tab.count(css(".old")) == 0
}

test "changing the year in the middle of a stroke drops the stroke" {
  tab = open_empty()
  point_to(tab, 40, 28)
  tab.pointer_down()
  go_to_year(tab, 2)
  tab.pointer_up()
  expect tab.is_visible("Year 1: $0") and tab.is_visible("Year 2: $0")
  expect tab.texts(css(".years h2")) == ["Year 2"]
}
