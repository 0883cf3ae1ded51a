import test_tabs { css }
import ./model/valley { valley }
import ./test_helpers/browsing {
  bounds_of, cells_in, cleared, draw, go_to_year, open_empty, point_to,
}
import ./test_helpers/reference { Work }

with test_tabs

test "each year has its own budget, and charges a cell once however often it's painted" {
  tab = open_empty()
  tab.click("Graze")
  tab.click("50 m")
  draw(tab, [(38, 28), (41, 28), (38, 28)])
  expect tab.texts(css(".money")) == ["$79,000 left of $80,000"]
  tab.click("Clear")
  draw(tab, [(40, 28), (41, 28)])
  draw(tab, [(40, 28), (41, 28)])
  expect tab.texts(css(".money")) == ["$75,500 left of $80,000"]

  go_to_year(tab, 4)
  expect tab.texts(css(".money")) == ["$80,000 left of $80,000"]
  draw(tab, [(40, 28)])
  expect tab.texts(css(".money")) == ["$78,000 left of $80,000"]
  tab.click("Year 1: $4,500")
  expect tab.value("Year to show and paint") == "1" and cleared(tab).size == 2
  expect tab.bounding_box(css(".year[aria-pressed=true] .clear")).width
    > 7.0 * tab.bounding_box(css(".year[aria-pressed=true] .graze")).width
}

test "a strip in grass fades from the map over four years" {
  tab = open_empty()
  draw(tab, [(40, 28), (41, 28)])
  var opacities = List<F64>()
  for year in 2..=4 {
    go_to_year(tab, year)
    expect cleared(tab) == [] and cells_in(tab, ".old.clear") == [(40, 28), (41, 28)]
    opacities.push(tab.attribute(css(".old"), "opacity")?.to_float() else 0.0)
  }

  expect opacities[0] > opacities[1] > opacities[2] > 0.0
  go_to_year(tab, 5)
  expect tab.count(css(".old")) == 0
}

test "the fire on the map is that of the chosen year" {
  tab = open_empty()
  wild = bounds_of(tab, ".front")
  go_to_year(tab, 2)
  draw(tab, [(55, 12), (66, 32)])
  expect bounds_of(tab, ".front") != wild
  go_to_year(tab, 1)
  expect bounds_of(tab, ".front") == wild and tab.count(css(".old")) == 0
}

test "changing the year in the middle of a stroke finishes it in its own year" {
  tab = open_empty()
  point_to(tab, 40, 28)
  tab.pointer_down()
  go_to_year(tab, 2)
  tab.pointer_up()
  expect tab.is_visible("Year 1: $2,000") and tab.is_visible("Year 2: $0")
  expect tab.texts(css(".years h2")) == ["Year 2"]
}

test "pointing at a cell says what grows there, what's been done, and when fire comes" {
  tab = open_empty()
  go_to_year(tab, 2)
  draw(tab, [(57, 23), (61, 27)])
  point_to(tab, 60, 26)
  ground = "Grass at {valley.heights[96 * 26 + 60]} m"
  expect tab.texts(css(".readout > *"))
    == [ground, "Cleared strip in Year 2, lasts through Year 5", "Fire doesn't get here"]

  strip = Work { name: "clear", age: 1, cells: cleared(tab) }
  planned = reference.times_of([strip], 0, 0)[96 * 26 + 60] / 60
  wild = reference.times_of([], 0, 0)[96 * 26 + 60] / 60
  go_to_year(tab, 3)
  point_to(tab, 60, 26)
  expect tab.texts(css(".readout strong")) == ["Fire in {planned} min (+{planned - wild} min)"]
  tab.hover("Undo")
  expect tab.count(css(".readout")) == 0
}

test "the guide says how long each treatment lasts" {
  expect open_empty().texts(css(".guide dl:last-of-type div")) == [
    "Grazing 2 years in grass, 2 years in brush",
    "Thinning 5 years in brush, 10 years in timber",
    "Cleared strip 4 years in grass, 6 years in brush, 12 years in timber",
  ]
}
