import test_tabs { css }
import ./model/places { Strike }
import ./model/wind { Wind }
import ./test_helpers/browsing { cleared, draw, ends_of, go_to_year, open_empty, points_of }
import ./test_helpers/plans { ring }
import ./test_helpers/reference { Work }

with test_tabs

const cards = css("[aria-label=Breaks] li")

test "with no breaks, the list says so" {
  tab = open_empty()
  tab.click("Breaks (0)")
  expect tab.is_visible("No break is standing in Year 1. Paint one on the map.")
}

test "a break's route runs from the strike, around the strip, to the spot whose times it gives" {
  tab = open_empty()
  draw(tab, [(56, 20), (62, 26)])
  tab.click("Breaks (1)")
  expect ends_of(tab, ".past-break .route").0 != (78, 11)
  tab.click(css("[aria-label=Breaks] button"))
  (start, (column, row)) = ends_of(tab, ".past-break .route")
  expect start == (78, 11)

  // The strip is where the column is 36 more than the row, and the fire comes from the northeast.
  expect column - row is 34 | 35 and 20 < row < 28
  expect not points_of(tab, ".past-break .route").any(((x, y)) => x - y == 36 and 20 < y < 26)

  planned = reference.times_of([Work { name: "clear", age: 0, cells: cleared(tab) }], 0, 0)[96 * row
      + column]
    / 60
  wild = reference.times_of([], 0, 0)[96 * row + column] / 60
  expect tab.texts(cards) == [
    "A · Goes around {planned} min +{planned - wild} min 500 m northeast of Alder Flat was {wild} min",
  ]
}

test "each break has its own letter and route, until it has grown back" {
  tab = open_empty()
  tab.click("Graze")
  draw(tab, [(36, 24), (46, 38)])
  tab.click("Clear")
  draw(tab, [(56, 20), (62, 26)])
  tab.click("Breaks (2)")
  expect tab.texts(css(".letter")) == ["A", "B"] and tab.count(css(".past-break")) == 2
  expect tab.texts(css("[aria-label=Breaks] .name")) == ["A · Goes around", "B · Burns through"]
  go_to_year(tab, 3)
  expect tab.texts(css(".letter")) == ["A"] and tab.is_visible("Breaks (1)")
}

test "a strip across a corner of the map holds" {
  tab = open_empty()
  draw(tab, [(0, 8), (8, 0)])
  tab.click("Breaks (1)")
  expect tab.texts(css("[aria-label=Breaks] .name")) == ["A · Never gets behind it"]
  expect tab.count(css(".past-break")) == 0
}

test "a break that shelters nothing has no time, and no route past it" {
  tab = open_empty(:laptop)
  draw(tab, [(95, 63)])
  tab.click("Breaks (1)")
  expect tab.texts(cards) == ["A · Shelters nothing by itself 1,300 m southeast of Lakeside"]
  expect tab.count(css(".past-break")) == 0
}

test "a ring round a neighborhood shuts every fire out, and has a time only for its far side" {
  set_time_limit(120s)
  tab = open_empty()
  draw(tab, ring)
  tab.click("Breaks (1)")
  tab.click(css("[aria-label=Breaks] button"))
  fence = Work { name: "clear", age: 0, cells: cleared(tab) }
  for strike in Strike.all {
    for wind in Wind.all {
      tab.click(css(".sidebar .segmented button", text: strike.label))
      tab.click(css(".sidebar .segmented button", text: wind.label))
      (start, (column, row)) = ends_of(tab, ".past-break .route")
      expect start == (Int(strike.column), Int(strike.row))
        and (column - 51).abs() + (row - 29).abs() > 8

      planned = reference.times_of([fence], Int(strike), Int(wind))[96 * row + column] / 60
      wild = reference.times_of([], Int(strike), Int(wind))[96 * row + column] / 60
      expect tab.texts(cards) == [
        "A · Shut out of some ground behind it 300 m northwest of Alder Flat. Goes around to the rest in {planned} min, was {wild} min",
      ]
    }
  }

  go_to_year(tab, 2)
  expect not tab.has_text(cards, "Shut out") and tab.count(css("[aria-label=Breaks] .time")) == 1
}
