import json
import test_tabs { BrowserTab, css }
import ./model/grid
import ./model/painting { can_treat }
import ./model/valley { valley }
import ./test_helpers/browsing {
  cleared, draw, example_total, go_to_year, listed_under, open_empty, open_page, rows,
  save_elsewhere, surface, total_line, total_of, wait_for_figures,
}

with test_tabs

// Three jobs in two years. The second strip is cut through the grazing, and is drawn twice.
fn open_with_work() -> BrowserTab {
  tab = open_empty()
  go_to_year(tab, 10)
  draw(tab, [(56, 22), (58, 24)])
  go_to_year(tab, 2)
  tab.click("Graze")
  tab.click("150 m")
  draw(tab, [(40, 29), (42, 29)])
  tab.click("Clear")
  draw(tab, [(41, 29), (43, 29), (41, 29)])
  wait_for_figures(tab)
  tab
}

test "with no work, the list says so and there's nothing to download" {
  tab = open_empty()
  expect tab.is_visible("There's no work yet. Whatever you paint on the map is costed here.")
  expect tab.texts(total_line) == ["$0 for 0 jobs, treating 0.00 ha"]
    and tab.is_disabled("Download CSV")
}

test "the work list has each job under its year, with subtotals and a total" {
  tab = open_with_work()
  expect tab.texts(rows) == [
    "Year 2 3.75 $9,000",
    "1 Cleared strip 450 m west of Alder Flat 0.75 $6,000 Buys nothing",
    "2 Grazing 550 m west of Alder Flat 3.00 $3,000 Buys nothing",
    "Year 10 0.75 $6,000",
    "3 Cleared strip 400 m northeast of Alder Flat 0.75 $6,000 Buys nothing",
  ]
  expect tab.texts(total_line) == ["$15,000 for 3 jobs, treating 4.50 ha"]
}

test "the download has the same jobs" {
  tab = open_with_work()
  tab.click("Download CSV")
  expect tab.downloads().map(file => file.text().lines().join("\n")) == [
    """
      Job,Year,Treatment,Where,Hectares,Cost ($),Minutes bought,Cost per minute ($),Helps
      1,2,Cleared strip,450 m west of Alder Flat,0.75,6000,0,,
      2,2,Grazing,550 m west of Alder Flat,3.00,3000,0,,
      3,10,Cleared strip,400 m northeast of Alder Flat,0.75,6000,0,,
      """,
  ]
}

test "a job's location shows it on the map, in its year" {
  tab = open_with_work()
  tab.click("400 m northeast of Alder Flat")
  expect tab.texts(css(".years h2")) == ["Year 10"]
    and cleared(tab) == [(56, 22), (57, 23), (58, 24)]
  expect tab.attribute(css(".letter.chosen"), "transform") == "translate(575.0 235.0)"
  expect tab.bounding_box(surface).y >= 0.0
}

test "sorting the list by cost leaves each subtotal with its own year" {
  tab = open_with_work()
  tab.click("Cost")
  expect tab.texts(rows) == [
    "Year 2 3.75 $9,000",
    "2 Grazing 550 m west of Alder Flat 3.00 $3,000 Buys nothing",
    "1 Cleared strip 450 m west of Alder Flat 0.75 $6,000 Buys nothing",
    "Year 10 0.75 $6,000",
    "3 Cleared strip 400 m northeast of Alder Flat 0.75 $6,000 Buys nothing",
  ]
}

test "a folded year prints as its subtotal, and is still in the total and the download" {
  set_time_limit(120s)
  tab = open_page(:laptop)
  tab.click("Year 1")
  tab.click("Download CSV")
  expect csv.rows(tab.downloads()[0].text(), ',')[1..].map(line => line[0])
    == List.filled_by(19, i => "{i + 1}")

  tab.set_printing(true)
  expect tab.texts(rows)[0] == "Year 1 37.00 $66,000"
  expect listed_under(tab, "Job") == List.filled_by(14, i => "{i + 6}")
  expect total_of(tab) == example_total
}

// In each of the ten years, thirty cells are cleared, and none of them touches another.
fn open_with_many_jobs() -> BrowserTab {
  spots =
    List.filled_by(48, i => grid.cell_at(2 * i, 63)).filter(cell => can_treat(valley, cell, :clear))
  var plan = Plan.empty()
  for year in 0..10 {
    _ = painting.paint(edit plan, valley, year, :clear, spots[..30])
  }

  tab = open_empty()
  save_elsewhere(tab, json.encode(plan))
  wait_for_figures(tab)
  tab
}

test "a long list is downloaded whole, and a comma in a location doesn't shift its columns" {
  set_time_limit(120s)
  tab = open_with_many_jobs()
  expect tab.texts(total_line) == ["$600,000 for 300 jobs, treating 75.00 ha"]
  tab.click("Download CSV")
  lines = csv.rows(tab.downloads()[0].text(), ',')
  expect lines.size == 301 and lines.all(line => line.size == 9)
  expect lines[300]
    == ["300", "10", "Cleared strip", "1,500 m southwest of Lakeside", "0.25", "2000", "0", "", ""]
  expect lines[1..].sum(line => line[5].to_int() else 0) == 600_000
}

test "a long list has all of its rows when it's printed" {
  set_time_limit(120s)
  tab = open_with_many_jobs()
  tab.set_printing(true)
  printed = tab.texts(rows)
  expect printed.size == 310 and printed.count(row => row.ends_with(" 7.50 $60,000")) == 10
  expect printed[309] == "300 Cleared strip 1,500 m southwest of Lakeside 0.25 $2,000 Buys nothing"
}
