import test_tabs { BrowserTab, css }
import ./browsing { cleared, draw, go_to_year, open_empty }

with test_tabs

const rows = css(".work-table tbody tr")

// Three jobs in two years. The second strip is cut through the grazing, and is drawn twice.
fn open_with_work() -> BrowserTab {
  tab = open_empty()
  go_to_year(tab, 10)
  draw(tab, [(56, 22), (58, 24)])
  go_to_year(tab, 2)
  tab.click("Graze")
  tab.click("150 m")
  draw(tab, [(40, 29), (42, 29)])
  tab.click("Clear")
  draw(tab, [(41, 29), (43, 29), (41, 29)])
  tab
}

test "with no work, the list says so and there's nothing to download" {
  tab = open_empty()
  expect tab.is_visible("There's no work yet. Whatever you paint on the map is costed here.")
  expect tab.texts(css(".total")) == ["$0 for 0 jobs, treating 0.00 ha"]
    and tab.is_disabled("Download CSV")
}

test "the work list has each job under its year, with subtotals and a total" {
  tab = open_with_work()
  expect tab.texts(rows) == [
    "Year 2 3.75 $9,000",
    "1 Cleared strip 450 m west of Alder Flat 0.75 $6,000",
    "2 Grazing 550 m west of Alder Flat 3.00 $3,000",
    "Year 10 0.75 $6,000",
    "3 Cleared strip 400 m northeast of Alder Flat 0.75 $6,000",
  ]
  expect tab.texts(css(".total")) == ["$15,000 for 3 jobs, treating 4.50 ha"]
}

test "the download has the same jobs" {
  tab = open_with_work()
  tab.click("Download CSV")
  expect tab.downloads().map(file => file.text().lines().join("\n")) == [
    """
      Job,Year,Treatment,Where,Hectares,Cost ($)
      1,2,Cleared strip,450 m west of Alder Flat,0.75,6000
      2,2,Grazing,550 m west of Alder Flat,3.00,3000
      3,10,Cleared strip,400 m northeast of Alder Flat,0.75,6000
      """,
  ]
}

test "a job's location shows it on the map, in its year" {
  tab = open_with_work()
  tab.click("400 m northeast of Alder Flat")
  expect tab.texts(css(".years h2")) == ["Year 10"]
    and cleared(tab) == [(56, 22), (57, 23), (58, 24)]
  expect tab.attribute(css(".letter.chosen"), "transform") == "translate(575.0 235.0)"
  expect tab.bounding_box(css(".surface")).y >= 0.0
}

test "sorting the list by cost leaves each subtotal with its own year" {
  tab = open_with_work()
  tab.click("Cost")
  expect tab.texts(rows) == [
    "Year 2 3.75 $9,000",
    "2 Grazing 550 m west of Alder Flat 3.00 $3,000",
    "1 Cleared strip 450 m west of Alder Flat 0.75 $6,000",
    "Year 10 0.75 $6,000",
    "3 Cleared strip 400 m northeast of Alder Flat 0.75 $6,000",
  ]
}
