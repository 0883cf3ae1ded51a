import test_tabs { BrowserTab }
import test_tabs
import ./test_helpers/browsing { draw, go_to_year, listed_under, open_empty, open_page, total_of }
import ./test_helpers/plans { saved_with }

with test_tabs

test "a dab inside a job renumbers no other, in the list, in the CSV or after a reload" {
  set_time_limit(120s)
  tab = open_page(:laptop)
  go_to_year(tab, 3)
  tab.click("Erase")
  draw(tab, [(57, 24)])
  costs: List<Text> = ["$18,500", "$13,500", "$8,750", "$7,250"]
  expect total_of(tab) == "$279,000 for 19 jobs" and listed_under(tab, "Cost")[8..12] == costs

  tab.click("Download CSV")
  lines = tab.downloads()[0].text().lines()[9..13].map(line => {
    fields = line.split(',').list()
    "{fields[0]}: {fields[5]}"
  })

  expect lines == ["9: 18500", "10: 13500", "11: 8750", "12: 7250"]
  tab.reload()
  expect listed_under(tab, "Cost")[8..12] == costs
}

// A tool, and the row and the columns that it's dragged along.
type Drag = (Text, Int, Int, Int)

// Makes each drag with the 50 m brush, and gives the jobs' costs in the list's order.
fn costs_after(tab: BrowserTab, drags: [Drag]) -> Text {
  for (tool, row, from, to) in drags {
    for button in [tool, "50 m"] { tab.click(button) }
    draw(tab, [(from, row), (to, row)])
  }

  listed_under(tab, "Cost").join(" ")
}

test "a job that's split, erased, shrunk or grown leaves the others in order" {
  set_time_limit(180s)
  tab = open_empty()
  start: List<Drag> = [
    ("Graze", 28, 37, 42),
    ("Clear", 26, 32, 38),
    ("Clear", 28, 32, 36),
    ("Clear", 30, 32, 33),
  ]
  cases: List<(List<Drag>, Text)> = [
    (start, "$14,000 $10,000 $4,000 $1,500"),
    ([("Erase", 26, 35, 35)], "$6,000 $6,000 $10,000 $4,000 $1,500"),
    ([("Erase", 26, 32, 38)], "$10,000 $4,000 $1,500"),
    ([("Clear", 26, 39, 41), ("Erase", 26, 32, 38)], "$6,000 $10,000 $4,000 $1,500"),
    ([("Clear", 28, 37, 39)], "$14,000 $16,000 $4,000 $750"),
  ]
  for i, (drags, costs) in cases {
    expect costs_after(tab, drags) == costs
    if i > 0 {
      for _ in drags { tab.click("Undo") }
    }
  }
}

test "jobs that are joined take the earliest one's place, and one that replaces work comes last" {
  set_time_limit(120s)
  tab = open_empty(:laptop)
  start: List<Drag> = [
    ("Graze", 28, 32, 33),
    ("Clear", 26, 32, 34),
    ("Clear", 30, 32, 33),
    ("Clear", 26, 36, 39),
  ]
  expect costs_after(tab, start) == "$6,000 $4,000 $8,000 $500"
  expect costs_after(tab, [("Clear", 26, 35, 35)]) == "$16,000 $4,000 $500"
  expect costs_after(tab, [("Clear", 28, 32, 32)]) == "$16,000 $4,000 $2,000 $250"
  tab.reload()
  expect listed_under(tab, "Cost") == ["$16,000", "$4,000", "$2,000", "$250"]
}

test "a plan that an earlier version saved opens with the numbers that it had" {
  // The first job was grown after the second was painted. The lake's cell, 3428, is left out, and
  // `workable_part` puts the last one in its place.
  cells: List<Int> =
    each([2528, 2720, 2529, 2912, 2913, 2914], [3428, 2720, 2912, 2913, 2914, 2528, 2529])
  tab = open_page(saved: saved_with(cells.map(cell => (cell, Text("clear")))))
  expect listed_under(tab, "Cost") == ["$4,000", "$2,000", "$6,000"]
}
