import csv
import json
import test_tabs { BrowserTab, css, open_tab, role }
import ./model/example { example }
import ./test_helpers/browsing {
  draw, go_to_year, listed_under, open_page, open_plan, rows, save_elsewhere, wait_for_figures,
}
import ./test_helpers/plans { plan_of_strips, ring, twin_strips }

with test_tabs

const progress = css(".progress")

test "each row of the example says what its job buys, whatever the map shows" {
  set_time_limit(120s)
  tab = open_tab("/")
  wait_for_figures(tab)
  expect listed_under(tab, "Minutes bought").join(" ")
    == "20 80 29 21 50 62 1 18 3 18 21 50 8 Buys nothing 18 1 26 21 33"

  listed = tab.texts(rows)
  expect listed[..4] == [
    "Year 1 37.00 $66,000",
    "1 Cleared strip 400 m northeast of Alder Flat 3.50 $28,000 20 $1,400 Alder Flat, Valley Road",
    "2 Thinning 400 m west of Pinecrest 4.50 $9,000 80 $113 Pinecrest, North Grade",
    "3 Grazing 350 m south of Alder Flat 13.50 $13,500 29 $466 Alder Flat, North Grade, Valley Road",
  ]
  expect listed.has("14 Thinning 300 m southeast of Pinecrest 9.75 $19,500 Buys nothing")
  expect tab.has_text(css(".reports"), "Only their worst cases count")
    and tab.has_text(css(".reports"), "so minutes have no total")

  go_to_year(tab, 7)
  tab.click("Coyote Knob")
  tab.click("Still air")
  expect tab.texts(rows) == listed
}

test "the list sorts by either number, and a job that buys nothing is the dearest per minute" {
  set_time_limit(120s)
  tab = open_tab("/")
  wait_for_figures(tab)
  for (heading, order) in [
    ("Cost per minute", "15 13 14"),
    ("Cost per minute", "14 13 15"),
    ("Minutes bought", "14 13 15"),
    ("Minutes bought", "15 13 14"),
  ] {
    tab.click(heading)
    expect listed_under(tab, "Job").filter(job => job is "13" | "14" | "15").join(" ") == order
  }
}

test "a ring that holds fire off has its minutes in thousands" {
  tab = open_plan(plan_of_strips([ring]))
  wait_for_figures(tab)
  expect tab.texts(rows)[1].ends_with(" 8.00 $64,000 1,393 $46 Alder Flat, Valley Road")
}

test "a change takes every figure away at once, however it's made" {
  set_time_limit(120s)
  tab = open_tab("/")
  wait_for_figures(tab)
  match each("brush", "other tab") {
    "brush" => draw(tab, [(38, 28)])
    else => save_elsewhere(tab, json.encode(example.without(4, [96 * 42 + 72])))
  }

  count = listed_under(tab, "Job").size
  expect listed_under(tab, "Minutes bought") == List.filled(count, Text("Working out…"))
  expect (listed_under(tab, "Cost per minute") + listed_under(tab, "Helps")).all(text => text == "")
  expect tab.texts(progress) == ["Working out the figures: {count} left"]
  wait_for_figures(tab)
  expect not listed_under(tab, "Minutes bought").has("Working out…")
}

test "a figure stays with its job when another tab saves the same work in another order" {
  lines = [ring, twin_strips[0]]
  tab = open_plan(plan_of_strips(lines))
  wait_for_figures(tab)
  save_elsewhere(tab, json.encode(plan_of_strips(lines.reversed())))
  wait_for_figures(tab)
  expect tab.texts(rows).count(row => row.ends_with(" $14,000 3 $4,667 Lakeside")) == 1
}

// The last three fields of each line of a new download.
fn download_figures(tab: BrowserTab) -> List<List<Text>> {
  tab.click("Download CSV")
  file = tab.downloads().last() else panic("nothing was downloaded")
  csv.rows(file.text(), ',').map(line => line[6..].list())
}

test "the download ends with the figures, which are empty until they're known" {
  set_time_limit(120s)
  tab = open_tab("/")
  expect download_figures(tab)[1..] == List.filled(19, List.filled(3, Text("")))
  wait_for_figures(tab)
  lines = download_figures(tab)
  expect lines[0] == ["Minutes bought", "Cost per minute ($)", "Helps"]
  expect lines[1] == ["20", "1400", "Alder Flat, Valley Road"]
  expect lines[6] == ["62", "315", "Quail Hollow"] and lines[14] == ["0", "", ""]
}

test "a tab that missed another's save doesn't download or print the old plan's figures" {
  tab = open_plan(plan_of_strips([twin_strips[0]]))
  wait_for_figures(tab)
  expect download_figures(tab)[1] == ["3", "4667", "Lakeside"]
  save_elsewhere(tab, json.encode(plan_of_strips(twin_strips)), is_heard: false)
  if each(true, false) {
    expect download_figures(tab)[1..] == [["", "", ""], ["", "", ""]]
  } else {
    tab.set_printing(true)
    expect listed_under(tab, "Minutes bought") == ["Working out…", "Working out…"]
  }
}

const figures = css(".figure-table tbody tr")
const verdict = css(".job-figures .verdict")

// An open job's rows, without those that are all zeros.
fn figures_bought(tab: BrowserTab) -> List<Text> {
  tab.texts(figures).filter(row => not row.ends_with(" 0".repeat(10)))
}

test "opening a job shows what it buys by place and year" {
  set_time_limit(120s)
  tab = open_tab("/")
  tab.click("Open job 6")
  expect tab.texts(verdict) == ["Working out what it buys…"]
  wait_for_figures(tab)
  expect tab.texts(verdict) == ["Buys 62 minutes, at $315 a minute."]
  expect tab.texts(css(".figure-table th"))
    == [Text("Place")] + List.filled_by(10, i => "Year {i + 1}")
  expect tab.texts(figures) == [
    "Alder Flat 0 0 0 0 0 0 0 0 0 0",
    "Pinecrest 0 0 0 0 0 0 0 0 0 0",
    "Quail Hollow 0 14 14 14 13 7 0 0 0 0",
    "Lakeside 0 0 0 0 0 0 0 0 0 0",
    "North Grade 0 0 0 0 0 0 0 0 0 0",
    "Valley Road 0 0 0 0 0 0 0 0 0 0",
    "Lake Road 0 0 0 0 0 0 0 0 0 0",
  ]

  tab.press("escape")
  tab.press_in("Open job 17", "enter")
  expect figures_bought(tab)
    == ["Alder Flat 0 0 0 0 9 3 0 0 0 0", "Valley Road 0 0 0 0 9 5 0 0 0 0"]
  tab.click("Close")
  expect tab.count(role(:dialog)) == 0 and tab.is_focused("Open job 17")
}

test "an open job says so when it buys nothing, or just one minute" {
  set_time_limit(120s)
  tab = open_page(:laptop)
  wait_for_figures(tab)
  tab.click("Open job 14")
  expect tab.texts(verdict) == ["Buys nothing."]
  expect tab.count(figures) == 7 and figures_bought(tab) == []
  tab.click("Close")
  tab.click("Open job 7")
  expect tab.texts(verdict) == ["Buys 1 minute, at $20,750 a minute."]
  expect figures_bought(tab) == ["Alder Flat 0 1 0 0 0 0 0 0 0 0"]
}

test "an open job says where it holds fire off, and follows another tab's changes" {
  saved = json.encode(plan_of_strips([ring]))
  tab = open_page(saved: saved)
  wait_for_figures(tab)
  tab.click("Open job 1")
  expect figures_bought(tab)
    == ["Alder Flat 0 0 0 0 0 0 0 0 0 1,392 Held off", "Valley Road 0 0 0 0 0 0 0 0 0 1"]

  save_elsewhere(tab, json.encode(plan_of_strips([twin_strips[0], ring])))
  expect tab.texts(css(".job-figures h2")) == ["Job 2"] and tab.count(figures) == 0
  save_elsewhere(tab, json.encode(plan_of_strips(twin_strips)))
  save_elsewhere(tab, saved)
  expect tab.count(role(:dialog)) == 0
}

test "the figures fit a phone, a laptop and a sheet of paper, and all of them print" {
  set_time_limit(120s)
  tab = open_tab("/")
  wait_for_figures(tab)
  for (width, is_paper) in [(360, false), (1024, false), (1280, false), (680, true)] {
    tab.resize(width, 800)
    tab.set_printing(is_paper)
    expect not tab.overflows_horizontally(css("html"))
      and not tab.overflows_horizontally(css(".work-table"))
      and not tab.overflows_horizontally(css(".work-table td.numeric"))
  }

  expect tab.texts(css(".work-table th"))[5..] == ["Minutes bought", "Cost per minute", "Helps"]
  expect tab.texts(rows)[3].ends_with(" $13,500 29 $466 Alder Flat, North Grade, Valley Road")
  expect not tab.is_visible("Drop job 1") and not tab.is_visible("Trim")
  expect tab.has_text(css(".reports"), "so minutes have no total")
}

test "a tab that slept through another's save doesn't show the old plan's figures when it wakes" {
  tab = open_plan(plan_of_strips([twin_strips[0]]))
  wait_for_figures(tab)
  tab.hide()
  save_elsewhere(tab, json.encode(plan_of_strips(twin_strips)), is_heard: false)
  tab.show()
  expect listed_under(tab, "Minutes bought") == ["Working out…", "Working out…"]
}

test "an open job's title has room under it" {
  tab = open_plan(plan_of_strips([ring]))
  tab.click("Open job 1")
  title = tab.bounding_box(css(".job-figures h2"))
  expect tab.bounding_box(css(".job-figures h2 + p")).y - (title.y + title.height) >= 6.0
}
