import json
import test_tabs { css, open_tab }
import ./browsing { all_headlines, listed_under, open_saved, wait_for_figures }
import ./plans { plan_of_strips, ring, twin_strips }

with test_tabs

const rows = css(".work-table tbody tr")
const news = css(".news")
const total = css(".total")

test "dropping the example's first job costs just what it bought, and is one step to undo" {
  set_time_limit(240s)
  tab = open_tab("/")
  wait_for_figures(tab)
  listed = tab.texts(rows)
  var expected = all_headlines(tab)
  expect expected[0][0] == "60 min" and expected[0][5] == "69 min"
  (expected[0][0], expected[0][5]) = ("49 min", "60 min")

  tab.click("Drop job 1")
  always(() => not listed_under(tab, "Minutes bought").has("29"), () => wait_for_figures(tab))
  expect tab.texts(news) == ["Dropped job 1, which saves $28,000. Undo brings it back."]
  expect tab.texts(total) == ["$253,250 for 18 jobs, treating 204.75 ha"]
    and tab.is_visible("Year 1: $38,000")

  minutes = listed_under(tab, "Minutes bought")
  expect minutes[1] == "9" and minutes[5] == "21"
  expect all_headlines(tab) == expected

  tab.click("Undo")
  wait_for_figures(tab)
  expect tab.texts(rows) == listed
    and tab.is_disabled("Undo")
    and not tab.has_text(css(".reports"), "Dropped")
}

test "jobs can be dropped by keyboard, one after another, and the rest keep their order" {
  tab = open_saved(json.encode(plan_of_strips([[(38, 28)], [(38, 30)], [(72, 42)], [(30, 18)]])))
  places = listed_under(tab, "Where")
  tab.press_in("Drop job 1", "enter")
  expect listed_under(tab, "Where") == places[1..] and tab.is_focused("Drop job 1")
  tab.press_in("Drop job 3", "space")
  expect listed_under(tab, "Where") == places[1..3] and tab.is_focused("Drop job 2")
  for _ in 0..2 { tab.press("enter") }
  expect tab.texts(total) == ["$0 for 0 jobs, treating 0.00 ha"]
  tab.press("ctrl+z")
  expect listed_under(tab, "Where") == places[1..2]
}

test "a double click drops one job" {
  tab = open_saved(json.encode(plan_of_strips([ring, twin_strips[0]])))
  tab.double_click("Drop job 1")
  expect tab.texts(total) == ["$14,000 for 1 job, treating 1.75 ha"]
}

test "a job that was said to buy nothing isn't dropped once another tab has dropped its twin" {
  tab = open_saved(json.encode(plan_of_strips(twin_strips)))
  wait_for_figures(tab)
  theirs = json.encode(plan_of_strips(twin_strips[..1]))
  tab.store(:local, "fuel-break-plan", theirs, is_heard: false)
  tab.click("Drop job 1")
  expect tab.texts(news) == ["The plan had just changed, so nothing was dropped."]
  expect tab.stored(:local, "fuel-break-plan") == theirs and tab.is_disabled("Undo")
}
