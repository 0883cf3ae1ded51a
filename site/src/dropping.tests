import json
import test_tabs { css, open_tab, wait }
import ./test_helpers/browsing {
  all_headlines, draw, go_to_year, listed_under, news, open_plan, point_to, rows, save_elsewhere,
  saved_text, total_line, wait_for_figures,
}
import ./test_helpers/plans { longest_plan, plan_of_strips, ring, twin_strips }

with test_tabs

test "dropping the example's first job costs just what it bought, and is one step to undo" {
  set_time_limit(240s)
  tab = open_tab("/")
  wait_for_figures(tab)
  listed = tab.texts(rows)
  var expected = all_headlines(tab)
  expect expected[0][0] == "60 min" and expected[0][5] == "69 min"
  (expected[0][0], expected[0][5]) = ("49 min", "60 min")

  tab.click("Drop job 1")
  always(() => not listed_under(tab, "Minutes bought").has("29"), () => wait_for_figures(tab))
  expect tab.texts(news) == ["Dropped job 1, which saves $28,000. Undo brings it back."]
  expect tab.texts(total_line) == ["$253,250 for 18 jobs, treating 204.75 ha"]
    and tab.is_visible("Year 1: $38,000")

  minutes = listed_under(tab, "Minutes bought")
  expect minutes[1] == "9" and minutes[5] == "21"
  expect all_headlines(tab) == expected

  tab.click("Undo")
  wait_for_figures(tab)
  expect tab.texts(rows) == listed
    and tab.is_disabled("Undo")
    and not tab.has_text(css(".reports"), "Dropped")
}

test "jobs can be dropped by keyboard, one after another, and the rest keep their order" {
  tab = open_plan(plan_of_strips([[(38, 28)], [(38, 30)], [(72, 42)], [(30, 18)]]))
  places = listed_under(tab, "Where")
  tab.press_in("Drop job 1", "enter")
  expect listed_under(tab, "Where") == places[1..] and tab.is_focused("Drop job 1")
  tab.press_in("Drop job 3", "space")
  expect listed_under(tab, "Where") == places[1..3] and tab.is_focused("Drop job 2")
  for _ in 0..2 { tab.press("enter") }
  expect tab.texts(total_line) == ["$0 for 0 jobs, treating 0.00 ha"]
  tab.press("ctrl+z")
  expect listed_under(tab, "Where") == places[1..2]
}

test "a double click drops one job" {
  tab = open_plan(plan_of_strips([ring, twin_strips[0]]))
  tab.double_click("Drop job 1")
  expect tab.texts(total_line) == ["$14,000 for 1 job, treating 1.75 ha"]
}

test "a job that was said to buy nothing isn't dropped once another tab has dropped its twin" {
  tab = open_plan(plan_of_strips(twin_strips))
  wait_for_figures(tab)
  theirs = json.encode(plan_of_strips(twin_strips[..1]))
  save_elsewhere(tab, theirs, is_heard: false)
  tab.click("Drop job 1")
  expect tab.texts(news) == ["The plan had just changed, so nothing was dropped."]
  expect saved_text(tab) == theirs and tab.is_disabled("Undo")
}

const overtaken = "The plan changed during the trim, so it dropped nothing."

test "trimming the example saves job 14's cost, changes no headline, and is one step to undo" {
  set_time_limit(240s)
  tab = open_tab("/")
  headlines = all_headlines(tab)
  tab.click("Trim")
  expect tab.texts(news) == ["Trimming…"] and tab.is_focused("Stop trim")
  wait(100ms)
  expect tab.texts(news) == ["The trim dropped 1 job and saved $19,500. No headline changed."]
  expect tab.texts(total_line) == ["$261,750 for 18 jobs, treating 198.50 ha"]
  expect all_headlines(tab) == headlines

  tab.click("Trim")
  wait(100ms)
  expect tab.texts(news) == ["There's nothing to trim, since every job buys some time."]
  tab.click("Undo")
  expect tab.is_disabled("Example plan") and tab.is_disabled("Undo")
}

test "a trim of several jobs keeps one of two twins, and is still one step to undo" {
  tab = open_plan(plan_of_strips(twin_strips + [[(2, 62)]]))
  wait_for_figures(tab)
  expect listed_under(tab, "Minutes bought") == List.filled(3, Text("Buys nothing"))
  expect tab.texts(css(".total strong")) == ["$30,000"]
  tab.double_click("Trim")
  wait(100ms)
  wait_for_figures(tab)
  expect tab.has_text(news, "dropped 2 jobs and saved $16,000")
  expect tab.texts(rows)[1].ends_with(" $14,000 3 $4,667 Lakeside")
  expect all_headlines(tab)[9][3] == "61 min"
  tab.click("Undo")
  expect tab.texts(css(".total strong")) == ["$30,000"] and tab.is_disabled("Undo")
}

test "a trim that's stopped drops nothing" {
  tab = open_plan(plan_of_strips(twin_strips))
  tab.press_in("Trim", "enter")
  tab.press("enter")
  wait(1s)
  expect tab.texts(news) == ["The trim was stopped, so it dropped nothing."]
  expect listed_under(tab, "Job") == ["1", "2"] and tab.is_disabled("Undo")
}

test "a trim drops nothing if the plan changes meanwhile, however it's changed" {
  set_time_limit(240s)
  tab = open_plan(plan_of_strips(twin_strips))
  tab.click("Trim")
  way = each("drop", "stroke and undo", "other tab", "other tab, unheard")
  match way {
    "drop" => tab.click("Drop job 1")
    "stroke and undo" => {
      draw(tab, [(38, 28)])
      tab.click("Undo")
    }
    else => save_elsewhere(
      tab,
      json.encode(plan_of_strips(twin_strips[1..])),
      is_heard: way == "other tab",
    )
  }

  changed = saved_text(tab)
  wait(1s)
  expect tab.texts(news) == [overtaken] and saved_text(tab) == changed
}

test "a trim waits to see whether a stroke that's under way is kept" {
  set_time_limit(120s)
  tab = open_plan(plan_of_strips(twin_strips))
  tab.click("Trim")
  point_to(tab, 38, 28)
  tab.pointer_down()
  wait(1s)
  expect tab.texts(news) == ["Trimming…"]
  is_kept = each(true, false)
  if not is_kept { tab.press("escape") }
  tab.pointer_up()
  expect listed_under(tab, "Job").size == if is_kept { 3 } else { 1 }
  expect (tab.texts(news) == [overtaken]) == is_kept
}

test "the longest list fills in as the planner works, and an erased cell overtakes its trim" {
  set_time_limit(300s)
  tab = open_plan(longest_plan())
  expect tab.texts(css(".progress")) == ["Working out the figures: 3,200 left"]

  // In a test, each job takes 10 ms, and the list is drawn after each 300.
  wait(600ms)
  expect tab.texts(css(".progress")) == ["Working out the figures: 3,170 left"]
  go_to_year(tab, 2)
  expect tab.texts(css(".years h2")) == ["Year 2"]
  wait(300ms)
  expect tab.texts(css(".progress")) == ["Working out the figures: 3,140 left"]

  tab.click("Trim")
  tab.click("Erase")
  tab.click("50 m")
  draw(tab, [(30, 2)])
  wait(100ms)
  expect tab.texts(news) == [overtaken]
  expect tab.texts(total_line) == ["$799,750 for 3,199 jobs, treating 799.75 ha"]
}
