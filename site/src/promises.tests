// What the page says about a change, and above all about undoing it.
import json
import test_tabs { BrowserTab, css, open_tab, wait }
import ./model/example { example }
import ./model/plan { Plan }
import ./test_helpers/browsing {
  draw, example_total, go_to_year, move_job, news, notice, open_empty, open_page, open_plan,
  point_to, save_elsewhere, saved_text, surface, total_of,
}
import ./test_helpers/plans { plan_of_strips, twin_strips }

with test_tabs

fn lines(tab: BrowserTab) -> Text { tab.texts(css(".news, .notice")).join("") }

test "a drop's line doesn't come back when a later stroke is erased" {
  set_time_limit(120s)
  tab = open_tab("/")
  tab.click("Drop job 6")
  expect tab.texts(news) == ["Dropped job 6, which saves $19,500. Undo brings it back."]
  draw(tab, [(38, 28)])
  tab.click("Erase")
  draw(tab, [(38, 28)])
  expect total_of(tab) == "$261,750 for 18 jobs" and not tab.has_text(css("main"), "Undo brings")
}

test "the line about starting over goes once another tab paints" {
  set_time_limit(120s)
  (first, second) = (open_tab("/"), open_tab("/"))
  for button in ["Start over", "Erase it"] { first.click(button) }
  expect first.texts(notice) == ["All ten years are empty now. Undo brings the plan back."]
  draw(second, [(38, 28)])
  wait(1s)
  expect total_of(first) == "$2,000 for 1 job" and first.count(notice) == 0
}

test "a drop's line outlasts a change of tool or year, but the line above the map doesn't" {
  set_time_limit(120s)
  tab = open_page(:laptop)
  tab.click("Drop job 6")
  tab.click("Graze")
  go_to_year(tab, 4)
  expect tab.texts(news) == ["Dropped job 6, which saves $19,500. Undo brings it back."]
  tab.click("Undo")
  expect total_of(tab) == example_total and tab.texts(css(".years h2")) == ["Year 2"]
  expect lines(tab) == ""

  for button in ["Start over", "Erase it"] { tab.click(button) }
  expect tab.count(notice) == 1
  tab.click("Thin")
  expect tab.count(notice) == 0
  tab.click("Undo")
  expect total_of(tab) == example_total and tab.is_disabled("Example plan")
}

test "a move's line outlasts a stroke that's dropped, but not one that's kept" {
  set_time_limit(120s)
  tab = open_page(:laptop)
  move_job(tab, 6, 6)
  wait(1s)
  point_to(tab, 38, 28)
  tab.pointer_down()
  expect tab.is_visible("Year 1: $68,000")
  tab.press("escape")
  tab.pointer_up()
  expect tab.texts(news) == ["Moved job 6 from Year 2 to Year 6. It's now job 19."]
  draw(tab, [(38, 28)])
  expect lines(tab) == "" and total_of(tab) == "$283,250 for 20 jobs"
}

test "a stroke that the next one cuts short still has its line" {
  tab = open_empty()
  for key in ["space", "up", "up", "up"] { tab.press_in(surface, key) }
  point_to(tab, 51, 29)
  tab.pointer_down()
  expect tab.texts(notice) == ["Homes and water can't be cleared, so they were skipped."]
}

// Each change that the page has a line about.
type Change = dropped | started_over | took_example | trimmed | moved | painted_over_homes

fn make(tab: BrowserTab, change: Change) {
  match change {
    :dropped => tab.press_in("Drop job 1", "enter")
    :started_over => for button in ["Start over", "Erase it"] { tab.press_in(button, "enter") }
    :took_example => for button in ["Example plan", "Replace it"] { tab.press_in(button, "enter") }
    :trimmed => tab.press_in("Trim", "enter")
    :moved => {
      tab.press_in("Open job 1", "enter")
      tab.type("Move to", "Year 2")
      tab.press_in("Move job", "enter")
    }
    :painted_over_homes => draw(tab, [(51, 22), (51, 29)])
  }

  wait(100ms)
}

// What may come next. Those that change the plan and then put it back still outdate a line.
table Sequel        | changes_plan: Bool {
  nothing           | false
  stroke_begun      | false
  stroke_dropped    | false
  stroke_undone     | true
  undone_and_redone | true
  other_tab         | true
  other_tab_undoes  | true
}

fn go_on(tab: BrowserTab, sequel: Sequel) {
  keys: List<Text> = match sequel {
    :nothing | :other_tab | :other_tab_undoes => []
    :stroke_begun => ["shift+down", "space"]
    :stroke_dropped => ["shift+down", "space", "escape"]
    :stroke_undone => ["c", "shift+down", "space", "space", "ctrl+z"]
    :undone_and_redone => ["ctrl+z", "ctrl+shift+z"]
  }

  for pressed in keys { tab.press_in(surface, pressed) }

  ours = saved_text(tab)
  if sequel is :other_tab | :other_tab_undoes {
    save_elsewhere(tab, json.encode(plan_of_strips([[(38, 28)]])))
  }

  if sequel == :other_tab_undoes { save_elsewhere(tab, ours) }
}

test "no line outlasts the next change, and one Undo keeps any promise that's still showing" {
  set_time_limit(300s)
  change = each(Change.all)
  before = json.encode(plan_of_strips(twin_strips))
  tab = open_page(saved: before)
  for sequel in Sequel.all {
    save_elsewhere(tab, before)
    tab.reload()
    make(tab, change)
    said = lines(tab)
    expect said != ""
    expect said.contains("Undo") == (change is :dropped | :started_over | :took_example)

    go_on(tab, sequel)
    if sequel == :nothing { expect lines(tab) == said }
    if sequel.changes_plan { expect (sequel, lines(tab)) == (sequel, "") }
    if sequel == :stroke_dropped { expect not lines(tab).contains("Undo") }
    if lines(tab).contains("Undo") {
      tab.press("ctrl+z")
      expect (sequel, saved_text(tab)) == (sequel, some(before))
    }
  }
}

test "nothing is promised if another tab has already done what the dialog asked about" {
  (button, answer, theirs) =
    each(("Start over", "Erase it", Plan.empty()), ("Example plan", "Replace it", example))
  tab = open_plan(plan_of_strips(twin_strips))
  tab.click(button)
  save_elsewhere(tab, json.encode(theirs), is_heard: each(true, false))
  tab.click(answer)
  expect tab.is_disabled("Undo") and lines(tab) != "" and not lines(tab).contains("Undo")
}
