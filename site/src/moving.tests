import json
import test_tabs { css, open_tab, role, wait }
import ./model/example { example }
import ./model/plan { Plan }
import ./test_helpers/browsing {
  all_headlines, draw, go_to_year, listed_under, move_job, news, open_empty, open_plan, rows,
  save_elsewhere, saved_text, surface, total_line, wait_for_figures,
}
import ./test_helpers/plans { longest_plan, plan_of_strips, ring, twin_strips }

with test_tabs

const refusal = css(".job-figures [role=alert]")

// One place's minutes in each year, from what `all_headlines` found.
fn minutes_at(headlines: [List<Text>], place: Int) -> Text {
  headlines.map(year => year[place].replace(" min", "")).join(" ")
}

test "putting a job off moves its cost and its minutes, and leaves the slider and the fire alone" {
  set_time_limit(240s)
  tab = open_tab("/")
  before = all_headlines(tab)
  go_to_year(tab, 1)
  tab.click("Coyote Knob")
  tab.type("Minutes after the strike", "35")
  front = tab.attribute(css(".front"), "d")

  move_job(tab, 6, 6)
  expect tab.texts(news) == ["Moved job 6 from Year 2 to Year 6. It's now job 19."]
  expect tab.count(role(:dialog)) == 0 and tab.is_focused("Open job 19")
  expect tab.texts(css(".years h2")) == ["Year 1"] and tab.texts(css(".minute")) == ["35 min"]
  expect front is not none and tab.attribute(css(".front"), "d") == front
  expect tab.is_visible("Year 2: $34,250") and tab.is_visible("Year 6: $19,500")
  expect tab.texts(total_line) == ["$281,250 for 19 jobs, treating 208.25 ha"]

  wait_for_figures(tab)
  expect tab.texts(rows).last()
    == "19 Thinning 350 m east of Quail Hollow 9.75 $19,500 61 $320 Quail Hollow"
  after = all_headlines(tab)
  expect minutes_at(after, 2) == "70 70 70 70 70 84 84 83 83 77"
  for place in [0, 1, 3, 4, 5, 6] { expect minutes_at(after, place) == minutes_at(before, place) }
}

test "a job can be brought forward with the keyboard alone" {
  set_time_limit(240s)
  tab = open_tab("/")
  expect minutes_at(all_headlines(tab)[..4], 3) == "74 63 74 63"
  go_to_year(tab, 1)
  wait_for_figures(tab)
  places = listed_under(tab, "Where")
  expect listed_under(tab, "Minutes bought")[3] == "21"

  tab.press_in("Open job 11", "enter")
  for _ in 0..2 { tab.press("shift+tab") }
  expect tab.is_focused("Move to")
  for key in ["down", "down", "tab", "enter"] { tab.press(key) }
  expect tab.texts(news) == ["Moved job 11 from Year 3 to Year 2. It's now job 9."]
  expect tab.is_focused("Open job 9")
  expect listed_under(tab, "Where") == places[..8] + places[10..11] + places[8..10] + places[11..]
  expect tab.is_visible("Year 2: $62,500") and tab.is_visible("Year 3: $41,500")

  wait_for_figures(tab)
  minutes = listed_under(tab, "Minutes bought")
  expect minutes[8] == "16" and minutes[3] == "16"
  expect minutes_at(all_headlines(tab)[..4], 3) == "74 74 63 58"
}

test "closing a job moves nothing, and a move is one step to undo, which is saved" {
  set_time_limit(240s)
  tab = open_tab("/")
  tab.click("Open job 6")
  expect tab.texts(css(".move option"))
    == [Text("Pick a year")] + [1, 3, 4, 5, 6, 7, 8, 9, 10].map(year => "Year {year}")
  tab.type("Move to", "Year 6")
  tab.click("Close")
  expect saved_text(tab) is none and tab.is_disabled("Undo") and tab.is_disabled("Example plan")
  tab.click("Open job 6")
  expect tab.is_disabled("Move job")
  tab.press("escape")

  move_job(tab, 6, 6)
  moved = saved_text(tab)
  tab.click("Undo")
  expect saved_text(tab) == json.encode(example) and tab.is_disabled("Undo")
  expect not tab.has_text(css(".reports"), "Moved")
  tab.click("Redo")
  expect saved_text(tab) == moved
  tab.reload()
  expect tab.is_visible("Year 2: $34,250") and tab.is_visible("Year 6: $19,500")
}

test "a strip stops fire in its new year, and grows back from then" {
  set_time_limit(120s)
  tab = open_plan(plan_of_strips([ring]))
  move_job(tab, 1, 1)
  expect tab.is_visible("Year 1: $64,000") and tab.is_visible("Year 10: $0")
  expect minutes_at(all_headlines(tab), 0) == "Not reached 55 52 50 48 48 48 48 48 48"
  wait_for_figures(tab)
  expect listed_under(tab, "Minutes bought") == ["1,409"]
}

test "two jobs that come to touch are one, until that's undone" {
  set_time_limit(120s)
  tab = open_empty()
  go_to_year(tab, 9)
  draw(tab, [(72, 42), (72, 45)])
  go_to_year(tab, 10)
  draw(tab, [(72, 46), (72, 48)])
  move_job(tab, 1, 10)
  expect tab.texts(news) == ["Moved job 1 from Year 9 to Year 10. It's now job 1."]
  expect tab.texts(total_line) == ["$14,000 for 1 job, treating 1.75 ha"]
    and tab.is_focused("Open job 1")
  wait_for_figures(tab)
  expect listed_under(tab, "Minutes bought") == ["3"]
  tab.click("Undo")
  expect listed_under(tab, "Cost") == ["$8,000", "$6,000"]
}

test "a move overtakes a trim, and the line tells of both" {
  set_time_limit(300s)
  var plan = longest_plan()
  plan.seasons[9] = Plan.empty().seasons[9]
  tab = open_plan(plan)
  tab.click("Trim")
  move_job(tab, 1, 10)
  wait(100ms)
  expect tab.texts(news) == [
    "Moved job 1 from Year 1 to Year 10. It's now job 2880. The plan changed during the trim, so it dropped nothing.",
  ]
  expect tab.texts(total_line) == ["$720,000 for 2,880 jobs, treating 720.00 ha"]
  expect tab.is_visible("Year 1: $79,750")
  expect tab.is_focused("Open job 2880")
}

test "a move that can't be made changes nothing, says why, and lets another year be tried" {
  set_time_limit(120s)
  tab = open_tab("/")
  move_job(tab, 6, 1)
  expect tab.texts(refusal)
    == ["Nothing was moved. Year 1 would be $5,500 over its budget of $80,000."]
  tab.click("Close")

  // Job 12 shares two cells with Year 1's thinning.
  move_job(tab, 12, 1)
  expect tab.texts(refusal) == [
    "Nothing was moved. Year 1 already has a stronger treatment on this job's ground, so the job can't go there whole.",
  ]
  expect saved_text(tab) is none and tab.is_focused("Move job")
  tab.type("Move to", "Year 2")
  expect tab.count(refusal) == 0
  tab.click("Move job")
  expect tab.texts(news) == ["Moved job 12 from Year 3 to Year 2. It's now job 9."]
  tab.click("Undo")
  expect tab.is_disabled("Undo")
}

test "a job that lands on other work says what it replaced, and Undo brings that back" {
  set_time_limit(120s)
  tab = open_tab("/")

  // The strip only fits Year 2's budget because its 14 cells needn't then be grazed.
  move_job(tab, 1, 2)
  expect tab.texts(news) == [
    "Moved job 1 from Year 1 to Year 2. It's now job 5. It takes the place of $3,500 of that year's work on the same ground.",
  ]
  expect tab.is_visible("Year 1: $38,000") and tab.is_visible("Year 2: $78,250")
  tab.click("Undo")
  expect saved_text(tab) == json.encode(example)
}

test "a job that another tab has changed or dropped unheard isn't moved" {
  tab = open_plan(plan_of_strips(twin_strips))
  tab.click("Open job 1")
  tab.type("Move to", "Year 1")
  theirs = json.encode(plan_of_strips(each(twin_strips[1..].list(), [[(72, 41), (72, 49)]])))
  save_elsewhere(tab, theirs, is_heard: false)
  tab.click("Move job")
  expect tab.texts(news) == ["The plan had just changed, so nothing was moved."]
  expect saved_text(tab) == theirs and tab.is_disabled("Undo") and tab.count(role(:dialog)) == 0
  expect tab.count(css(".work-table:focus-within")) == 1
}

test "a move from a list that's out of date is said to be so, even if it would have been refused" {
  tab = open_tab("/")
  tab.click("Open job 6")
  tab.type("Move to", "Year 1")
  save_elsewhere(tab, json.encode(example.without(4, [96 * 42 + 72])), is_heard: false)
  tab.click("Move job")
  expect tab.texts(news) == ["The plan had just changed, so nothing was moved."]
  expect tab.count(role(:dialog)) == 0
}

test "two tabs that each have a job open both get their moves" {
  set_time_limit(120s)
  first = open_plan(plan_of_strips(twin_strips))
  second = open_tab("/")
  second.click("Open job 1")
  second.type("Move to", "Year 3")
  move_job(first, 2, 2)
  second.click("Move job")
  expect second.texts(news) == ["Moved job 2 from Year 10 to Year 3. It's now job 2."]
  expect first.is_visible("Year 2: $14,000") and first.is_visible("Year 3: $14,000")
  expect first.texts(news).all(text => text == "")
}

test "a refused move leaves a trim running, and the line goes on to whatever comes next" {
  set_time_limit(120s)
  tab = open_tab("/")
  tab.click("Trim")
  move_job(tab, 6, 1)
  wait(100ms)
  tab.click("Close")
  expect tab.texts(news) == ["The trim dropped 1 job and saved $19,500. No headline changed."]
  move_job(tab, 6, 6)
  expect tab.texts(news) == ["Moved job 6 from Year 2 to Year 6. It's now job 18."]
  tab.click("Trim")
  tab.press("enter")
  expect tab.texts(news) == ["The trim was stopped, so it dropped nothing."]
}

test "the focus stays in a list that's sorted by its figures, or has the new year folded" {
  set_time_limit(120s)
  tab = open_tab("/")
  is_folded = each(false, true)
  tab.click(if is_folded { "Year 2" } else { "Minutes bought" })
  move_job(tab, 11, 2)
  wait_for_figures(tab)
  expect tab.is_focused(if is_folded { css(".work-table") } else { "Open job 9" })
}

test "on a phone, a job's controls stay put as its figures come, and the move's line is in sight" {
  set_time_limit(120s)
  tab = open_empty(:small_phone)
  save_elsewhere(tab, json.encode(example))
  tab.tap("Open job 1")
  button = tab.bounding_box("Move job")
  expect tab.count(css(".figure-table")) == 0
  wait_for_figures(tab)
  expect tab.count(css(".figure-table")) == 1 and tab.bounding_box("Move job") == button
  expect not tab.overflows_horizontally(css(".move"))

  tab.type("Move to", "Year 10")
  tab.tap("Move job")
  wait(1s)
  expect tab.texts(news) == ["Moved job 1 from Year 1 to Year 10. It's now job 19."]
  for target in [news, "Open job 19"] { expect 0.0 <= tab.bounding_box(target).y < 700.0 }
}

test "an open job prints without its controls for moving" {
  tab = open_plan(plan_of_strips([ring]))
  tab.click("Open job 1")
  expect tab.is_visible(css(".move"))
  tab.set_printing(true)
  expect tab.is_visible(css(".job-figures h2")) and not tab.is_visible(css(".move"))
}

test "a double click moves a job, and doesn't paint the map behind it" {
  tab = open_plan(plan_of_strips([ring]))
  tab.resize(1280, 1100)
  tab.click("Open job 1")
  tab.type("Move to", "Year 6")
  expect tab.bounding_box("Move job").overlaps(tab.bounding_box(surface))
  tab.double_click("Move job")
  expect tab.texts(total_line) == ["$64,000 for 1 job, treating 8.00 ha"]
    and tab.is_focused("Open job 1")

  // A press in the same place paints again a moment later.
  wait(500ms)
  tab.pointer_down()
  tab.pointer_up()
  expect tab.texts(total_line) == ["$66,000 for 2 jobs, treating 8.25 ha"]
}

test "a job that moves up the list isn't hidden under the line that tells of it" {
  set_time_limit(120s)
  tab = open_tab("/")
  tab.resize(each(360, 1280), 600)
  move_job(tab, 18, 1)
  wait_for_figures(tab)
  line = tab.bounding_box(css(".goings-on"))
  expect 0.0 <= line.y and line.y + line.height <= tab.bounding_box("Open job 4").y < 570.0
}

test "a double click on Move job leaves the focus on the job, when it's the list that's behind" {
  set_time_limit(120s)
  tab = open_tab("/")
  tab.click("Open job 18")
  tab.type("Move to", "Year 6")
  expect not tab.bounding_box("Move job").overlaps(tab.bounding_box(surface))
  tab.double_click("Move job")
  expect tab.texts(news) == ["Moved job 18 from Year 5 to Year 6. It's now job 19."]
  expect tab.is_focused("Open job 19")
}
