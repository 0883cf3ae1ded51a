import json
import test_tabs { BrowserTab, css, open_tab, role, wait }
import ./browsing {
  all_headlines, draw, go_to_year, listed_under, open_empty, open_saved, wait_for_figures,
}
import ./model/example { example }
import ./model/plan { Plan }
import ./plans { longest_plan, plan_of_strips, ring, twin_strips }

with test_tabs

const rows = css(".work-table tbody tr")
const news = css(".news")
const total = css(".total")
const refusal = css(".job-figures [role=alert]")

fn move(tab: BrowserTab, job: Int, year: Int) {
  tab.click("Open job {job}")
  tab.type("Move to", "Year {year}")
  tab.click("Move job")
}

fn saved(tab: BrowserTab) -> Text? { tab.stored(:local, "fuel-break-plan") }

// One place's minutes in each year, from what `all_headlines` found.
fn minutes_at(headlines: [List<Text>], place: Int) -> Text {
  headlines.map(year => year[place].replace(" min", "")).join(" ")
}

test "putting a job off moves its cost and its minutes, and leaves the slider and the fire alone" {
  set_time_limit(240s)
  tab = open_tab("/")
  before = all_headlines(tab)
  go_to_year(tab, 1)
  tab.click("Coyote Knob")
  tab.type("Minutes after the strike", "35")
  front = tab.attribute(css(".front"), "d")

  move(tab, 6, 6)
  expect tab.texts(news) == ["Moved job 6 from Year 2 to Year 6. It's now job 19."]
  expect tab.count(role(:dialog)) == 0 and tab.is_focused("Open job 19")
  expect tab.texts(css(".years h2")) == ["Year 1"] and tab.texts(css(".minute")) == ["35 min"]
  expect front is not none and tab.attribute(css(".front"), "d") == front
  expect tab.is_visible("Year 2: $34,250") and tab.is_visible("Year 6: $19,500")
  expect tab.texts(total) == ["$281,250 for 19 jobs, treating 208.25 ha"]

  wait_for_figures(tab)
  expect tab.texts(rows).last()
    == "19 Thinning 350 m east of Quail Hollow 9.75 $19,500 61 $320 Quail Hollow"
  after = all_headlines(tab)
  expect minutes_at(after, 2) == "70 70 70 70 70 84 84 83 83 77"
  for place in [0, 1, 3, 4, 5, 6] { expect minutes_at(after, place) == minutes_at(before, place) }
}

test "a job can be brought forward with the keyboard alone" {
  set_time_limit(240s)
  tab = open_tab("/")
  expect minutes_at(all_headlines(tab)[..4], 3) == "74 63 74 63"
  go_to_year(tab, 1)
  wait_for_figures(tab)
  places = listed_under(tab, "Where")
  expect listed_under(tab, "Minutes bought")[3] == "21"

  tab.press_in("Open job 11", "enter")
  for _ in 0..2 { tab.press("shift+tab") }
  expect tab.is_focused("Move to")
  for key in ["down", "down", "tab", "enter"] { tab.press(key) }
  expect tab.texts(news) == ["Moved job 11 from Year 3 to Year 2. It's now job 9."]
  expect tab.is_focused("Open job 9")
  expect listed_under(tab, "Where") == places[..8] + places[10..11] + places[8..10] + places[11..]
  expect tab.is_visible("Year 2: $62,500") and tab.is_visible("Year 3: $41,500")

  wait_for_figures(tab)
  minutes = listed_under(tab, "Minutes bought")
  expect minutes[8] == "16" and minutes[3] == "16"
  expect minutes_at(all_headlines(tab)[..4], 3) == "74 74 63 58"
}

test "closing a job moves nothing, and a move is one step to undo, which is saved" {
  set_time_limit(240s)
  tab = open_tab("/")
  tab.click("Open job 6")
  expect tab.texts(css(".move option"))
    == [Text("Pick a year")] + [1, 3, 4, 5, 6, 7, 8, 9, 10].map(year => "Year {year}")
  tab.type("Move to", "Year 6")
  tab.click("Close")
  expect saved(tab) is none and tab.is_disabled("Undo") and tab.is_disabled("Example plan")
  tab.click("Open job 6")
  expect tab.is_disabled("Move job")
  tab.press("escape")

  move(tab, 6, 6)
  moved = saved(tab)
  tab.click("Undo")
  expect saved(tab) == json.encode(example) and tab.is_disabled("Undo")
  expect not tab.has_text(css(".reports"), "Moved")
  tab.click("Redo")
  expect saved(tab) == moved
  tab.reload()
  expect tab.is_visible("Year 2: $34,250") and tab.is_visible("Year 6: $19,500")
}

test "a strip stops fire in its new year, and grows back from then" {
  set_time_limit(120s)
  tab = open_saved(json.encode(plan_of_strips([ring])))
  move(tab, 1, 1)
  expect tab.is_visible("Year 1: $64,000") and tab.is_visible("Year 10: $0")
  expect minutes_at(all_headlines(tab), 0) == "Not reached 55 52 50 48 48 48 48 48 48"
  wait_for_figures(tab)
  expect listed_under(tab, "Minutes bought") == ["1,409"]
}

test "two jobs that come to touch are one, until that's undone" {
  set_time_limit(120s)
  tab = open_empty()
  go_to_year(tab, 9)
  draw(tab, [(72, 42), (72, 45)])
  go_to_year(tab, 10)
  draw(tab, [(72, 46), (72, 48)])
  move(tab, 1, 10)
  expect tab.texts(news) == ["Moved job 1 from Year 9 to Year 10. It's now job 1."]
  expect tab.texts(total) == ["$14,000 for 1 job, treating 1.75 ha"]
    and tab.is_focused("Open job 1")
  wait_for_figures(tab)
  expect listed_under(tab, "Minutes bought") == ["3"]
  tab.click("Undo")
  expect listed_under(tab, "Cost") == ["$8,000", "$6,000"]
}

test "a move overtakes a trim, and the line tells of both" {
  set_time_limit(300s)
  var plan = longest_plan()
  plan.seasons[9] = Plan.empty().seasons[9]
  tab = open_saved(json.encode(plan))
  tab.click("Trim")
  move(tab, 1, 10)
  wait(100ms)
  expect tab.texts(news) == [
    "Moved job 1 from Year 1 to Year 10. It's now job 2880. The plan changed during the trim, so it dropped nothing.",
  ]
  expect tab.texts(total) == ["$720,000 for 2,880 jobs, treating 720.00 ha"]
  expect tab.is_visible("Year 1: $79,750")
  expect tab.is_focused("Open job 2880")
}
