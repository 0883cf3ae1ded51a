// What the page says about a change, and above all about undoing it.
import test_tabs { BrowserTab, css, open_tab, wait }
import ./browsing { draw, total_of }

with test_tabs

const news = css(".news")
const notice = css(".notice")

test "a drop's line doesn't come back when a later stroke is erased" {
  set_time_limit(120s)
  tab = open_tab("/")
  tab.click("Drop job 6")
  expect tab.texts(news) == ["Dropped job 6, which saves $19,500. Undo brings it back."]
  draw(tab, [(38, 28)])
  tab.click("Erase")
  draw(tab, [(38, 28)])
  expect total_of(tab) == "$261,750 for 18 jobs" and not tab.has_text(css("main"), "Undo brings")
}

test "the line about starting over goes once another tab paints" {
  set_time_limit(120s)
  (first, second) = (open_tab("/"), open_tab("/"))
  for button in ["Start over", "Erase it"] { first.click(button) }
  expect first.texts(notice) == ["All ten years are empty now. Undo brings the plan back."]
  draw(second, [(38, 28)])
  wait(1s)
  expect total_of(first) == "$2,000 for 1 job" and first.count(notice) == 0
}
