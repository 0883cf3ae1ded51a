import test_tabs { css, open_tab, role, wait }
import ./model/places { Place }
import ./test_helpers/browsing {
  cells_in, cleared, draw, go_to_year, notice, open_empty, open_page, point_to, save_elsewhere,
  saved_text, total_line, unread_text,
}
import ./test_helpers/plans { saved_with }
import ./test_helpers/reference

with test_tabs

const alert = css(".planner > .alert")

test "a stroke is one step to undo, and one that changes nothing isn't a step" {
  tab = open_empty()
  expect tab.is_disabled("Undo")
  draw(tab, [(38, 28), (39, 28), (40, 28)])
  draw(tab, [(38, 28)])
  tab.click("Undo")
  expect cleared(tab) == [] and tab.is_disabled("Undo")
  tab.click("Redo")
  expect cleared(tab).size == 3 and tab.is_disabled("Redo")
}

test "undoing goes to the year that it changes" {
  tab = open_empty()
  go_to_year(tab, 3)
  draw(tab, [(38, 28)])
  go_to_year(tab, 7)
  tab.click("Undo")
  expect tab.texts(css(".years h2")) == ["Year 3"] and tab.is_visible("Year 3: $0")
}

test "the plan outlasts a reload, and starting over can be undone" {
  tab = open_empty()
  draw(tab, [(38, 28), (39, 28)])
  tab.reload()
  tab.click("Start over")
  tab.click("Erase it")
  expect cleared(tab) == [] and tab.is_disabled("Start over")
  tab.click("Undo")
  expect cleared(tab) == [(38, 28), (39, 28)]
}

test "last year's work can be repeated, as far as the money goes" {
  tab = open_empty()
  draw(tab, [(0, 36), (29, 36)])
  expect tab.is_disabled("Repeat last year")
  go_to_year(tab, 2)
  tab.click("Repeat last year")
  tab.click("Repeat last year")
  expect tab.is_visible("Year 2: $60,000") and tab.count(notice) == 0
  go_to_year(tab, 3)
  draw(tab, [(0, 38), (19, 38)])
  tab.click("Repeat last year")
  expect tab.is_visible("Year 3: $80,000") and tab.has_text(notice, "only covered some")
}

test "two tabs add to one plan, and neither can undo the other's work" {
  first = open_empty()
  draw(first, [(38, 28)])
  second = open_tab("/")
  draw(second, [(40, 28)])
  wait(1s)
  expect cleared(first) == [(38, 28), (40, 28)] and first.is_disabled("Undo")
}

test "a stroke that's under way when another tab saves is added to that tab's plan" {
  tab = open_empty()
  draw(tab, [(38, 28)])
  theirs = saved_text(tab)
  tab.click("Undo")
  point_to(tab, 40, 28)
  tab.pointer_down()
  save_elsewhere(tab, theirs)
  tab.pointer_up()
  expect cleared(tab) == [(38, 28), (40, 28)]
}

test "a tab that missed another's save keeps that work when it next paints" {
  tab = open_empty()
  save_elsewhere(tab, saved_with([(96 * 28 + 38, "clear")]), is_heard: false)
  draw(tab, [(40, 28)])
  tab.reload()
  expect cleared(tab) == [(38, 28), (40, 28)]
}

test "every way of changing the plan does the same whether or not another tab's save was heard" {
  set_time_limit(240s)
  way = each("Clear", "Erase", "Repeat last year", "Undo", "Redo", "Start over", "Example plan")
  var outcomes = List<Text?>()
  for is_heard in [true, false] {
    tab = open_empty()
    draw(tab, [(40, 28)])
    draw(tab, [(42, 28)])
    tab.click("Undo")
    theirs = saved_with([(96 * 28 + 40, "clear"), (96 * 28 + 38, "clear")])
    save_elsewhere(tab, theirs, is_heard: is_heard)

    if way == "Repeat last year" { go_to_year(tab, 2) }
    match way {
      "Undo" => tab.press("ctrl+z")
      "Redo" => tab.press("ctrl+shift+z")
      "Start over" => for button in [way, "Erase it"] { tab.click(button) }
      "Example plan" => for button in [way, "Replace it"] { tab.click(button) }
      else => tab.click(way)
    }

    if way is "Clear" | "Erase" { draw(tab, [(41, 28)]) }
    changed = saved_text(tab)
    for _ in 0..3 { tab.press("ctrl+z") }
    expect saved_text(tab) == theirs
    outcomes.push(changed)
    tab.close()
  }

  expect outcomes[0] == outcomes[1]
}

test "the page still works when the saved plan is damaged, or nothing can be saved" {
  tab = open_page(saved: `{"seasons":[]}`)
  tab.set_storage_full(true)
  draw(tab, [(38, 28)])
  expect cleared(tab).has((38, 28))
  expect saved_text(tab) == `{"seasons":[]}`
  expect tab.texts(role(:alert)).any(text => text.contains("couldn't be saved"))
  expect tab.has_text(alert, "couldn't be read") and not tab.has_text(alert, "the example plan")
}

test "while nothing can be saved, strokes still add up and can be undone" {
  tab = open_empty()
  tab.set_storage_full(true)
  for column in [38, 40, 42] { draw(tab, [(column, 28)]) }
  tab.press("ctrl+z")
  tab.set_storage_full(false)
  draw(tab, [(36, 28)])
  tab.reload()
  expect cleared(tab) == [(36, 28), (38, 28), (40, 28)]
}

test "a first visit shows the example plan, which can be brought back without losing one's own" {
  tab = open_tab("/")
  strips = cleared(tab)
  expect tab.count(alert) == 0
  expect strips.has((58, 24)) and tab.is_disabled("Example plan")
  expect tab.count(css("[aria-label=Neighborhoods] .gain.some")) >= 3
  tab.click("Start over")
  tab.click("Erase it")
  draw(tab, [(38, 28)])
  tab.click("Example plan")
  tab.click("Replace it")
  expect cleared(tab) == strips
  tab.click("Undo")
  expect cleared(tab) == [(38, 28)]
}

test "one click on the example doesn't cost the planner their plan" {
  tab = open_empty()
  draw(tab, [(38, 28)])
  tab.click("Example plan")
  tab.reload()
  expect cleared(tab) == [(38, 28)]
}

test "no button, pressed once, changes a plan that was saved on an earlier visit" {
  set_time_limit(240s)
  text = saved_with([(96 * 28 + 38, "clear")])
  tab = open_page(saved: text)
  tab.set_frame_rate(2)
  var pressed = Set<Text>()
  for _ in 0..60 {
    tab.press("tab")
    if tab.count(css("button:focus")) == 0 { continue }
    name = tab.name_of(css("button:focus"))
    pressed.add(name)
    for key in ["enter", "escape"] { tab.press(key) }
    expect (name, saved_text(tab)) == (name, some(text))
  }

  // The Tab key got from the first button to the last.
  expect pressed.has("Example plan") and pressed.any(name => name.starts_with("Lake Road"))
}

test "saved grazing on a neighborhood's homes costs nothing and gains nothing, and the page says so" {
  tab = open_page(
    saved: saved_with(Place.alder_flat.cells().map(cell => (Int(cell), Text("graze"))))
  )
  expect tab.has_text(alert, "had $17,750 of work on homes")
  expect tab.texts(total_line) == ["$0 for 0 jobs, treating 0.00 ha"]
  expect tab.texts(css(".place")) == reference.headlines([])
  expect cells_in(tab, ".fresh.graze .fill") == []
}

test "of what another tab saves, only the work that can be done is kept, even after an undo" {
  tab = open_empty()
  expect tab.count(alert) == 0
  (grass, lake, strike) = (96 * 28 + 40, 96 * 35 + 68, 96 * 22 + 11)
  work: List<(Int, Text)> = [
    (grass, "clear"),
    (grass + 1, "thin"),
    (lake, "clear"),
    (strike, "clear"),
  ]
  save_elsewhere(tab, saved_with(work))
  expect tab.has_text(alert, "had $4,500 of work")
  expect cleared(tab) == [(40, 28)] and tab.is_visible("Year 1: $2,000")
  draw(tab, [(38, 28)])
  tab.click("Undo")
  expect tab.count(alert) == 0 and saved_text(tab) == saved_with(work[..1])
}

test "a saved plan that can't be read is reported, can be downloaded, and outlasts the next change" {
  set_time_limit(120s)
  over_budget = saved_with(List.filled_by(41, i => (96 * 36 + i, Text("clear"))))
  text = each(
    "",
    `{"seasons":[{"work":[[27`,
    `{"seasons":[]}`,
    saved_with([(6144, "clear")]),
    over_budget,
  )
  tab = open_page(saved: text)
  expect tab.has_text(alert, "couldn't be read, so this is the example plan")
  expect tab.is_disabled("Example plan")
  tab.reload()
  tab.click("Download the saved plan")
  expect tab.downloads().map(file => file.text()) == [Text(text)]
  expect saved_text(tab) == text

  draw(tab, [(38, 28)])
  tab.reload()
  expect tab.count(alert) == 0 and cleared(tab).has((38, 28))
  expect unread_text(tab) == text
}

test "when another tab damages the saved plan, this one says so, and keeps its own" {
  tab = open_empty()
  draw(tab, [(38, 28)])
  save_elsewhere(tab, "[]")
  expect tab.has_text(alert, "couldn't be read, so this is the one that this tab had")
  draw(tab, [(40, 28)])
  tab.reload()
  expect tab.count(alert) == 0 and cleared(tab) == [(38, 28), (40, 28)]
  expect unread_text(tab) == "[]"
}
