import test_tabs { css, role }
import ./test_helpers/browsing { cleared, draw, open_empty, point_to }

with test_tabs

test "letters choose the tools, and brackets turn the years as far as they go" {
  tab = open_empty()
  for (key, tool) in [
    ("l", "Look"), ("g", "Graze"), ("t", "Thin"), ("e", "Erase"), ("c", "Clear"),
  ] {
    tab.press(key)
    expect tab.attribute(css(".tools [aria-pressed=true]"), "aria-label") == Text(tool)
  }

  for key in ["[", "]", "]", "["] { tab.press(key) }
  expect tab.texts(css(".years h2")) == ["Year 2"]
  tab.press("r")
  expect tab.is_visible("Stop")
}

test "Undo in the middle of a stroke drops just that stroke" {
  tab = open_empty()
  draw(tab, [(38, 28)])
  point_to(tab, 40, 28)
  tab.pointer_down()
  tab.press("ctrl+z")
  tab.pointer_up()
  expect cleared(tab) == [(38, 28)]
  tab.press("ctrl+z")
  expect cleared(tab) == []
  tab.press("ctrl+shift+z")
  expect cleared(tab) == [(38, 28)]
}

test "a question mark lists the keys" {
  tab = open_empty()
  tab.press("?")
  expect tab.has_text(role(:dialog), "Next year")
  tab.click("Close")
  expect tab.count(role(:dialog)) == 0
}
