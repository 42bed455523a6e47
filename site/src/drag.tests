import test_tabs { css, open_tab }
import ./player { drag, point, ties }

with test_tabs

test "a drag that ties a cutting is one step to undo or redo" {
  tab = open_tab("/")
  drag(tab, (60, 220), (120, 220))
  tab.click("Undo")
  expect ties(tab) == ["free", "free", "free"] and tab.is_disabled("Undo")
  tab.click("Redo")
  expect ties(tab) == ["Rose at 90°", "free", "free"] and tab.is_disabled("Redo")
}

test "Escape during a drag that ties a cutting puts it back, and keeps the step to redo" {
  tab = open_tab("/")
  drag(tab, (60, 220), (120, 220))
  tab.click("Undo")
  point(tab, 180, 220)
  tab.pointer_down()
  point(tab, 240, 160)
  tab.press("escape")
  tab.pointer_up()
  expect ties(tab) == ["free", "free", "free"] and tab.texts(css(".spare")) == ["2 left"]
  tab.click("Redo")
  expect ties(tab) == ["Rose at 90°", "free", "free"]
}
