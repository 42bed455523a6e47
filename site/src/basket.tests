import test_tabs { css, open_tab }
import ./player { choose_frame, press_tie, ties }

with test_tabs

test "cuttings are tied facing inward, until the basket is empty" {
  tab = open_tab("/")
  expect tab.is_visible("Forks by 60° every 12 months")
  expect tab.texts(css(".spare")) == ["2 left"]
  for letter in ["A", "A", "B", "C"] { press_tie(tab, letter) }
  expect ties(tab) == ["Rose at 45°", "Rose at 0°", "free"]
  expect tab.texts(css(".spare")) == ["0 left"]
}

test "the basket gives each parent's pace" {
  tab = open_tab("/")
  choose_frame(tab, 8)
  for (parent, pace) in [("rose", 4), ("gold", 4), ("violet", 5), ("mint", 3)] {
    lines = tab.texts(css(".basket [data-parent={parent}] small"))
    expect lines.first() == "Grows {pace} millimeters a month"
  }
}

test "the selected cutting turns both ways, and goes back in the basket" {
  tab = open_tab("/")
  press_tie(tab, "B")
  tab.click("Turn left")
  expect tab.is_visible("Rose at B, 345°")
  tab.click("Turn right")
  tab.click("Turn right")
  expect tab.is_visible("Rose at B, 15°")
  tab.click("Untie")
  expect ties(tab) == ["free", "free", "free"]
  expect tab.texts(css(".spare")) == ["2 left"]
}

test "clearing the frame can be undone and redone" {
  tab = open_tab("/")
  expect tab.is_disabled("Undo") and tab.is_disabled("Clear")
  press_tie(tab, "A")
  tab.click("Clear")
  tab.click("Undo")
  expect ties(tab) == ["Rose at 45°", "free", "free"]
  tab.click("Redo")
  expect ties(tab) == ["free", "free", "free"]
}

test "a cutting that's untied is the next to be tied" {
  tab = open_tab("/")
  choose_frame(tab, 2)
  tab.click(css(".basket [data-parent=gold]"))
  press_tie(tab, "A")
  tab.click(css(".basket [data-parent=rose]"))
  tab.click("Untie")
  press_tie(tab, "A")
  expect ties(tab)[0] == "Gold at 120°"
}

test "the selection and the steps to undo last until another frame is chosen" {
  tab = open_tab("/")
  press_tie(tab, "A")
  choose_frame(tab, 1)
  expect tab.is_visible("Rose at A, 45°") and tab.is_enabled("Undo")
  choose_frame(tab, 2)
  press_tie(tab, "A")
  choose_frame(tab, 1)
  expect not tab.is_visible("Rose at A, 45°") and tab.is_disabled("Undo")
}
