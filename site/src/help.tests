import test_tabs { css, open_tab }
import ./maker { choose_mine, open_ledge, open_with }
import ./player { canvas, choose_frame, findings, pixels, point, press_tie, skip_five_years, ties }

with test_tabs

test "a frame can be played with the keyboard" {
  tab = open_tab("/")
  press_tie(tab, "B")
  for key in ["right", "right", "right", "left", "backspace", "ctrl+z"] { tab.press(key) }
  expect ties(tab) == ["free", "Rose at 30°", "free"]
  tab.press("g")
  tab.type("Month", "10")
  tab.press_in("Month", "right")
  expect tab.is_visible("0 yr 11 mo")
}

test "keys redo a change, but don't grow a bare frame or untie a growing cutting" {
  tab = open_tab("/")
  press_tie(tab, "B")
  for key in ["ctrl+z", "g"] { tab.press(key) }
  expect tab.is_visible("Let five years pass")
  for key in ["ctrl+shift+z", "g", "backspace"] { tab.press(key) }
  expect tab.is_visible("Replant") and ties(tab) == ["free", "Rose at 0°", "free"]
}

test "arrow keys in the tabs, or under the help sheet, turn nothing" {
  tab = open_tab("/")
  press_tie(tab, "B")
  tab.click("How to play")
  expect tab.is_visible("One colony per parent")
  tab.press("right")
  tab.click("Back to the frame")
  choose_frame(tab, 1)
  tab.press("right")
  expect ties(tab).size == 6
  tab.press("left")
  expect ties(tab) == ["free", "Rose at 0°", "free"]
}

test "the help sheet explains the workshop, My frames and links" {
  tab = open_tab("/")
  tab.click("How to play")
  for words in [
    "Make a frame",
    "Start from this frame",
    "My frames",
    "Rename",
    "Delete",
    "Copy link",
  ] {
    expect tab.has_text(css("dialog"), words)
  }
}

test "after a finger aims a cutting, an arrow key turns it and doesn't change the frame" {
  tab = open_tab("/")
  choose_frame(tab, 2)
  tab.finger_down(canvas, pixels(tab, 60), pixels(tab, 60))
  tab.finger_move(canvas, pixels(tab, 130), pixels(tab, 60))
  tab.finger_up()
  tab.press("right")
  expect ties(tab)[0] == "Rose at 105°"
}

test "a key that interrupts a drag abandons it" {
  tab = open_tab("/")
  press_tie(tab, "B")
  point(tab, 180, 162)
  tab.pointer_down()
  point(tab, 280, 220)
  tab.press(each("escape", "g"))
  tab.pointer_up()
  expect ties(tab) == ["free", "Rose at 0°", "free"]
}

test "following every hint on the last frame grows the diver's reef" {
  tab = open_tab("/")
  choose_frame(tab, 8)
  press_tie(tab, "B")
  for _ in 0..9 { tab.click("Hint") }
  expect tab.is_disabled("Hint")
  skip_five_years(tab)
  expect tab.texts(css(".findings small")) == ["C+E+N", "L+M", "A+I", "D+H"]
  expect findings(tab).last() == "160 of 189 squares covered"
  expect tab.is_visible("That was the last frame. Thank you for diving.")
}

test "keys in the link's field leave the planting alone, and work again outside it" {
  set_time_limit(120s)
  tab = open_ledge()
  for button in ["Hint", "Hint", "Copy link"] { tab.click(button) }
  expect tab.is_focused("Link to this frame")
  for key in ["right", "right", "backspace", "ctrl+z", "g"] { tab.press(key) }
  expect ties(tab) == ["Rose at 30°", "Rose at 330°"] and tab.is_visible("Let five years pass")
  tab.press_in("Copy link", "right")
  expect ties(tab) == ["Rose at 30°", "Rose at 345°"]
}

test "no shortcut changes the planting or the reef from any field" {
  set_time_limit(180s)
  tab = open_ledge()
  buttons: List<Str> = each(
    ["Copy link"],
    ["Rename"],
    ["My frames", css(".mine button", text: "Copy link")],
    ["Make a frame"],
  )

  // A cutting is chosen, with a step to undo and one to redo, so that every key has work to do.
  if buttons[0] == "Make a frame" { tab.click("Start from this frame") }
  press_tie(tab, "A")
  for button in ["Turn left", "Undo"] { tab.click(button) }
  if each(false, true) { skip_five_years(tab) }
  for button in buttons { tab.click(button) }

  before = (ties(tab), findings(tab))
  for command in commands {
    tab.press_in(css("input:not([type=range])"), command.keys.replace("mod", "ctrl"))
    expect (command.keys, (ties(tab), findings(tab))) == (command.keys, before)
  }

  // Escape comes last, and still closes a dialog.
  expect tab.count(css("dialog")) == 0
}
