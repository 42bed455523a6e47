import test_tabs { BrowserTab, css, open_tab }
import ./maker { draw_ledge, fill, mesh, open_ledge_draft, open_workshop, point_at_square, sweep }
import ./player {
  canvas, choose_frame, findings, middle_of_square, plant_like_the_diver, plant_roses, press_tie,
  skip_five_years, spoil, tie_button, ties,
}

with test_tabs

test "each press or drag on the empty grid is one step, and a fast drag leaves no gaps" {
  tab = open_workshop()
  expect mesh(tab) == "A frame of 0 squares" and tab.is_disabled("Undo")
  sweep(tab, [(0, 12), (20, 12)])
  sweep(tab, [(3, 3)])
  expect mesh(tab) == "A frame of 18 squares"
  (x, y) = middle_of_square(tab, (3, 3))
  expect tab.color_at(canvas, x, y).a > 100 and tab.color_at(canvas, y, 2.0 * x).a < 30

  // Drawing over mesh changes nothing, and so isn't a step.
  sweep(tab, [(3, 3)])
  tab.click("Erase")
  sweep(tab, [(2, 12), (6, 12)])
  expect mesh(tab) == "A frame of 13 squares"
  tab.click("Erase all")
  for squares in [13, 18, 17, 0] {
    tab.click("Undo")
    expect mesh(tab) == "A frame of {squares} squares"
  }

  tab.press("ctrl+shift+z")
  expect mesh(tab) == "A frame of 17 squares"
}

test "Escape abandons a stroke with any tool, and keeps the step to redo" {
  set_time_limit(120s)
  tab = open_workshop()
  draw_ledge(tab)
  tab.click("Undo")
  for tool in ["Draw", "Erase", "Tie points", "Cuttings"] {
    tab.click(tool)
    point_at_square(tab, (3, 6))
    tab.pointer_down()
    point_at_square(tab, (10, 6))
    expect (mesh(tab), ties(tab)) != ("A frame of 24 squares", ["free"])
    tab.press("escape")
    tab.pointer_up()
    expect (mesh(tab), ties(tab)) == ("A frame of 24 squares", ["free"])
  }

  tab.click("Redo")
  expect ties(tab) == ["free", "free"]
}

fn hold(tab: BrowserTab, title: Str, path: [(Int, Int)]) {
  tab.click(title)
  point_at_square(tab, path[0])
  tab.pointer_down()
  for square in path[1..] { point_at_square(tab, square) }
}

test "Clear abandons a stroke that's adding or erasing a tie point, and unties both cuttings" {
  set_time_limit(120s)
  tab = open_ledge_draft()
  if each(true, false) {
    hold(tab, "Tie points", [(10, 7)])
    tab.press_in("Clear", "enter")
    tab.pointer_up()
  } else {
    tab.click("Erase")
    (x, y) = middle_of_square(tab, (6, 7))
    tab.finger_down(canvas, x, y)
    tab.click("Clear")
    tab.finger_up()
  }

  expect mesh(tab) == "A frame of 24 squares" and ties(tab) == ["free", "free"]
  tab.click("Undo")
  expect ties(tab) == ["Rose at 30°", "Rose at 330°"] and tab.is_disabled("Undo")
}

test "a tie point that only a stroke has made abandons it, and changes nothing else" {
  set_time_limit(120s)
  tab = open_ledge_draft()
  (square, letter) = each(((10, 7), "C"), ((5, 7), "A"))
  hold(tab, "Tie points", [square])
  press_tie(tab, letter)
  tab.pointer_up()
  expect mesh(tab) == "A frame of 24 squares" and ties(tab) == ["Rose at 30°", "Rose at 330°"]
  expect tab.is_disabled("Undo") and tab.attribute("Tie points", "aria-pressed") == "true"
}

// Presses a button in the middle of a stroke, and gives the mesh and the planting that are left.
fn during(tab: BrowserTab, title: Str, path: [(Int, Int)], button: Str) -> (Text, Text) {
  hold(tab, title, path)
  tab.press_in(button, "enter")
  tab.pointer_up()
  (mesh(tab), ties(tab).join(", "))
}

test "every button abandons any stroke, and then does its job" {
  set_time_limit(180s)
  tab = open_ledge_draft()

  // While the stroke lasts, B has this letter, or is gone.
  held: (Str, List<(Int, Int)>, Str?) = each(
    ("Draw", [(5, 8), (10, 8)], "B"),
    ("Tie points", [(5, 7)], "C"),
    ("Tie points", [(6, 7)], "A"),
    ("Erase", [(6, 7), (9, 7)], none),
  )

  (title, path, letter) = held
  (whole, planted) = ("A frame of 24 squares", "Rose at 30°, Rose at 330°")
  expect during(tab, title, path, "Let five years pass") == (whole, planted)
    and tab.is_visible("Replant")
  expect during(tab, title, path, "Clear") == (whole, "free, free")
  expect during(tab, title, path, "Undo") == (whole, planted)
  expect during(tab, title, path, "Redo") == (whole, "free, free")
  if letter is some(shown) {
    expect during(tab, title, path, tie_button(shown)) == (whole, "free, Rose at 315°")
    expect tab.is_visible("Rose at B, 315°") and tab.is_focused(tie_button("B"))
  }

  expect during(tab, title, path, "Erase all") == ("A frame of 0 squares", "")
}

test "a tie point needs mesh, and a seventeenth is refused" {
  set_time_limit(120s)
  tab = open_workshop()
  fill(tab, (0, 0), 17, 1)
  tab.click("Tie points")
  sweep(tab, [(5, 5)])
  expect ties(tab).is_empty()
    and tab.is_visible("A tie point needs a square of mesh, so draw one first.")
  for column in 0..17 { sweep(tab, [(column, 0)]) }
  expect ties(tab).size == 16 and tab.is_visible("A frame has at most 16 tie points.")

  // There's no basket to run out.
  for letter in "ABCDEFGHIJKLMNOP".chars { press_tie(tab, "{letter}") }
  expect ties(tab).all(it => it.starts_with("Rose")) and tab.count(css(".spare")) == 0
  expect tab.attribute(css(".basket [data-parent=rose]"), "aria-pressed") == "true"
}

test "a draft grows by the usual rules, without stars, and apart from the frame that was open" {
  set_time_limit(120s)
  tab = open_tab("/")
  plant_like_the_diver(tab)
  tab.click("Make a frame")
  draw_ledge(tab)
  plant_roses(tab, 30, 330)
  skip_five_years(tab)
  expect findings(tab) == ["Rose: 1 colony", "14 of 24 squares covered"]
  expect tab.count(css(".verdict, .earned, .slate .stars")) == 0
  choose_frame(tab, 1)
  expect ties(tab) == ["Rose at 30°", "Rose at 60°", "free"] and tab.is_disabled("Undo")
  tab.click("Make a frame")
  tab.click("Undo")
  expect ties(tab) == ["Rose at 30°", "free"]
}

test "when Undo changes the letters, the keys don't turn another cutting" {
  set_time_limit(120s)
  tab = open_workshop()
  draw_ledge(tab)
  plant_roses(tab, 30, 330)
  tab.click("Tie points")
  sweep(tab, [(2, 3)])
  press_tie(tab, "B")
  tab.click("Undo")
  tab.press("right")
  expect ties(tab) == ["Rose at 30°", "Rose at 330°"]
}

test "a frame can be drawn, tied and grown with the keyboard" {
  set_time_limit(120s)
  tab = open_workshop()
  grid = css(".cursor button")
  tab.press_in("Cuttings", "tab")
  expect tab.is_focused(grid) and tab.name_of(grid) == "Row 7, column 9: water"
  for key in ["enter", "right", "space", "right", "enter", "down", "enter"] { tab.press(key) }
  expect mesh(tab) == "A frame of 4 squares" and tab.name_of(grid) == "Row 8, column 11: mesh"
  tab.press_in("Erase", "enter")
  tab.press_in(grid, "enter")
  tab.press_in("Tie points", "enter")
  for key in ["up", "enter", "left", "left", "enter"] { tab.press_in(grid, key) }
  expect mesh(tab) == "A frame of 3 squares"
  expect tab.name_of(grid) == "Row 7, column 9: tie point A"

  // The cursor stops at the grid's edges.
  for _ in 0..10 {
    for key in ["left", "up"] { tab.press(key) }
  }

  expect tab.name_of(grid) == "Row 1, column 1: water"
  for key in ["tab", "enter", "right", "tab", "enter", "g"] { tab.press(key) }
  expect ties(tab) == ["Rose at 15°", "Rose at 270°"] and tab.is_visible("Replant")
}

test "the frames' tabs can be reached by the keyboard from the workshop" {
  tab = open_workshop()
  expect tab.count(css("[role=tab][aria-selected=true]")) == 0
  tab.press_in("My frames", "tab")
  tab.press("enter")
  expect tab.texts(css("hgroup h2")) == ["First Tie"]
}

test "the draft and its name outlast a reload, just where they were on the grid" {
  set_time_limit(120s)
  tab = open_workshop()
  draw_ledge(tab)
  plant_roses(tab, 30, 330)

  // None of these keys is a shortcut while a name is typed.
  tab.type("Name", " go big!")
  for key in ["backspace", "left"] { tab.press(key) }
  tab.reload()
  expect tab.value("Name") == " go big" and ties(tab) == ["Rose at 30°", "Rose at 330°"]
  tab.click("Erase")
  sweep(tab, [(3, 6)])
  tab.reload()
  expect mesh(tab) == "A frame of 23 squares" and ties(tab) == ["Rose at 330°"]
}

test "Start from this frame takes its mesh and tie points but no cuttings, as one step" {
  tab = open_workshop()
  sweep(tab, [(0, 0), (2, 0)])
  choose_frame(tab, 1)
  plant_like_the_diver(tab)
  tab.click("Start from this frame")
  expect mesh(tab) == "A frame of 52 squares" and ties(tab) == ["free", "free", "free"]
  tab.click("Undo")
  expect mesh(tab) == "A frame of 3 squares" and ties(tab).is_empty()
}

test "two windows show the same draft, and neither undoes the other's work" {
  set_time_limit(120s)
  (one, other) = (open_workshop(), open_workshop())
  sweep(one, [(0, 0), (2, 0)])
  other.type("Name", "Shared")
  expect one.value("Name") == "Shared" and one.is_enabled("Undo")
  point_at_square(one, (0, 5))
  one.pointer_down()
  sweep(other, [(3, 0)])
  one.pointer_up()
  expect mesh(one) == "A frame of 4 squares" and one.is_disabled("Undo")

  // A window that's playing a frame isn't disturbed.
  choose_frame(one, 1)
  plant_like_the_diver(one)
  skip_five_years(one)
  sweep(other, [(4, 0)])
  expect one.is_visible("Replant")
}

test "a window that slept through another's drawing doesn't save over it" {
  (tab, elsewhere) = (open_workshop(), open_tab("/", browser: "elsewhere"))
  elsewhere.click("Start from this frame")
  key = "coral-frame-draft"
  tab.store(:local, key, elsewhere.stored(:local, key), is_heard: false)
  sweep(tab, [(0, 0)])
  expect mesh(tab) == "A frame of 52 squares" and tab.is_disabled("Undo")
}

test "damage to the draft costs only the draft, with a notice until the next save" {
  set_time_limit(120s)
  tab = open_tab("/")
  tab.set_frame_rate(2)
  plant_like_the_diver(tab)
  skip_five_years(tab)
  tab.click("Start from this frame")
  (sound, spoiled) = each(("null,", ""), ("#o", "?o"), ("[", ""))
  spoil(tab, "coral-frame-draft", sound, spoiled)
  tab.reload()
  expect tab.is_visible("Your draft couldn't be read, so it starts afresh.")
  expect mesh(tab) == "A frame of 0 squares"
  choose_frame(tab, 1)
  tab.reload()
  expect tab.count(css("header .earned")) == 3 and not tab.is_visible("Dismiss")
}

test "in the draft, a letter is dragged onto another to swap them, or into open water to untie it" {
  set_time_limit(120s)
  tab = open_ledge_draft()
  tab.click("Cuttings")
  sweep(tab, [(6, 7), (9, 7)])
  expect ties(tab) == ["Rose at 330°", "Rose at 30°"] and tab.is_visible("Rose at B, 30°")
  sweep(tab, [(9, 7), (9, 11)])
  expect ties(tab) == ["Rose at 330°", "free"] and mesh(tab) == "A frame of 24 squares"
  for _ in 0..2 { tab.click("Undo") }
  expect ties(tab) == ["Rose at 30°", "Rose at 330°"] and tab.is_disabled("Undo")
}

test "neither Start from this frame nor Undo touches the draft's name, and a reload ends the steps" {
  set_time_limit(120s)
  tab = open_ledge_draft()
  choose_frame(tab, 1)
  tab.click("Start from this frame")
  expect mesh(tab) == "A frame of 52 squares" and ties(tab) == ["free", "free", "free"]
  expect tab.value("Name") == "Ledge"
  tab.type("Name", "Sill")
  tab.click("Undo")
  for can_redo in [true, false] {
    expect mesh(tab) == "A frame of 24 squares" and ties(tab) == ["Rose at 30°", "Rose at 330°"]
    expect tab.value("Name") == "Sill"
    expect tab.is_disabled("Undo") and tab.is_enabled("Redo") == can_redo
    tab.reload()
  }
}
