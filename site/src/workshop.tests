import test_tabs { css, open_tab }
import ./maker {
  draw_ledge, fill, mesh, middle, open_workshop, plant_ledge, point_at_square, sweep, tie_at,
}
import ./player {
  canvas, choose_frame, findings, plant_like_the_diver, press_tie, skip_five_years, ties,
}

with test_tabs

test "each press or drag on the empty grid is one step, and a fast drag leaves no gaps" {
  tab = open_workshop()
  expect mesh(tab) == "A frame of 0 squares" and tab.is_disabled("Undo")
  sweep(tab, [(0, 12), (20, 12)])
  sweep(tab, [(3, 3)])
  expect mesh(tab) == "A frame of 18 squares"
  (x, y) = middle(tab, (3, 3))
  expect tab.color_at(canvas, x, y).a > 100 and tab.color_at(canvas, y, 2.0 * x).a < 30

  // Drawing over mesh changes nothing, and so isn't a step.
  sweep(tab, [(3, 3)])
  tab.click("Erase")
  sweep(tab, [(2, 12), (6, 12)])
  expect mesh(tab) == "A frame of 13 squares"
  tab.click("Erase all")
  for squares in [13, 18, 17, 0] {
    tab.click("Undo")
    expect mesh(tab) == "A frame of {squares} squares"
  }

  tab.press("ctrl+shift+z")
  expect mesh(tab) == "A frame of 17 squares"
}

test "Escape abandons a stroke with any tool, and keeps the step to redo" {
  tab = open_workshop()
  draw_ledge(tab)
  tab.click("Undo")
  for tool in ["Draw", "Erase", "Tie points", "Cuttings"] {
    tab.click(tool)
    point_at_square(tab, (3, 6))
    tab.pointer_down()
    point_at_square(tab, (10, 6))
    expect (mesh(tab), ties(tab)) != ("A frame of 24 squares", ["free"])
    tab.press("escape")
    tab.pointer_up()
    expect (mesh(tab), ties(tab)) == ("A frame of 24 squares", ["free"])
  }

  tab.click("Redo")
  expect ties(tab) == ["free", "free"]
}

test "a tie point needs mesh, and a seventeenth is refused" {
  set_time_limit(120s)
  tab = open_workshop()
  fill(tab, (0, 0), 17, 1)
  tab.click("Tie points")
  sweep(tab, [(5, 5)])
  expect ties(tab).is_empty()
    and tab.is_visible("A tie point needs a square of mesh, so draw one first.")
  for column in 0..17 { sweep(tab, [(column, 0)]) }
  expect ties(tab).size == 16 and tab.is_visible("A frame has at most 16 tie points.")

  // There's no basket to run out.
  for letter in "ABCDEFGHIJKLMNOP".chars { press_tie(tab, "{letter}") }
  expect ties(tab).all(it => it.starts_with("Rose")) and tab.count(css(".spare")) == 0
  expect tab.attribute(css(".basket [data-parent=rose]"), "aria-pressed") == "true"
}

test "a draft grows by the usual rules, without stars, and apart from the frame that was open" {
  tab = open_tab("/")
  plant_like_the_diver(tab)
  tab.click("Make a frame")
  draw_ledge(tab)
  plant_ledge(tab, 30, 330)
  skip_five_years(tab)
  expect findings(tab) == ["Rose: 1 colony", "14 of 24 squares covered"]
  expect tab.count(css(".verdict, .earned, .slate .stars")) == 0
  choose_frame(tab, 1)
  expect ties(tab) == ["Rose at 30°", "Rose at 60°", "free"] and tab.is_disabled("Undo")
  tab.click("Make a frame")
  tab.click("Undo")
  expect ties(tab) == ["Rose at 30°", "free"]
}

test "when Undo changes the letters, the keys don't turn another cutting" {
  tab = open_workshop()
  draw_ledge(tab)
  plant_ledge(tab, 30, 330)
  tab.click("Tie points")
  sweep(tab, [(2, 3)])
  press_tie(tab, "B")
  tab.click("Undo")
  tab.press("right")
  expect ties(tab) == ["Rose at 30°", "Rose at 330°"]
}

test "a frame can be drawn, tied and grown with the keyboard" {
  tab = open_workshop()
  grid = css(".cursor button")
  tab.press_in("Cuttings", "tab")
  expect tab.is_focused(grid) and tab.name_of(grid) == "Row 7, column 9: water"
  for key in ["enter", "right", "space", "right", "enter", "down", "enter"] { tab.press(key) }
  expect mesh(tab) == "A frame of 4 squares" and tab.name_of(grid) == "Row 8, column 11: mesh"
  tab.press_in("Erase", "enter")
  tab.press_in(grid, "enter")
  tab.press_in("Tie points", "enter")
  for key in ["up", "enter", "left", "left", "enter"] { tab.press_in(grid, key) }
  expect mesh(tab) == "A frame of 3 squares"
  expect tab.name_of(grid) == "Row 7, column 9: tie point A"

  // The cursor stops at the grid's edges.
  for _ in 0..10 {
    for key in ["left", "up"] { tab.press(key) }
  }

  expect tab.name_of(grid) == "Row 1, column 1: water"
  for key in ["tab", "enter", "right", "tab", "enter", "g"] { tab.press(key) }
  expect ties(tab) == ["Rose at 15°", "Rose at 270°"] and tab.is_visible("Replant")
}

test "the frames' tabs can be reached by the keyboard from the workshop" {
  tab = open_workshop()
  expect tab.count(css("[role=tab][aria-selected=true]")) == 0
  tab.press_in("Make a frame", "tab")
  tab.press("enter")
  expect tab.texts(css("hgroup h2")) == ["First Tie"]
}
