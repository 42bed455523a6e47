import test_tabs { css }
import ./maker {
  beat_ledge, draw_ledge, goals, keep, mesh, missing, open_workshop, sweep, title, win_by_hints,
}
import ./player { best, canvas, findings, plant_roses, skip_five_years, tie_at, ties }

with test_tabs

const not_grown = "Grow it for five years."
const rose_apart = "Rose is still in pieces, and has to grow into one colony."

test "Ledge is kept once it has grown, and then plays like any frame" {
  set_time_limit(120s)
  tab = open_workshop()
  expect missing(tab) == ["Give it a name.", "Draw some mesh.", "Tie some cuttings.", not_grown]
  draw_ledge(tab)
  tab.type("Name", " Ledge ")
  plant_roses(tab, 30, 330)
  tab.click("Let five years pass")
  tab.type("Month", "59")
  expect tab.is_disabled(keep) and missing(tab) == [not_grown] and goals(tab).is_empty()
  tab.type("Month", "60")
  expect findings(tab) == ["Rose: 1 colony", "14 of 24 squares covered"]
  expect missing(tab).is_empty() and goals(tab) == [12, 14]
  tab.click(keep)
  expect title(tab) == "Ledge" and ties(tab) == ["free", "free"] and goals(tab) == [12, 14]
  expect tab.texts(css(".basket strong, .spare")) == ["Rose", "2 left"]
  expect tab.count(css(".earned")) == 0 and best(tab).is_empty()

  // With the water around it, Ledge is 352 millimeters by 272.
  box = tab.bounding_box(canvas)
  expect (box.width / box.height - 352.0 / 272.0).abs() < 0.01

  win_by_hints(tab)
  expect tab.count(css(".verdict button, .verdict small")) == 0
  beat_ledge(tab)
  expect tab.is_visible("You covered 6 more squares than the diver ever has!")
  tab.reload()
  expect best(tab) == ["Your best: 20 squares"] and goals(tab) == [12, 14]
  expect ties(tab) == ["Rose at 30°", "Rose at 285°"] and tab.count(css("header .earned")) == 0
  tab.click("Make a frame")
  expect ties(tab) == ["Rose at 30°", "Rose at 330°"] and tab.is_disabled(keep)
}

test "the workshop says why a grown draft can't be kept" {
  set_time_limit(120s)
  tab = open_workshop()
  draw_ledge(tab)
  tab.type("Name", "Ledge")
  plant_roses(tab, 330, 30)
  skip_five_years(tab)
  expect findings(tab)[0] == "Rose: 2 colonies" and goals(tab).is_empty()
  expect tab.is_disabled(keep) and missing(tab) == [rose_apart]

  tab.click("Clear")
  tie_at(tab, "A", 30)
  tab.click(css(".basket [data-parent=gold]"))
  tie_at(tab, "B", 330)
  skip_five_years(tab)
  expect tab.is_disabled(keep)
  expect missing(tab)
    == ["Rose", "Gold"].map(it => "{it} has only one cutting, and needs at least two.")

  tab.click("Replant")
  tab.click(css(".basket [data-parent=rose]"))
  plant_roses(tab, 30, 330)
  skip_five_years(tab)
  tab.type("Name", "   ")
  expect tab.is_disabled(keep) and missing(tab) == ["Give it a name."]
  tab.type("Name", "é".repeat(31))
  expect tab.is_disabled(keep) and missing(tab) == ["Shorten its name to 30 characters."]
  tab.type("Name", "é".repeat(30))
  expect tab.is_enabled(keep)

  tab.click("Draw")
  sweep(tab, [(8, 7)])
  skip_five_years(tab)
  expect tab.is_disabled(keep)
  expect missing(tab) == ["Join the mesh into one piece, by the sides of its squares."]
}

test "any change to the mesh or the tie points has to be grown again" {
  set_time_limit(120s)
  tab = open_workshop()
  draw_ledge(tab)
  tab.type("Name", "Ledge")
  plant_roses(tab, 90, 270)
  skip_five_years(tab)
  expect findings(tab) == ["Rose: 1 colony", "4 of 24 squares covered"] and tab.is_enabled(keep)
  tab.click("Erase")
  sweep(tab, [(4, 6)])
  expect tab.is_disabled(keep) and missing(tab) == [not_grown]
  skip_five_years(tab)
  expect findings(tab) == ["Rose: 2 colonies", "3 of 23 squares covered"] and tab.is_disabled(keep)
  tab.click("Undo")
  expect mesh(tab) == "A frame of 24 squares" and tab.is_disabled(keep)
  tab.click("Tie points")
  sweep(tab, [(2, 3)])
  expect ties(tab) == ["free", "Rose at 90°", "Rose at 270°"]
  skip_five_years(tab)
  expect tab.is_visible("B+C") and goals(tab) == [4, 4]
  tab.click(keep)
  expect goals(tab) == [4, 4] and ties(tab) == ["free", "free", "free"]
}
