import test_tabs { BrowserTab, TestColor, css, open_tab, wait }
import ./maker { drawing, open_ledge_draft, win_by_hints }
import ./player {
  canvas, choose_frame, drag, is_rose_at, middle_of_letter, middle_of_square, millimeters_across,
  pixels, point, press_tie, scroll_down, skip_five_years, slide, tie_button, ties,
}

with test_tabs

test "the picture has 40 millimeters for each square, and 56 of water on each side" {
  tab = open_tab("/")
  expect millimeters_across(tab) == 472.0
  choose_frame(tab, 2)
  expect millimeters_across(tab) == 592.0
  tab.click("Make a frame")
  expect millimeters_across(tab) == 792.0
}

test "one drag ties a cutting and aims it, and its handle turns it again" {
  tab = open_tab("/")
  drag(tab, (180, 220), (280, 220))
  expect ties(tab) == ["free", "Rose at 90°", "free"]
  drag(tab, (238, 220), (80, 120))
  expect ties(tab) == ["free", "Rose at 315°", "free"]
  tab.click("Undo")
  expect ties(tab) == ["free", "Rose at 90°", "free"]
}

test "the sketch shows where the cutting will grow, and turns with it" {
  tab = open_tab("/")
  press_tie(tab, "B")

  // After two forks of 30° each way, a branch runs straight up, 24 millimeters to the side.
  expect is_rose_at(tab, 156, 105) and not is_rose_at(tab, 295, 196)
  drag(tab, (180, 162), (280, 220))
  expect is_rose_at(tab, 295, 196) and not is_rose_at(tab, 156, 105)
}

test "a knot is carried to another point, swapped, or taken off the frame" {
  tab = open_tab("/")
  press_tie(tab, "A")
  drag(tab, (60, 220), (305, 210))
  expect tab.is_visible("Rose at C, 45°")
  press_tie(tab, "B")
  drag(tab, (180, 220), (300, 220))
  expect ties(tab) == ["free", "Rose at 45°", "Rose at 0°"]
  expect tab.is_visible("Rose at C, 0°")
  drag(tab, (180, 220), (100, 100))
  expect ties(tab) == ["free", "Rose at 45°", "Rose at 0°"]
  drag(tab, (180, 220), (180, 280))
  expect ties(tab) == ["free", "free", "Rose at 0°"]
}

test "a drag from bare mesh, or with an empty basket, ties nothing" {
  tab = open_tab("/")
  drag(tab, (100, 100), (60, 220))
  expect ties(tab) == ["free", "free", "free"]
  for letter in ["A", "B"] { press_tie(tab, letter) }
  drag(tab, (300, 220), (300, 100))
  expect ties(tab) == ["Rose at 45°", "Rose at 0°", "free"]
}

test "a second finger is ignored, and a touch that's canceled leaves no trace" {
  tab = open_tab("/")
  press_tie(tab, "B")
  tab.finger_down(canvas, pixels(tab, 180), pixels(tab, 162))
  tab.finger_move(canvas, pixels(tab, 280), pixels(tab, 120))
  tab.finger_down(canvas, pixels(tab, 60), pixels(tab, 220), finger: 2)
  tab.finger_move(canvas, pixels(tab, 60), pixels(tab, 100), finger: 2)
  tab.finger_up(finger: 2)
  expect ties(tab) == ["free", "Rose at 45°", "free"]
  tab.cancel_touch()
  expect ties(tab) == ["free", "Rose at 0°", "free"]
}

test "a ring marks a fusion, and a square darkens, from the month that each happens" {
  tab = open_tab("/")
  player.plant_face_to_face(tab)
  tab.click("Let five years pass")
  for month in [4, 5, 14, 15] {
    tab.type("Month", "{month}")
    expect (tab.color_at(canvas, pixels(tab, 90), pixels(tab, 205)).a > 128) == (month >= 5)
    ring = tab.color_at(canvas, pixels(tab, 128), pixels(tab, 206))
    expect (ring.a > 128 and ring.g > 128) == (month >= 15)
  }
}

test "strangers stop each other at a white bar, and only the split parent is blamed" {
  tab = open_tab("/")
  player.choose_frame(tab, 2)
  drag(tab, (420, 60), (350, 60))
  drag(tab, (60, 260), (60, 330))
  drag(tab, (260, 60), (330, 60))
  drag(tab, (60, 60), (130, 60))
  player.skip_five_years(tab)
  expect player.findings(tab)[..2] == ["Rose: 2 colonies", "Gold: 1 colony"]
  expect tab.is_visible("Still in pieces: Rose. Replant, and turn relatives toward each other.")

  // Gold B and Rose C meet in month 21, just short of (339, 41).
  gold = tab.color_at(canvas, pixels(tab, 300), pixels(tab, 60))
  bar = tab.color_at(canvas, pixels(tab, 339), pixels(tab, 41))
  expect (gold.r, gold.g, gold.b) == (255, 190, 61) and is_rose_at(tab, 390, 60)
  expect (bar.r, bar.g, bar.b) == (255, 255, 255)
}

test "no tissue is painted from a stopped tip to the stranger that stopped it" {
  tab = open_tab("/")
  player.choose_frame(tab, 2)
  drag(tab, (420, 60), (350, 130))
  tab.click(css(".basket [data-parent=gold]"))
  drag(tab, (260, 60), (330, 60))
  player.skip_five_years(tab)

  // A Rose tip comes up to (268, 68) in month 45, and touches Gold's trunk at (268, 60).
  bar = tab.color_at(canvas, pixels(tab, 267), pixels(tab, 66))
  trunk = tab.color_at(canvas, pixels(tab, 268), pixels(tab, 60))
  expect (bar.r, bar.g, bar.b) == (255, 255, 255)
  expect (trunk.r, trunk.g, trunk.b) == (255, 190, 61)

  // Cups are painted last and could hide a join at any one pixel, so look along the trunk's side.
  expect is_rose_at(tab, 269, 72)
  for x in 264..=272 { expect not is_rose_at(tab, x, 62) }
}

test "a cutting that meets itself is joined by tissue, but gets no ring" {
  tab = open_tab("/")
  press_tie(tab, "B")
  tab.click("Let five years pass")

  // Two of its branches meet in month 46, either side of (180, 48). A ring would be 11 from there.
  for month in [45, 46, 60] {
    tab.type("Month", "{month}")
    expect is_rose_at(tab, 180, 48) == (month >= 46)
    ring = tab.color_at(canvas, pixels(tab, 180), pixels(tab, 37))
    expect not (ring.a > 128 and ring.g > 128)
  }
}

// Gold B and Rose C stop each other in month 21, near (339, 41). This plays on to month 22.
fn watch_strangers_meet(tab: BrowserTab) {
  tab.set_frame_rate(10)
  player.choose_frame(tab, 2)
  drag(tab, (420, 60), (350, 60))
  tab.click(css(".basket [data-parent=gold]"))
  drag(tab, (260, 60), (330, 60))
  tab.click("Let five years pass")
  tab.type("Month", "20")
  tab.click("Play")
  wait(200ms)
}

// The colors every other millimeter down a line through the strangers' meeting and C's sketch.
fn cross_section(tab: BrowserTab, from: Int, to: Int) -> List<TestColor> {
  (x, top, step) = (pixels(tab, 339), pixels(tab, from), pixels(tab, 2) - pixels(tab, 0))
  List.filled_by((to - from) / 2, i => tab.color_at(canvas, x, top + F64(i) * step))
}

fn has_ring_above_the_strangers(tab: BrowserTab) -> Bool {
  cross_section(tab, 22, 30).any(color => color.a > 100 and color.r > 200)
}

test "pausing leaves no ring around strangers, where it would look like a fusion" {
  tab = open_tab("/")
  watch_strangers_meet(tab)
  expect has_ring_above_the_strangers(tab)
  tab.click("Pause")
  expect not has_ring_above_the_strangers(tab)
}

test "after any button, the picture is the one that a fresh painting would give" {
  set_time_limit(120s)
  tab = open_tab("/")
  watch_strangers_meet(tab)
  for button in ["Pause", "Replant", "Turn left", "Undo", "Redo", "Untie", "Hint", "Clear"] {
    tab.click(button)
    shown = cross_section(tab, 20, 48)
    for height in [700, 800] {
      tab.resize(1280, height)
      wait(100ms)
    }

    expect (button, cross_section(tab, 20, 48)) == (button, shown)
  }
}

test "on a phone that's scrolled down, a stroke on a grown reef changes only its own squares" {
  set_time_limit(120s)
  tab = open_ledge_draft()
  tab.resize(390, 800)
  tab.click("Erase")
  skip_five_years(tab)
  scroll_down(tab)
  slide(tab, middle_of_square(tab, (7, 7)), 1.0, 0.0)
  expect drawing(tab) == ["######", "######", "######", "#o.#o#"]

  for button in ["Undo", "Draw"] { tab.click(button) }
  skip_five_years(tab)
  scroll_down(tab)
  (first, last) = (middle_of_square(tab, (5, 8)), middle_of_square(tab, (10, 8)))
  slide(tab, first, last.0 - first.0, 0.0)
  expect drawing(tab) == ["######", "######", "######", "#o##o#", "######"]
}

test "on a tablet that's scrolled down, a press on a grown reef's letter only chooses it" {
  set_time_limit(120s)
  tab = open_tab("/")
  tab.set_frame_rate(2)
  tab.resize(820, 1180)
  choose_frame(tab, 3)
  win_by_hints(tab)
  scroll_down(tab)
  slide(tab, middle_of_letter(tab, "B"), 1.0, 0.0)
  expect ties(tab)[1] == "Violet at 255°" and tab.is_visible("Violet at B, 255°")
}

test "the picture stays still while it's pressed, whatever the window, the scroll and the tool" {
  set_time_limit(180s)
  tab = open_ledge_draft()

  // With no tool, it's one of the eight.
  tool: Str? = each("Erase", "Cuttings", none)
  if tool is some(name) { tab.click(name) } else { choose_frame(tab, 3) }
  if tool is none { win_by_hints(tab) }
  for (width, height) in [(390, 800), (844, 390), (950, 1000), (970, 700)] {
    tab.resize(width, height)
    if tab.count("Replant") == 0 { skip_five_years(tab) }
    scroll_down(tab)
    before = tab.bounding_box(canvas)
    (x, y) = middle_of_letter(tab, "B")
    tab.point_at(canvas, x, y)
    tab.pointer_down()
    expect (width, tab.bounding_box(canvas)) == (width, before)

    // A button that gets the focus may scroll the page.
    tab.focus("Clear")
    expect (width, tab.bounding_box(canvas)) == (width, before)
    tab.press("escape")
    tab.pointer_up()
  }
}

test "a press that ends a reef leaves the page where it is, so that the next can be aimed" {
  set_time_limit(120s)
  tab = open_ledge_draft()
  tab.resize(390, 800)
  tab.click("Erase")
  skip_five_years(tab)
  scroll_down(tab)
  before = tab.bounding_box(canvas)
  slide(tab, middle_of_square(tab, (7, 7)), 0.0, 0.0)
  expect tab.bounding_box(canvas) == before

  // The spare room goes once it's out of view.
  tab.scroll_by(css(".dock"), 0.0, -5000.0)
  tab.scroll_by(css(".dock"), 0.0, 5000.0)
  slate = tab.bounding_box(css(".slate"))
  expect slate.y + slate.height > 780.0
}

test "a picture that's partly scrolled out of view stays still, and takes the press where it is" {
  set_time_limit(120s)
  tab = open_ledge_draft()
  tab.resize(390, 800)
  tab.click("Erase")
  skip_five_years(tab)
  tab.scroll_by(canvas, 0.0, tab.bounding_box(canvas).y)
  tab.hover(canvas)
  tab.scroll_by(canvas, 0.0, 20.0)
  before = tab.bounding_box(canvas)
  expect (before.y + 20.0).abs() < 1.0
  tab.pointer_down()
  expect tab.bounding_box(canvas) == before
  tab.pointer_up()
  expect tab.bounding_box(canvas) == before
  expect drawing(tab) == ["######", "######", "######", "#o#.o#"]
}
