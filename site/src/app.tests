import json
import test_tabs { BrowserTab, css, in_row, open_blank_tab, open_tab, wait }
import ./blueprint { Blueprint }
import ./maker { goals, keep, mesh, my_frames, open_with, title }
import ./placement { Tied }
import ./player {
  canvas, choose_frame, findings, middle_of_letter, middle_of_square, skip_five_years, slide, ties,
}
import ./samples { full_grid, ledge, ledges }

with test_tabs

test "frame 1 is won as README.md shows" {
  set_time_limit(120s)
  tab = open_tab("/")
  tab.set_frame_rate(5)
  slide(tab, middle_of_letter(tab, "A"), 0.0, 0.0)
  expect tab.is_visible("Rose at A, 45°")
  tab.press("left")
  expect tab.is_visible("Rose at A, 30°")
  slide(tab, middle_of_letter(tab, "B"), 0.0, 0.0)
  for _ in 0..4 { tab.press("right") }
  expect tab.is_visible("Rose at B, 60°")
  tab.click("Let five years pass")
  wait(6s)
  expect findings(tab) == ["Rose: 1 colony", "43 of 52 squares covered"]
  expect tab.count(css(".verdict .earned")) == 3
  tab.click("Next frame")
  expect title(tab) == "Strangers"
}

test "the largest frame fits a phone, before and after it grows" {
  tab = open_tab("/")
  tab.resize(340, 700)
  choose_frame(tab, 8)
  tab.click("Hint")
  expect not tab.overflows_horizontally(css("html"))
  skip_five_years(tab)
  expect not tab.overflows_horizontally(css("html"))
}

test "pressing things at random breaks nothing" {
  set_time_limit(120s)
  tab = open_tab("/")
  tab.set_frame_rate(2)
  tab.run_random_steps(60)
}

test "the buttons under the frame stay in their box in a window that's 900 pixels wide" {
  tab = open_tab("/")
  tab.resize(900, 700)
  tab.click("Hint")
  expect not tab.overflows_horizontally(css(".dock"))
}

test "nothing spills out of its box at any width, while planting or after the verdict" {
  set_time_limit(120s)
  tab = open_tab("/")
  tab.set_frame_rate(2)
  choose_frame(tab, 8)
  tab.click("Hint")
  if each(false, true) { skip_five_years(tab) }
  for width in 320..1300 by 20 {
    tab.resize(width, 700)
    expect (width, tab.overflows_horizontally(css("html, header, .dock, .slate"))) == (width, false)
  }
}

fn expect_in_view(tab: BrowserTab, target: Str) {
  box = tab.bounding_box(target)
  is_in_view =
    box.x >= 0.0 and box.x + box.width <= 390.5 and box.y >= 0.0 and box.y + box.height <= 800.0
  expect (target, is_in_view) == (target, true)
}

fn expect_frame_and_edits_in_view(tab: BrowserTab, last: Str = "Hint") {
  // The heading is at the top of the page, so nothing has been scrolled.
  for target in [css("h1"), canvas, "Undo", "Redo", "Clear", last] { expect_in_view(tab, target) }
}

test "on a phone, every frame is in view with Undo, Redo, Clear and Hint" {
  set_time_limit(120s)
  tab = open_blank_tab()
  tab.add_touch_screen()
  tab.visit("/")
  tab.resize(390, 800)
  tab.set_frame_rate(2)
  for i, level in levels {
    choose_frame(tab, i + 1)
    expect_frame_and_edits_in_view(tab)
    for _ in level.tested.basket { tab.click("Hint") }
    expect_frame_and_edits_in_view(tab)
    skip_five_years(tab)
    expect_frame_and_edits_in_view(tab)
    words = tab.bounding_box(css(".verdict p"))
    expect words.y + words.height <= 800.0
  }
}

fn swipe(tab: BrowserTab, path: [(Int, Int)]) {
  for i, square in path {
    (x, y) = middle_of_square(tab, square)
    if i == 0 { tab.finger_down(canvas, x, y) } else { tab.finger_move(canvas, x, y) }
  }

  tab.finger_up()
}

test "on a phone, a frame is made, kept, sent and deleted by touch" {
  set_time_limit(120s)
  tab = open_blank_tab()
  tab.add_touch_screen()
  tab.visit("/")
  tab.resize(390, 800)
  tab.set_frame_rate(2)
  tab.tap("Start from this frame")
  expect_frame_and_edits_in_view(tab, last: "Erase all")
  tab.tap("Erase all")
  swipe(tab, [(0, 9), (5, 9), (5, 10), (0, 10), (0, 11), (5, 11), (5, 12), (0, 12)])

  // A touch that's canceled draws nothing.
  (x, y) = middle_of_square(tab, (9, 9))
  tab.finger_down(canvas, x, y)
  expect mesh(tab) == "A frame of 25 squares"
  tab.cancel_touch()
  expect mesh(tab) == "A frame of 24 squares"

  tab.tap("Tie points")
  for column in [1, 4] { swipe(tab, [(column, 12)]) }
  tab.tap("Cuttings")
  swipe(tab, [(1, 12), (5, 5)])
  swipe(tab, [(4, 12), (0, 5)])
  expect ties(tab) == ["Rose at 30°", "Rose at 330°"]
  expect_frame_and_edits_in_view(tab, last: "Erase all")
  skip_five_years(tab)
  tab.type("Name", "Ledge")
  tab.tap(keep)
  expect title(tab) == "Ledge" and goals(tab) == [12, 14]
  expect_frame_and_edits_in_view(tab)
  tab.tap("Copy link")
  expect tab.copied() == tab.value("Link to this frame")
  tab.tap("Delete")
  tab.tap("Delete it")
  expect my_frames(tab).is_empty()
}

test "on a phone, the oldest of 50 frames is renamed by touch, and stays last" {
  set_time_limit(120s)
  tab = open_blank_tab()
  tab.add_touch_screen()
  frames = ledges(50)
  tab.store(:local, "coral-frame-made", json.fill(`{"frames":?}`, frames))
  tab.visit("/")
  tab.resize(390, 800)
  tab.set_frame_rate(2)
  tab.tap("My frames")

  // The second time, the dialog's title has the widest name.
  wide = "W".repeat(30)
  for present in ["Ledge 49", wide] {
    tab.tap(in_row(present, "Rename"))
    for name in [wide + "W", wide] {
      tab.type("New name", name)
      for target in [css(".rename"), "New name", "Cancel", "Rename it"] {
        expect_in_view(tab, target)
      }

      expect not tab.overflows_horizontally(css("html, dialog"))
      tab.tap("Rename it")
    }
  }

  expect tab.texts(css(".mine .name")) == frames[..49].map(it => it.name) + [wide]
  expect tab.is_visible("50 of 50") and not tab.overflows_horizontally(css("html, dialog"))
  expect_in_view(tab, in_row(wide, "Delete"))
}

test "the workshop, and frames of any shape or name, fit a phone" {
  set_time_limit(120s)
  tower = Blueprint {
    name: "W".repeat(30),
    drawing: List.filled(13, Text("o")),
    planting: List.filled(13, some(Tied { parent: :violet, heading: 0 })),
  }

  crowd = Blueprint {
    ..full_grid,
    planting: List.filled(16, some(Tied { parent: :rose, heading: 3 })),
  }

  tab = open_with([tower, crowd, Blueprint { ..ledge(90, 270), drawing: ["oo"] }])
  tab.resize(each(340, 390), 800)
  for number in 1..=3 {
    tab.click("My frames")
    tab.click(css(".mine li:nth-child({number}) button", text: "Copy link"))
    expect not tab.overflows_horizontally(css("dialog"))
    tab.click(css(".mine li:nth-child({number}) > button"))
    expect_frame_and_edits_in_view(tab)
    maker.win_by_hints(tab)
    expect not tab.overflows_horizontally(css("html, header, .dock, .slate"))
  }

  tab.click("Make a frame")
  expect not tab.overflows_horizontally(css("html, header, .tools, .dock, .slate"))
}

test "pressing things at random in the workshop and My frames breaks nothing" {
  set_time_limit(120s)
  tab = open_with([ledge(30, 330), ledge(90, 270)])
  tab.click("Start from this frame")
  tab.run_random_steps(60)
}
