import test_tabs { BrowserTab, css, open_blank_tab, open_tab }
import ./player { canvas, choose_frame, skip_five_years }

with test_tabs

test "the largest frame fits a phone, before and after it grows" {
  tab = open_tab("/")
  tab.resize(340, 700)
  choose_frame(tab, 8)
  tab.click("Hint")
  expect not tab.overflows_horizontally(css("html"))
  skip_five_years(tab)
  expect not tab.overflows_horizontally(css("html"))
}

test "pressing things at random breaks nothing" {
  set_time_limit(120s)
  tab = open_tab("/")
  tab.set_frame_rate(2)
  tab.run_random_steps(60)
}

test "the buttons under the frame stay in their box in a window that's 900 pixels wide" {
  tab = open_tab("/")
  tab.resize(900, 700)
  tab.click("Hint")
  expect not tab.overflows_horizontally(css(".dock"))
}

test "nothing spills out of its box at any width, while planting or after the verdict" {
  set_time_limit(120s)
  tab = open_tab("/")
  tab.set_frame_rate(2)
  choose_frame(tab, 8)
  tab.click("Hint")
  if each(false, true) { skip_five_years(tab) }
  for width in 320..1300 by 20 {
    tab.resize(width, 700)
    expect (width, tab.overflows_horizontally(css("html, header, .dock, .slate"))) == (width, false)
  }
}

fn expect_frame_and_edits_in_view(tab: BrowserTab) {
  // The heading is at the top of the page, so nothing has been scrolled.
  for target in [css("h1"), canvas, "Undo", "Redo", "Clear", "Hint"] {
    box = tab.bounding_box(target)
    is_in_view =
      box.x >= 0.0 and box.x + box.width <= 390.5 and box.y >= 0.0 and box.y + box.height <= 800.0
    expect (target, is_in_view) == (target, true)
  }
}

test "on a phone, every frame is in view with Undo, Redo, Clear and Hint" {
  set_time_limit(120s)
  tab = open_blank_tab()
  tab.add_touch_screen()
  tab.visit("/")
  tab.resize(390, 800)
  tab.set_frame_rate(2)
  for i, level in levels {
    choose_frame(tab, i + 1)
    expect_frame_and_edits_in_view(tab)
    for _ in level.tested.basket { tab.click("Hint") }
    expect_frame_and_edits_in_view(tab)
    skip_five_years(tab)
    expect_frame_and_edits_in_view(tab)
    words = tab.bounding_box(css(".verdict p"))
    expect words.y + words.height <= 800.0
  }
}
