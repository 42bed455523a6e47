import test_tabs { css, open_tab }
import ./player { choose_frame, skip_five_years }

with test_tabs

test "the largest frame fits a phone, before and after it grows" {
  tab = open_tab("/")
  tab.resize(340, 700)
  choose_frame(tab, 8)
  tab.click("Hint")
  expect not tab.overflows_horizontally(css("html"))
  skip_five_years(tab)
  expect not tab.overflows_horizontally(css("html"))
}

test "pressing things at random breaks nothing" {
  set_time_limit(120s)
  tab = open_tab("/")
  tab.set_frame_rate(2)
  tab.run_random_steps(60)
}

test "the buttons under the frame stay in their box in a window that's 900 pixels wide" {
  tab = open_tab("/")
  tab.resize(900, 700)
  tab.click("Hint")
  expect not tab.overflows_horizontally(css(".dock"))
}

test "nothing spills out of its box at any width, while planting or after the verdict" {
  set_time_limit(120s)
  tab = open_tab("/")
  tab.set_frame_rate(2)
  choose_frame(tab, 8)
  tab.click("Hint")
  if each(false, true) { skip_five_years(tab) }
  for width in 320..1300 by 20 {
    tab.resize(width, 700)
    expect (width, tab.overflows_horizontally(css("html, header, .dock, .slate"))) == (width, false)
  }
}
