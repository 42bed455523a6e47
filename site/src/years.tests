import test_tabs { css, open_tab, wait }
import ./player {
  drag, findings, is_rose_at, plant_face_to_face, plant_like_the_diver, press_tie, skip_five_years,
  ties,
}

with test_tabs

test "five years pass in five seconds, and only then is there a verdict" {
  tab = open_tab("/")
  tab.set_frame_rate(5)
  expect tab.is_disabled("Let five years pass")
  plant_face_to_face(tab)
  tab.click("Let five years pass")
  wait(2s)
  tab.click("Pause")
  wait(5s)
  expect tab.count(css(".verdict")) == 0
  tab.click("Play")
  wait(4s)
  expect tab.is_visible("5 yr 0 mo")
  expect findings(tab) == ["Rose: 1 colony", "4 of 52 squares covered"]
  expect tab.is_visible("Joined! Cover 33 more squares for a second star.")
  expect tab.count(css(".goals .earned")) == 1
  expect tab.texts(css(".verdict button")) == ["Next frame"]
}

test "Play carries on from the month on show, but starts again once the years are over" {
  tab = open_tab("/")
  tab.set_frame_rate(10)
  plant_face_to_face(tab)
  skip_five_years(tab)
  tab.click("Play")
  expect tab.is_visible("0 yr 0 mo") and tab.count(css(".verdict")) == 0
  tab.type("Month", "30")
  wait(1s)
  expect tab.value("Month") == "30"

  // At twelve months a second, this adds 10.8.
  tab.click("Play")
  wait(900ms)
  expect tab.value("Month") == "40"
  wait(2s)
  expect tab.is_visible("Play") and tab.count(css(".verdict")) == 1
}

test "the survey and the picture follow the month" {
  tab = open_tab("/")
  plant_face_to_face(tab)
  tab.click("Let five years pass")
  tab.type("Month", "4")
  expect findings(tab) == ["Rose: 2 colonies", "2 of 52 squares covered"]
  expect is_rose_at(tab, 73, 220) and not is_rose_at(tab, 90, 220)
  tab.type("Month", "14")
  expect tab.is_visible("A, B") and tab.is_visible("1 yr 2 mo") and is_rose_at(tab, 90, 220)
  tab.type("Month", "15")
  expect tab.is_visible("A+B")
}

test "the diver's placement earns three stars" {
  tab = open_tab("/")
  expect tab.is_visible("Also cover 37 squares") and tab.is_visible("Match the diver's 43 squares")
  plant_like_the_diver(tab)
  skip_five_years(tab)
  expect findings(tab) == ["Rose: 1 colony", "43 of 52 squares covered"]
  expect tab.count(css(".verdict .earned")) == 3
  expect tab.is_visible("That's as fine a reef as the diver's own!")
}

test "two stars come with how far the player's own cover is from the diver's" {
  tab = open_tab("/")
  plant_like_the_diver(tab)
  tab.click("Turn left")
  skip_five_years(tab)
  expect findings(tab) == ["Rose: 1 colony", "41 of 52 squares covered"]
  expect tab.is_visible("A thriving frame! Cover 2 more squares to match the diver.")
  expect [".verdict", ".goals", "header"].map(it => tab.count(css("{it} .earned"))) == [2, 2, 2]
}

test "no star is shown or saved before the last month" {
  tab = open_tab("/")
  plant_face_to_face(tab)
  tab.click("Let five years pass")
  for month in [15, 30, 59] {
    tab.type("Month", "{month}")
    expect findings(tab)[0] == "Rose: 1 colony"
    expect tab.count(css(".verdict, .earned")) == 0
  }

  tab.type("Month", "60")
  expect [".verdict", ".goals", "header"].map(it => tab.count(css("{it} .earned"))) == [1, 1, 1]
  tab.type("Month", "59")
  expect tab.count(css(".verdict, .goals .earned")) == 0
}

test "a planting that earns nothing is told why" {
  tab = open_tab("/")
  drag(tab, (60, 220), (60, 280))
  skip_five_years(tab)
  expect tab.is_visible("The basket isn't empty yet. Replant, and tie the rest.")
  tab.click("Replant")
  drag(tab, (300, 220), (300, 280))
  skip_five_years(tab)
  expect tab.is_visible("Still in pieces: Rose. Replant, and turn relatives toward each other.")
  expect tab.is_visible("A, C") and tab.count(css(".earned")) == 0
  expect tab.count(css(".verdict button")) == 0
}

test "a change while the reef is growing goes back to planting" {
  tab = open_tab("/")
  plant_face_to_face(tab)
  tab.click("Let five years pass")
  if each(true, false) { tab.click("Undo") } else { press_tie(tab, "A") }
  expect tab.is_visible("Let five years pass") and findings(tab).is_empty()
}

test "whichever button changes the planting, the old reef and its stars go" {
  tab = open_tab("/")
  plant_face_to_face(tab)
  tab.click("Turn left")
  tab.click("Undo")
  for button in ["Redo", "Hint", "Clear"] {
    skip_five_years(tab)
    expect tab.count(css(".verdict")) == 1
    tab.click(button)
    expect tab.is_visible("Let five years pass") and tab.count(css(".verdict, .findings")) == 0
  }
}

test "Replant takes the coral off the picture, even before any time has passed" {
  tab = open_tab("/")
  plant_face_to_face(tab)
  tab.click("Let five years pass")
  tab.click("Pause")
  expect tab.is_visible("0 yr 0 mo") and not is_rose_at(tab, 76, 220)
  tab.click("Replant")
  expect is_rose_at(tab, 76, 220)
}

test "the years don't pass while the tab is hidden" {
  tab = open_tab("/")
  tab.set_frame_rate(10)
  plant_face_to_face(tab)
  tab.click("Let five years pass")
  wait(500ms)
  tab.hide()
  wait(1m)
  tab.show()
  wait(200ms)

  // That's 6 months before the gap and 2.4 after it, and the gap itself is cut down to 3.
  expect tab.value("Month") == "11"
}

test "someone who prefers less motion gets the result at once" {
  tab = open_tab("/")
  tab.set_reduced_motion(true)
  press_tie(tab, "A")
  tab.click("Let five years pass")
  expect tab.is_visible("5 yr 0 mo")
}

test "a swipe across the grown reef doesn't turn a cutting by a handle that isn't shown" {
  tab = open_tab("/")
  plant_like_the_diver(tab)
  skip_five_years(tab)

  // While planting, A's handle is at (89, 170).
  drag(tab, (89, 170), (89, 60))
  expect ties(tab) == ["Rose at 30°", "Rose at 60°", "free"] and tab.is_visible("Replant")
}

test "the key for Redo leaves the reef alone when there's nothing to redo" {
  tab = open_tab("/")
  plant_like_the_diver(tab)
  skip_five_years(tab)
  tab.press("ctrl+shift+z")
  expect tab.is_disabled("Redo") and tab.is_visible("Replant")
}

test "with nothing to undo, a reef is only ended by G or a press on a tie point" {
  set_time_limit(120s)
  tab = open_tab("/")
  tab.set_frame_rate(2)
  plant_like_the_diver(tab)
  tab.reload()
  skip_five_years(tab)
  if each(true, false) {
    for key in ["ctrl+z", "ctrl+shift+z", "left", "right", "backspace", "escape"] {
      tab.press_in("Replant", key)
      expect (key, tab.count(css(".verdict"))) == (key, 1)
    }
  } else {
    // These are all the squares that are over 32 millimeters from a tie point.
    for y in 20..240 by 40 {
      for x in 20..360 by 40 {
        if y == 220 and x is 60 | 180 | 300 { continue }
        drag(tab, (x, y), (x, y + 50))
        expect (x, y, tab.count(css(".verdict"))) == (x, y, 1)
      }
    }
  }

  drag(tab, (60, 220), (300, 220))
  expect ties(tab) == ["free", "Rose at 60°", "Rose at 30°"] and tab.count(css(".verdict")) == 0
}

test "a reef that's larger than the diver's earns three stars, and is told by how much" {
  set_time_limit(120s)
  tab = open_tab("/")
  tab.set_frame_rate(2)
  player.choose_frame(tab, 8)
  for _ in 0..9 { tab.click("Hint") }
  skip_five_years(tab)
  expect player.best(tab) == ["Your best: 160 squares"]
  press_tie(tab, "A")
  tab.click("Untie")
  press_tie(tab, "J")
  expect tab.is_visible("Violet at J, 315°")
  skip_five_years(tab)
  expect findings(tab).last() == "163 of 189 squares covered"
  expect tab.is_visible("You covered 3 more squares than the diver ever has!")
  expect player.best(tab) == ["Your best: 163 squares"]
  expect tab.is_visible("Also cover 136 squares")
    and tab.is_visible("Match the diver's 160 squares")
  expect [".verdict", ".goals", "header"].map(it => tab.count(css("{it} .earned"))) == [3, 3, 3]
}
