import json
import test_tabs { BrowserTab, css, in_row, open_tab }
import ./blueprint { Blueprint }
import ./maker {
  choose_mine, goals, keep, keep_ledge, mesh, my_frames, open_ledge, open_with, open_workshop,
  rename_to, saves, title, win_by_hints,
}
import ./player { best, choose_frame, findings, plant_roses, press_tie, skip_five_years, ties }
import ./samples { ledge }

with test_tabs

test "a renamed frame keeps its planting, goals, stars, best and hints" {
  set_time_limit(120s)
  tab = open_ledge()
  plant_roses(tab, 30, 285)
  skip_five_years(tab)
  tab.click("Replant")
  plant_roses(tab, 15, 345)
  rename_to(tab, "  Shelf  ")
  for _ in 0..2 {
    expect title(tab) == "Shelf" and ties(tab) == ["Rose at 15°", "Rose at 345°"]
    expect goals(tab) == [12, 14] and best(tab) == ["Your best: 20 squares"]
    expect my_frames(tab) == ["Shelf 3"]
    tab.reload()
  }

  tab.click("Bring back my best")
  expect ties(tab) == ["Rose at 30°", "Rose at 285°"]
  for button in ["Clear", "Hint", "Hint"] { tab.click(button) }
  skip_five_years(tab)
  expect findings(tab).last() == "14 of 24 squares covered"
}

test "renaming from the list opens nothing, and leaves a namesake and the draft alone" {
  set_time_limit(120s)
  tab = open_workshop()
  keep_ledge(tab)
  plant_roses(tab, 90, 270)
  skip_five_years(tab)
  tab.click("Make a frame")
  plant_roses(tab, 30, 285)
  skip_five_years(tab)
  tab.click(keep)
  win_by_hints(tab)
  choose_frame(tab, 1)
  draft = tab.stored(:local, "coral-frame-draft")
  tab.click("My frames")
  button = css(".mine li:nth-child(2) button", text: "Rename")
  rename_to(tab, "Easy", button: button)
  expect tab.texts(css(".mine .name")) == ["Ledge", "Easy"] and tab.is_focused(button)
  tab.click("Close")
  expect title(tab) == "First Tie" and not tab.is_visible("Rename")
  expect my_frames(tab) == ["Ledge 3", "Easy 1"]
  for (number, squares) in [(1, 20), (2, 4)] {
    choose_mine(tab, number)
    expect best(tab) == ["Your best: {squares} squares"] and tab.is_visible("Rename")
  }

  tab.click("Make a frame")
  expect tab.value("Name") == "Ledge" and tab.stored(:local, "coral-frame-draft") == draft
}

test "a bad name is refused with the reason, and backing out or keeping the name changes nothing" {
  set_time_limit(120s)
  tab = open_ledge()
  before = saves(tab)
  tab.click("Rename")
  for (name, remedy) in [
    (Text("   "), "Give it a name."),
    ("x".repeat(31), "Shorten its name to 30 characters."),
  ] {
    tab.type("New name", name)
    expect tab.count(css(".rename [role=alert]")) == 0
    tab.click("Rename it")
    expect tab.texts(css(".rename [role=alert]")) == ["A name has 1 to 30 characters. {remedy}"]
    expect tab.is_focused("New name") and tab.value("New name") == name
  }

  tab.type("New name", "Shelf")
  if each(true, false) { tab.press("escape") } else { tab.click("Cancel") }
  expect title(tab) == "Ledge" and tab.count(css("dialog")) == 0
  tab.click("Rename")
  expect tab.value("New name") == "Ledge"
  tab.press("enter")
  expect tab.count(css("dialog")) == 0 and not tab.is_visible("Dismiss") and saves(tab) == before
  rename_to(tab, "x".repeat(30))
  expect title(tab) == "x".repeat(30)
}

test "keys that are typed in a name don't turn, untie or grow the cuttings" {
  set_time_limit(120s)
  tab = open_ledge()
  plant_roses(tab, 30, 330)
  tab.press_in("Rename", "enter")
  for key in "B i g g backspace space a p left left g right right enter".words() { tab.press(key) }
  expect title(tab) == "Big gap" and ties(tab) == ["Rose at 30°", "Rose at 330°"]
  expect tab.is_visible("Let five years pass") and tab.is_focused("Rename")

  // B is still chosen, and the steps to undo are still there.
  tab.press("left")
  expect ties(tab)[1] == "Rose at 315°"
  while tab.is_enabled("Undo") { tab.click("Undo") }
  expect ties(tab) == ["free", "free"] and title(tab) == "Big gap"
}

test "a frame that's renamed like one of the eight takes only its own progress when it goes" {
  set_time_limit(120s)
  tab = open_with([ledge(30, 330)])
  win_by_hints(tab)
  choose_mine(tab, 1)
  plant_roses(tab, 90, 270)
  skip_five_years(tab)
  rename_to(tab, "First Tie")
  expect my_frames(tab) == ["First Tie 1"] and best(tab) == ["Your best: 4 squares"]
  expect tab.count(css(".verdict .earned")) == 1
  tab.click("Delete")
  expect tab.is_visible("Delete “First Tie”?")
  tab.click("Delete it")
  tab.reload()
  expect my_frames(tab).is_empty() and tab.count(css("header .earned")) == 3
  expect best(tab) == ["Your best: 43 squares"]
  expect tab.stored(:local, "coral-frame")?.contains("made:") == false
}

test "another window stays on the frame, with its planting, under the new name" {
  set_time_limit(120s)
  (one, other) = (open_ledge(), open_tab("/"))
  plant_roses(one, 90, 270)
  rename_to(one, "Shelf")
  expect title(other) == "Shelf" and ties(other) == ["Rose at 90°", "Rose at 270°"]
  skip_five_years(other)
  for tab in [one, other] {
    expect best(tab) == ["Your best: 4 squares"] and my_frames(tab) == ["Shelf 1"]
  }
}

test "a window that slept through a rename stays on the frame, and doesn't bring the old name back" {
  set_time_limit(120s)
  tab = open_ledge()
  renamed = Kept(ledge(30, 330)).named("Shelf")
  tab.store(:local, "coral-frame-made", json.fill(`{"frames":[?]}`, renamed), is_heard: false)
  win_by_hints(tab)
  for _ in 0..2 {
    expect title(tab) == "Shelf" and my_frames(tab) == ["Shelf 3"]
    tab.reload()
  }
}

test "a question that's open while another window renames the frame is still about that frame" {
  set_time_limit(120s)
  (one, other) = (open_ledge(), open_tab("/"))
  one.click("Rename")
  one.type("New name", "Sill")
  rename_to(other, "Shelf")
  one.click("Rename it")
  expect my_frames(other) == ["Sill 0"]
  one.click("Delete")
  rename_to(other, "Step")
  one.click("Delete it")
  expect my_frames(other).is_empty()
}

test "a frame that's deleted while its name is typed isn't brought back, and the dialog says why" {
  tab = open_ledge()
  tab.click("Rename")
  tab.type("New name", "Shelf")
  tab.store(:local, "coral-frame-made", `{"frames":[]}`, is_heard: each(true, false))
  tab.click("Rename it")
  expect tab.is_visible("This frame is no longer in My frames, so it can't be renamed.")
  tab.click("Cancel")
  expect title(tab) == "First Tie" and my_frames(tab).is_empty()
}

test "a save from before renaming opens with its progress, which a rename leaves as it is" {
  set_time_limit(120s)
  tab = open_tab("/")
  key = "made:g98wfVecokVMZWRnZWKCMBZdiMBECAKCMBZdiMBECBZkRiMjIyMjI0YjIyMjIyNGIyMjIyMjRiNvIyNvIw"
  old_progress = `{"last_level":"KEY","attempts":{"KEY":{"slots":[{"parent":"rose","heading":1},null],"most_stars":3,"best":[{"parent":"rose","heading":2},{"parent":"rose","heading":19}]}}}`.replace(
    "KEY",
    key,
  )
  old_frames = `{"frames":[{"name":"Ledge","drawing":["######","######","######","#o##o#"],"planting":[{"parent":"rose","heading":2},{"parent":"rose","heading":22}]}]}`
  tab.store(:local, "coral-frame", old_progress, is_heard: false)
  tab.store(:local, "coral-frame-made", old_frames, is_heard: false)
  tab.reload()
  for name in ["Ledge", "Shelf"] {
    rename_to(tab, name)
    expect my_frames(tab) == ["{name} 3"] and best(tab) == ["Your best: 20 squares"]
    expect ties(tab) == ["Rose at 15°", "free"]
      and tab.stored(:local, "coral-frame") == old_progress
  }
}

test "a notice of damage to a renamed frame's progress has its new name" {
  tab = open_ledge()
  rename_to(tab, "Shelf")
  text = `{"attempts":{"KEY":5}}`.replace("KEY", ledge(30, 330).key())
  tab.store(:local, "coral-frame", text, is_heard: false)
  tab.reload()
  expect tab.is_visible("Your saved progress on Shelf couldn't be read, so it starts afresh.")
}

test "a name from a link, that a field can't hold, is unchanged if it's accepted as it stands" {
  tab = open_with([Blueprint { ..ledge(30, 330), name: "Two\nlines" }])
  tab.click("My frames")
  before = saves(tab)
  tab.click("Rename")
  tab.press("enter")
  expect tab.count(css(".rename")) == 0 and saves(tab) == before
}

test "a frame that's renamed \"workshop\" isn't taken for the workshop, nor the workshop for it" {
  set_time_limit(120s)
  tab = open_ledge()
  win_by_hints(tab)
  rename_to(tab, "workshop")
  tab.reload()
  expect title(tab) == "workshop" and ties(tab) == ["Rose at 30°", "Rose at 330°"]
  expect best(tab) == ["Your best: 14 squares"]
  tab.click("Make a frame")
  tab.reload()
  expect title(tab) == "Workshop" and mesh(tab) == "A frame of 0 squares"
  expect my_frames(tab) == ["workshop 3"]
}

test "a rename in another window leaves this one's reef, its stars and its steps to undo" {
  set_time_limit(120s)
  (one, other) = (open_ledge(), open_tab("/"))
  win_by_hints(one)
  rename_to(other, "Shelf")
  expect title(one) == "Shelf" and one.count(css(".verdict .earned")) == 3
  expect findings(one) == ["Rose: 1 colony", "14 of 24 squares covered"]
  one.click("Undo")
  for tab in [one, other] {
    expect ties(tab) == ["Rose at 30°", "free"] and best(tab) == ["Your best: 14 squares"]
  }
}

test "a link that's opened while a name is typed closes the dialog, and renames nothing" {
  set_time_limit(120s)
  tab = open_ledge()
  tab.click("Rename")
  tab.type("New name", "Shelf")
  tab.visit("/#{ledge(30, 285).code()}")
  expect tab.count(css("dialog")) == 0 and goals(tab) == [17, 20]
  expect my_frames(tab) == ["Ledge 0", "Ledge 0"]
}
