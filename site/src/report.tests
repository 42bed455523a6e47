import test_tabs { BrowserTab, css, open_tab, wait }
import ./player { best, choose_frame, drag, findings, plant_roses, skip_five_years, ties }

test in_words {
  :joined(1)                 => "Joined! Cover 1 more square for a second star."
  :thriving(6)               => "A thriving frame! Cover 6 more squares to match the diver."
  :matched_the_diver         => "That's as fine a reef as the diver's own!"
  :beat_the_diver(2)         => "You covered 2 more squares than the diver ever has!"
  :in_pieces([:rose, :mint]) => "Still in pieces: Rose, Mint. Replant, and turn relatives toward each other."
}

const bring_back = "Bring back my best"

fn grow_roses(tab: BrowserTab, a: Int, b: Int) {
  plant_roses(tab, a, b)
  skip_five_years(tab)
}

test "the best outlasts Clear, a change of frame and a reload, and comes back as one step"
    with test_tabs {
  set_time_limit(120s)
  tab = open_tab("/")
  if each(false, true) {
    tab.store(:local, "coral-frame", "not a save")
    tab.reload()
  }

  expect not tab.has_text(css(".slate"), "best")
  grow_roses(tab, 30, 60)
  expect tab.count(css(".verdict .earned")) == 3
  expect best(tab) == ["Your best: 43 squares"] and tab.is_disabled(bring_back)
  tab.click("Clear")
  choose_frame(tab, 2)
  expect not tab.has_text(css(".slate"), "best")
  tab.reload()
  choose_frame(tab, 1)
  expect tab.has_text(css(".slate"), "best") and best(tab) == ["Your best: 43 squares"]
  tab.click(bring_back)
  expect ties(tab) == ["Rose at 30°", "Rose at 60°", "free"] and tab.is_disabled(bring_back)
  tab.press("ctrl+z")
  expect ties(tab) == ["free", "free", "free"] and tab.is_disabled("Undo")
}

test "the slate's best only rises, and needs a star" with test_tabs {
  set_time_limit(120s)
  tab = open_tab("/")
  grow_roses(tab, 15, 75)
  expect findings(tab) == ["Rose: 2 colonies", "41 of 52 squares covered"] and best(tab).is_empty()
  grow_roses(tab, 90, 270)
  expect best(tab) == ["Your best: 4 squares"]
  grow_roses(tab, 30, 75)
  expect best(tab) == ["Your best: 41 squares"]
  grow_roses(tab, 60, 90)
  expect findings(tab) == ["Rose: 1 colony", "36 of 52 squares covered"]
  for button in ["Hint", "Undo", "Undo"] {
    expect best(tab) == ["Your best: 41 squares"]
    tab.click(button)
  }

  tab.click(bring_back)
  skip_five_years(tab)
  expect findings(tab) == ["Rose: 1 colony", "41 of 52 squares covered"]
}

test "the earlier of two equal plantings is brought back, in place of a grown reef" with test_tabs {
  set_time_limit(120s)
  tab = open_tab("/")
  grow_roses(tab, 15, 60)
  grow_roses(tab, 30, 60)
  expect findings(tab).last() == "43 of 52 squares covered"
  tab.click(bring_back)
  expect ties(tab) == ["Rose at 15°", "Rose at 60°", "free"]
  expect tab.is_enabled("Let five years pass") and findings(tab).is_empty()
}

test "a planting counts only once the years have played to their end" with test_tabs {
  tab = open_tab("/")
  tab.set_frame_rate(5)
  plant_roses(tab, 30, 60)
  tab.click("Let five years pass")
  wait(4s)
  tab.click("Replant")
  wait(2s)
  expect best(tab).is_empty()
  tab.click("Let five years pass")
  wait(6s)
  expect best(tab) == ["Your best: 43 squares"]
}

test "a window that missed a best's save doesn't replace it with a worse or an equal one"
    with test_tabs {
  set_time_limit(120s)
  (tab, elsewhere) = (open_tab("/"), open_tab("/", browser: "elsewhere"))
  grow_roses(elsewhere, 30, 60)
  elsewhere.click("Clear")
  (a, b) = each((30, 75), (15, 60))
  plant_roses(tab, a, b)
  tab.store(:local, "coral-frame", elsewhere.stored(:local, "coral-frame"), is_heard: false)
  skip_five_years(tab)
  tab.reload()
  expect best(tab) == ["Your best: 43 squares"] and tab.count(css("header .earned")) == 3
  tab.click(bring_back)
  expect ties(tab) == ["Rose at 30°", "Rose at 60°", "free"]
}

test "a save from before bests were kept opens, and has none until a planting counts"
    with test_tabs {
  tab = open_tab("/")
  slots = `[{"parent":"rose","heading":4},{"parent":"rose","heading":6},null]`
  attempt = `{"slots":` + slots + `,"most_stars":3}`
  tab.store(:local, "coral-frame", `{"last_level":"","attempts":{"First Tie":` + attempt + "\}\}")
  tab.reload()
  expect ties(tab) == ["Rose at 60°", "Rose at 90°", "free"] and not tab.is_visible("Dismiss")
  expect best(tab).is_empty() and tab.count(css("header .earned")) == 3
  skip_five_years(tab)
  expect best(tab) == ["Your best: 36 squares"] and tab.count(css("header .earned")) == 3
}
