import json
import test_tabs { BrowserTab, css, in_row, open_tab }
import ./maker {
  beat_ledge, choose_mine, goals, keep, keep_ledge, my_frames, open_ledge, open_with, open_workshop,
  title, win_by_hints,
}
import ./player {
  best, choose_frame, plant_like_the_diver, plant_roses, press_tie, skip_five_years, spoil, tie_at,
  ties,
}
import ./samples { full_grid, ledge, ledges }

with test_tabs

test "a frame named like one of the eight has its own progress, and takes only that when it goes" {
  set_time_limit(120s)
  tab = open_tab("/")
  tab.set_frame_rate(2)
  plant_like_the_diver(tab)
  skip_five_years(tab)
  tab.click("Start from this frame")
  tab.type("Name", "First Tie")
  tab.click("Cuttings")
  tie_at(tab, "A", 60)
  tie_at(tab, "B", 90)
  skip_five_years(tab)
  tab.click(keep)
  expect goals(tab) == [31, 36] and best(tab).is_empty() and my_frames(tab) == ["First Tie 0"]
  win_by_hints(tab)
  tab.click("Delete")
  expect tab.is_visible("Delete “First Tie”?")
  tab.click("Cancel")
  expect my_frames(tab) == ["First Tie 3"]
  tab.click("Delete")
  tab.click("Delete it")
  for _ in 0..2 {
    expect my_frames(tab).is_empty() and ties(tab) == ["Rose at 30°", "Rose at 60°", "free"]
    expect tab.count(css("header .earned")) == 3 and best(tab) == ["Your best: 43 squares"]
    expect goals(tab) == [37, 43] and not tab.is_visible("Delete")
    tab.reload()
  }

  expect tab.stored(:local, "coral-frame")?.contains("made:") == false
}

test "the same frame drawn elsewhere only opens, and another planting makes another frame" {
  set_time_limit(120s)
  tab = open_workshop()
  keep_ledge(tab)
  win_by_hints(tab)
  beat_ledge(tab)
  tab.click("Make a frame")
  tab.click("Erase all")
  keep_ledge(tab, corner: (11, 8))
  expect my_frames(tab) == ["Ledge 3"] and best(tab) == ["Your best: 20 squares"]
  tab.click("Make a frame")
  plant_roses(tab, 30, 285)
  skip_five_years(tab)
  tab.click(keep)
  expect my_frames(tab) == ["Ledge 0", "Ledge 3"]
    and goals(tab) == [17, 20]
    and best(tab).is_empty()
  choose_mine(tab, 2)
  expect goals(tab) == [12, 14] and ties(tab) == ["Rose at 30°", "Rose at 285°"]
}

test "the list has a picture of each frame, or else says how to get one" {
  tab = open_with([ledge(30, 330)])
  tab.click("My frames")
  expect tab.attribute(css(".thumbnail path"), "d")?.split('M').list().size == 1 + 24
  expect tab.count(css(".thumbnail circle")) == 2 and tab.is_visible("1 of 50")
  tab.press_in(in_row("Ledge", "Delete"), "enter")
  tab.press_in("Delete it", "enter")
  expect tab.is_visible("There are none yet. Make a frame and keep it, or open a friend's link.")
  tab.press("escape")
  expect tab.is_focused("My frames")
}

test "two windows share a made frame's planting, and both leave it when it's deleted" {
  set_time_limit(120s)
  (one, other) = (open_with([ledge(30, 330), ledge(90, 270)]), open_tab("/"))
  for tab in [one, other] { choose_mine(tab, 1) }
  win_by_hints(one)
  expect ties(other) == ["Rose at 30°", "Rose at 330°"] and best(other) == ["Your best: 14 squares"]

  // Deleting some other frame disturbs neither.
  other.click("My frames")
  other.click(css(".mine li:nth-child(2) button", text: "Delete"))
  other.click("Delete it")
  other.click("Close")
  expect one.is_visible("Replant") and my_frames(one) == ["Ledge 3"]
  other.click("Delete")
  other.click("Delete it")
  for tab in [one, other] {
    expect title(tab) == "First Tie" and my_frames(tab).is_empty()
  }
}

test "a window that slept through a deletion leaves the frame, and doesn't bring it back" {
  set_time_limit(120s)
  tab = open_ledge()
  tab.store(:local, "coral-frame-made", `{"frames":[]}`, is_heard: false)
  press_tie(tab, "A")
  expect title(tab) == "First Tie" and my_frames(tab).is_empty()
  expect ties(tab) == ["free", "free", "free"]
  tab.click("Make a frame")
  keep_ledge(tab)
  expect ties(tab) == ["free", "free"]
}

test "a fifty-first frame is refused with a notice, and the draft stays" {
  set_time_limit(120s)
  tab = open_with(ledges(50))
  before = tab.stored(:local, "coral-frame-made")
  tab.click("Make a frame")
  keep_ledge(tab)
  expect tab.is_visible("My frames already holds 50. Delete one to make room for another.")
  expect title(tab) == "Workshop" and tab.stored(:local, "coral-frame-made") == before
  tab.click("Dismiss")
  tab.click("My frames")
  tab.click(in_row("Ledge 49", "Delete"))
  tab.click("Delete it")
  tab.click("Close")
  tab.click(keep)
  expect title(tab) == "Ledge"
}

test "a browser that can save nothing still keeps a made frame for the visit" {
  set_time_limit(120s)
  tab = open_workshop()
  tab.set_storage_full(true)
  keep_ledge(tab)
  win_by_hints(tab)
  choose_frame(tab, 1)
  expect my_frames(tab) == ["Ledge 3"]
}

test "a saved frame that can't be read or won is left out with a notice, and costs no other" {
  set_time_limit(120s)
  tab = open_with([full_grid, ledge(30, 330)])
  win_by_hints(tab)
  for number in [1, 2] {
    choose_mine(tab, number)
    win_by_hints(tab)
  }

  planting = json.encode(ledge(30, 330).planting)
  (spoiled, notice) = each(
    (
      json.encode(ledge(330, 30).planting),
      "A frame in My frames couldn't be read, so it's been left out: Ledge.",
    ),
    (planting[1..], "A frame in My frames couldn't be read. The rest have been kept."),
  )

  spoil(tab, "coral-frame-made", planting, spoiled)
  for visit in 0..2 {
    tab.reload()
    expect tab.is_visible(notice) == (visit == 0) and my_frames(tab) == ["{full_grid.name} 3"]
    expect title(tab) == "First Tie" and best(tab) == ["Your best: 43 squares"]
    expect tab.count(css("header .earned")) == 3
    choose_mine(tab, 1)
    expect best(tab) == ["Your best: 164 squares"]
    choose_frame(tab, 1)
  }
}

test "damage to a made frame's progress resets only that, and the notice names the frame" {
  set_time_limit(120s)
  tab = open_with([Blueprint { ..ledge(90, 270), name: "Sill" }, ledge(30, 330)])
  choose_mine(tab, 1)
  win_by_hints(tab)
  choose_mine(tab, 2)
  press_tie(tab, "A")
  spoil(tab, "coral-frame", `"most_stars":0`, `"most_stars":{`)
  tab.reload()
  expect tab.is_visible("Your saved progress on Ledge couldn't be read, so it starts afresh.")
  expect my_frames(tab) == ["Sill 3", "Ledge 0"]
}

test "a list that can't be read at all gets a notice, unless an open window can save it again" {
  tab = open_with([ledge(30, 330)])
  is_open = each(true, false)
  tab.store(:local, "coral-frame-made", "not a save", is_heard: is_open)
  if is_open { press_tie(tab, "A") }
  tab.reload()
  expect tab.is_visible("The page couldn't read My frames, so the list starts afresh.") != is_open
  expect my_frames(tab).size == if is_open { 1 } else { 0 }
}

test "a window that finds damage as it saves says so before it writes over it" {
  tab = open_with([ledge(30, 330)])
  spoil(tab, "coral-frame-made", "#o##o#", "#o###")
  press_tie(tab, "A")
  expect tab.is_visible("A frame in My frames couldn't be read, so it's been left out: Ledge.")
  expect tab.count("Dismiss") == 1
}

test "one notice names every frame that's left out, and comes back until something is planted" {
  set_time_limit(120s)
  unjoined = ["Sill", "Step"].map(name => Blueprint { ..ledge(330, 30), name })
  tab = open_with([unjoined[0], ledge(30, 330), unjoined[1]])
  notice = "These frames in My frames couldn't be read, so they've been left out: Sill, Step."
  expect tab.is_visible(notice) and tab.count("Dismiss") == 1 and my_frames(tab) == ["Ledge 0"]
  tab.reload()
  expect tab.is_visible(notice) and tab.count("Dismiss") == 1
  tab.click("Hint")
  tab.reload()
  expect tab.count("Dismiss") == 0 and ties(tab) == ["Rose at 30°", "free", "free"]
}
