import test_tabs { BrowserTab, css, in_row, open_tab }
import ./blueprint { Blueprint }
import ./frame { tie_letter }
import ./maker {
  beat_ledge, choose_mine, fill, goals, keep, my_frames, open_ledge, open_with, open_workshop,
  rename_to, saves, sweep, title, win_by_hints,
}
import ./player { best, choose_frame, findings, press_tie, skip_five_years, tie_at, ties }
import ./samples { full_grid, ledge, ledges }

with test_tabs

const cut_short = "That link couldn't be read. It may have been cut short."

// Presses Copy link on the frame that's open, and gives the link's path and fragment.
fn copy_link(tab: BrowserTab) -> Text {
  tab.click("Copy link")
  link = tab.value("Link to this frame")
  expect tab.copied() == link and link.starts_with("http") and link.size <= 1000
  "/" + (link.cut_last('/').1 else "")
}

fn open_link(link: Str) -> BrowserTab {
  tab = open_tab(link, browser: "friend")
  tab.set_frame_rate(2)
  tab
}

test "a link gives a friend the frame without its progress, and is only opened once" {
  set_time_limit(120s)
  tab = open_ledge()
  unplayed = copy_link(tab)
  win_by_hints(tab)
  beat_ledge(tab)
  link = copy_link(tab)
  expect link == unplayed

  friend = open_link(link)
  expect title(friend) == "Ledge" and ties(friend) == ["free", "free"] and goals(friend) == [12, 14]
  expect best(friend).is_empty() and my_frames(friend) == ["Ledge 0"] and friend.address() == "/"
  for letter in ["A", "B"] { press_tie(friend, letter) }
  win_by_hints(friend)
  choose_frame(friend, 1)
  friend.visit(link)
  expect title(friend) == "Ledge" and my_frames(friend) == ["Ledge 3"]
  friend.click("Delete")
  friend.click("Delete it")
  friend.reload()
  expect my_frames(friend).is_empty()
  friend.visit(link[..link.size - 1])
  expect friend.is_visible(cut_short) and my_frames(friend).is_empty()
}

test "the fullest frame is drawn, kept and sent, with its name just as it was typed" {
  set_time_limit(180s)
  tab = open_workshop()
  fill(tab, (0, 0), 17, 13)
  tab.click("Tie points")
  squares = [1, 4, 8, 11].flat_map(row => [2, 6, 10, 14].map(column => (column, row)))
  for square in squares + [(0, 0)] { sweep(tab, [square]) }
  expect ties(tab).size == 16
  tab.click("Cuttings")
  for tie in 0..squares.size {
    if tie % 4 == 0 { tab.click(css(".basket button:nth-of-type({tie / 4 + 1})")) }
    tie_at(tab, tie_letter(tie), 45)
  }

  skip_five_years(tab)
  expect findings(tab)
    == ["Rose", "Gold", "Violet", "Mint"].map(it => "{it}: 1 colony")
      + ["164 of 221 squares covered"]
  tab.type("Name", full_grid.name)
  tab.click(keep)

  friend = open_link(copy_link(tab))
  expect title(friend) == `<b>"Récif" {1} & #2 100%` and goals(friend) == [140, 164]
  expect friend.texts(css(".spare")) == List.filled(4, Text("4 left"))
}

test "the longest link is copied from the list, and is well within 1,000 characters" {
  longest = Blueprint { ..full_grid, name: "🐠".repeat(30) }
  tab = open_with([ledge(30, 330), longest])
  tab.click("My frames")
  tab.click(in_row(longest.name, "Copy link"))
  link = tab.copied() else ""
  expect link.size < 750 and link.ends_with("/#{longest.code()}")
  expect tab.is_visible("It's been copied, ready to send.")
  expect tab.value("Link to this frame") == link and tab.is_focused("Link to this frame")
}

test "a link that's already been sent still opens" {
  tab = open_tab(
    "/#g98wfVecokVMZWRnZWKCMBZdiMBECAKCMBZdiMBECBZkRiMjIyMjI0YjIyMjIyNGIyMjIyMjRiNvIyNvIw"
  )
  expect title(tab) == "Ledge" and goals(tab) == [12, 14]
}

test "after a rename the link has the new name, and one that was sent keeps the old" {
  set_time_limit(120s)
  tab = open_ledge()
  win_by_hints(tab)
  old_link = copy_link(tab)
  name = `<b>"Récif" {1} & #2 100%`
  rename_to(tab, name)
  shown = tab.value("Link to this frame")
  expect title(tab) == name and tab.is_visible("Copy this by hand, to send it.")
  new_link = copy_link(tab)
  expect shown.ends_with(new_link) and tab.is_visible("It's been copied, ready to send.")

  for (browser, link, expected) in [("second", new_link, name), ("third", old_link, "Ledge")] {
    friend = open_tab(link, browser: browser)
    expect title(friend) == expected and ties(friend) == ["free", "free"]
    expect goals(friend) == [12, 14] and my_frames(friend) == ["{expected} 0"]
  }
}

test "the old link gives its maker a second frame, whose progress is its own" {
  set_time_limit(120s)
  tab = open_ledge()
  win_by_hints(tab)
  old_link = copy_link(tab)
  rename_to(tab, "Shelf")
  new_link = copy_link(tab)
  tab.visit(old_link)
  tab.reload()
  expect title(tab) == "Ledge" and ties(tab) == ["free", "free"] and best(tab).is_empty()
  expect my_frames(tab) == ["Ledge 0", "Shelf 3"] and copy_link(tab) == old_link
  rename_to(tab, "Shelf")
  expect tab.is_visible("My frames already has this very frame under that name. Choose another.")
  tab.click("Cancel")
  tab.click("Delete")
  tab.click("Delete it")
  tab.visit(new_link)
  expect my_frames(tab) == ["Shelf 3"] and best(tab) == ["Your best: 14 squares"]
}

test "a link that can't be read or kept gets a notice, and changes nothing" {
  set_time_limit(120s)
  tab = open_with(ledges(50))
  choose_mine(tab, 1)
  press_tie(tab, "A")
  before = saves(tab)
  (code, notice) = each(
    (
      ledge(330, 30).code(),
      "That link couldn't be read, since the workshop wouldn't keep its frame.",
    ),
    (ledge(30, 330).code(), "My frames already holds 50. Delete one to make room for another."),
    (Text("%E0%A4"), cut_short),
  )

  tab.visit("/#{code}")
  expect tab.is_visible(notice) and title(tab) == "Ledge 0" and saves(tab) == before
  tab.reload()
  expect not tab.is_visible(notice)
}

test "opening a link doesn't hide damage that's found on the way" {
  tab = open_with([ledge(30, 330)])
  (key, text, notice) = each(
    (
      "coral-frame-made",
      `{"frames":[5]}`,
      "A frame in My frames couldn't be read. The rest have been kept.",
    ),
    ("coral-frame-made", "?", "The page couldn't read My frames, so the list starts afresh."),
    (
      "coral-frame",
      "?",
      "The page couldn't read your saved progress, so every frame starts afresh.",
    ),
  )

  tab.store(:local, key, text, is_heard: false)
  other = open_tab("/#{ledge(90, 270).code()}")
  expect other.is_visible(notice) and goals(other) == [4, 4]
}

test "a window that slept while another kept a frame loses neither that nor its progress" {
  set_time_limit(120s)
  (tab, elsewhere) = (open_with([]), open_link("/#{ledge(30, 330).code()}"))
  win_by_hints(elsewhere)
  for key in ["coral-frame", "coral-frame-made"] {
    tab.store(:local, key, elsewhere.stored(:local, key), is_heard: false)
  }

  for blueprint in [ledge(90, 270), ledge(30, 330)] { tab.visit("/#{blueprint.code()}") }
  expect my_frames(tab) == ["Ledge 0", "Ledge 3"] and best(tab) == ["Your best: 14 squares"]
}

test "the link of a frame that's already in a full list opens it, with its place and its stars" {
  set_time_limit(120s)
  newer = ledges(49)
  tab = open_with(newer + [ledge(30, 330)])
  choose_mine(tab, 50)
  win_by_hints(tab)
  choose_frame(tab, 1)
  tab.visit("/#{ledge(30, 330).code()}")
  expect title(tab) == "Ledge" and best(tab) == ["Your best: 14 squares"]
  expect not tab.is_visible("Dismiss")
  expect my_frames(tab) == newer.map(it => "{it.name} 0") + ["Ledge 3"]
}
