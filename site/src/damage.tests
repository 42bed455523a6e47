import test_tabs { BrowserTab, css, open_tab, wait }
import ./maker { open_with }
import ./player { choose_frame, plant_like_the_diver, press_tie, skip_five_years, spoil, ties }

with test_tabs

const strangers_reset = "Your saved progress on Strangers couldn't be read, so it starts afresh."
const nothing_read = "The page couldn't read your saved progress, so every frame starts afresh."

// This earns three stars on the first frame, and none on the second, whose stars then become 9.
fn spoil_the_second_frame(tab: BrowserTab, is_heard: Bool) {
  plant_like_the_diver(tab)
  skip_five_years(tab)
  choose_frame(tab, 2)
  press_tie(tab, "A")
  skip_five_years(tab)
  spoil(tab, "coral-frame", `"most_stars":0`, `"most_stars":9`, is_heard: is_heard)
}

test "a bad value resets only its own frame, and a notice names it" {
  tab = open_tab("/")
  spoil_the_second_frame(tab, each(true, false))
  tab.reload()
  expect tab.count(css("header .earned")) == 3
  expect tab.is_visible(strangers_reset) and ties(tab) == List.filled(6, Text("free"))
  press_tie(tab, "B")
  tab.reload()
  expect not tab.is_visible(strangers_reset) and ties(tab)[..2] == ["free", "Rose at 195°"]
  choose_frame(tab, 1)
  expect ties(tab) == ["Rose at 30°", "Rose at 60°", "free"]
  expect tab.count(css("header .earned")) == 3 and player.best(tab) == ["Your best: 43 squares"]
}

test "a save that can't be read at all gets a notice until it's dismissed, unlike a first visit" {
  tab = open_tab("/")
  tab.set_frame_rate(2)
  expect not tab.is_visible("Dismiss")
  tab.store(:local, "coral-frame", "not a save")
  tab.reload()
  press_tie(tab, "A")
  wait(1m)
  expect tab.is_visible(nothing_read)
  tab.click("Dismiss")
  wait(1s)
  expect not tab.is_visible(nothing_read)
  tab.reload()
  expect ties(tab) == ["Rose at 45°", "free", "free"] and not tab.is_visible("Dismiss")
}

test "a window that's open when a frame's part is spoiled says so, even if it missed the news" {
  tab = open_tab("/")
  tab.set_frame_rate(2)
  is_heard = each(true, false)
  spoil_the_second_frame(tab, is_heard)
  expect tab.is_visible(strangers_reset) == is_heard
  choose_frame(tab, 1)
  expect tab.is_visible(strangers_reset) and tab.count("Dismiss") == 1
  expect ties(tab) == ["Rose at 30°", "Rose at 60°", "free"]
}

test "a window that's open when the whole save is spoiled keeps its work, and saves it again" {
  tab = open_tab("/")
  press_tie(tab, "A")
  tab.store(:local, "coral-frame", "not a save")
  expect not tab.is_visible(nothing_read)
  choose_frame(tab, 2)
  tab.reload()
  choose_frame(tab, 1)
  expect ties(tab) == ["Rose at 45°", "free", "free"]
}

test reset_in_words {
  []                        => "Part of your saved progress couldn't be read. The rest has been kept."
  ["Strangers", "The Arch"] => "Your saved progress on these frames couldn't be read, so they start afresh: Strangers, The Arch."
}

test "a result alone doesn't mend My frames, so its notice comes back" {
  set_time_limit(120s)
  tab = open_with([])
  plant_like_the_diver(tab)
  tab.store(:local, "coral-frame-made", `{"frames":[5]}`)
  skip_five_years(tab)
  tab.reload()
  expect tab.count(css("header .earned")) == 3
  expect tab.is_visible("A frame in My frames couldn't be read. The rest have been kept.")
}
