import json
import random
import test_tabs { BrowserTab, css, open_tab, role, wait }
import ./placement { Tied }
import ./player {
  choose_frame, plant_face_to_face, plant_like_the_diver, point, press_tie, skip_five_years, ties,
}

with test_tabs

test "each frame keeps its own planting, even after a reload" {
  tab = open_tab("/")
  plant_face_to_face(tab)
  skip_five_years(tab)
  tab.click("Next frame")
  expect tab.is_disabled("Undo")
  tab.click(css(".basket [data-parent=gold]"))
  press_tie(tab, "A")
  tab.reload()
  expect ties(tab) == ["Gold at 120°", "free", "free", "free", "free", "free"]
  expect tab.count(css("header .earned")) == 1
  choose_frame(tab, 1)
  expect ties(tab) == ["Rose at 90°", "Rose at 270°", "free"]
}

fn reloaded_after(tab: BrowserTab, letter: Str, buttons: [Str]) -> List<Text> {
  press_tie(tab, letter)
  for button in buttons { tab.click(button) }
  tab.reload()
  ties(tab)
}

test "every kind of change is still there after a reload" {
  set_time_limit(120s)
  tab = open_tab("/")
  expect reloaded_after(tab, "A", ["Turn left", "Turn left", "Undo"])
    == ["Rose at 30°", "free", "free"]
  expect reloaded_after(tab, "B", ["Undo", "Redo"]) == ["Rose at 30°", "Rose at 0°", "free"]
  expect reloaded_after(tab, "B", ["Hint"]) == ["Rose at 30°", "Rose at 60°", "free"]
  expect reloaded_after(tab, "A", ["Untie"]) == ["free", "Rose at 60°", "free"]
  expect reloaded_after(tab, "B", ["Turn right"]) == ["free", "Rose at 75°", "free"]
  expect reloaded_after(tab, "B", ["Clear"]) == ["free", "free", "free"]
}

test "a worse attempt takes no stars away" {
  tab = open_tab("/")
  plant_like_the_diver(tab)
  skip_five_years(tab)
  press_tie(tab, "B")
  for _ in 0..4 { tab.click("Turn left") }
  skip_five_years(tab)
  expect tab.count(css(".verdict .earned")) == 1
  expect tab.count(css("header .earned")) == 3
}

test "two windows on different frames keep each other's work" {
  (one, other) = (open_tab("/"), open_tab("/"))
  choose_frame(other, 2)
  plant_face_to_face(one)
  press_tie(other, "A")
  skip_five_years(one)
  other.reload()
  expect ties(other)[0] == "Rose at 120°" and other.count(css("header .earned")) == 1
  choose_frame(other, 1)
  expect ties(other) == ["Rose at 90°", "Rose at 270°", "free"]
}

test "a press in a window that was left open keeps what another has planted since" {
  (one, other) = (open_tab("/"), open_tab("/"))
  plant_like_the_diver(one)
  press_tie(other, "A")
  other.click("Turn left")
  one.reload()
  expect ties(one) == ["Rose at 15°", "Rose at 60°", "free"]
}

test "Undo doesn't take back another window's planting" {
  (one, other) = (open_tab("/"), open_tab("/"))
  press_tie(one, "A")
  other.reload()
  press_tie(other, "B")
  one.press("ctrl+z")
  other.reload()
  expect ties(other) == ["Rose at 45°", "Rose at 0°", "free"]
}

test "a window that slept through another's planting shows it, and doesn't save over it" {
  (tab, elsewhere) = (open_tab("/"), open_tab("/", browser: "elsewhere"))
  plant_like_the_diver(elsewhere)
  press_tie(tab, "C")
  tab.store(:local, "coral-frame", elsewhere.stored(:local, "coral-frame"), is_heard: false)
  tab.click(each("Turn left", "Undo", "Clear"))
  expect ties(tab) == ["Rose at 30°", "Rose at 60°", "free"]
  tab.reload()
  expect ties(tab) == ["Rose at 30°", "Rose at 60°", "free"]
}

type Move = tie_a | tie_b | turn | untie | hint | undo | redo | grow | look_away

fn play(tab: BrowserTab, move: Move) {
  match move {
    :tie_a => press_tie(tab, "A")
    :tie_b => press_tie(tab, "B")
    :turn => tab.press_in(role(:tabpanel), "right")
    :untie => tab.press_in(role(:tabpanel), "backspace")
    :hint => if tab.is_enabled("Hint") { tab.click("Hint") }
    :undo => tab.press("ctrl+z")
    :redo => tab.press("ctrl+shift+z")
    :grow => tab.press("g")
    :look_away => for number in [2, 1] { choose_frame(tab, number) }
  }
}

// A run takes seconds in Chromium, so there are just a few, and each has every move three times.
test "two windows that take turns always show the same planting, which is saved" {
  set_time_limit(120s)
  var dice = random.new(each(1, 2, 3))
  var moves = Move.all.flat_map(move => List.filled(3, move))
  dice.shuffle(edit moves)
  (one, other) = (open_tab("/"), open_tab("/"))
  for tab in [one, other] { tab.set_frame_rate(2) }
  for move in moves {
    (active, idle) = if dice.below(2) == 0 { (one, other) } else { (other, one) }
    before = ties(active)
    play(active, move)
    expect ties(idle) == ties(active)

    // The idle window's steps were made on a planting that has gone.
    if ties(active) != before { expect idle.is_disabled("Undo") and idle.is_disabled("Redo") }
  }

  planting = ties(one)
  one.reload()
  expect ties(one) == planting
}

test "another window's planting ends a reef or a drag, but its other work doesn't" {
  (one, other) = (open_tab("/"), open_tab("/"))
  plant_face_to_face(one)
  skip_five_years(one)
  choose_frame(other, 2)
  press_tie(other, "A")
  expect one.is_visible("Replant") and one.is_enabled("Undo")
  choose_frame(other, 1)
  other.click("Hint")
  expect one.is_visible("Let five years pass")
  point(one, 180, 220)
  one.pointer_down()
  point(one, 300, 220)
  other.click("Hint")
  one.pointer_up()
  expect ties(one) == ["Rose at 30°", "Rose at 60°", "free"]
}

test "a browser that can save nothing still keeps plantings and stars for the visit" {
  tab = open_tab("/")
  press_tie(tab, "A")
  tab.set_storage_full(true)
  for _ in 0..2 { tab.click("Hint") }
  skip_five_years(tab)
  for number in [2, 1] { choose_frame(tab, number) }
  expect ties(tab) == ["Rose at 30°", "Rose at 60°", "free"]
  expect tab.count(css("header .earned")) == 3 and player.best(tab) == ["Your best: 43 squares"]
}

test "a save can't add cuttings or tie points to a level" {
  tab = open_tab("/")
  (rose, mint) = (Tied { parent: :rose, heading: 1 }, Tied { parent: :mint, heading: 1 })
  edited = json.fill(
    `{"last_level": "Gone", "attempts": {"First Tie": {"slots": ?, "most_stars": 0}}}`,
    [mint, rose, rose, rose],
  )

  tab.store(:local, "coral-frame", edited)
  tab.reload()
  expect ties(tab) == ["free", "Rose at 15°", "Rose at 15°"]
}

test "a press that changes nothing doesn't overwrite another window's planting" {
  one = open_tab("/")
  press_tie(one, "A")
  other = open_tab("/")
  press_tie(one, "B")
  press_tie(other, "A")
  other.press("ctrl+z")
  other.reload()
  expect ties(other) == ["Rose at 45°", "Rose at 0°", "free"]
}
