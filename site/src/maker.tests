// What someone does and sees in the workshop, for the page tests. A square is (column, row),
// counted from 0.
import json
import test_tabs { BrowserTab, css, open_blank_tab, open_tab }
import ./blueprint { Blueprint }
import ./player { canvas, middle_of_square, plant_roses, skip_five_years, ties }
import ./samples { ledge }

pub fn open_workshop() -> BrowserTab {
  tab = open_tab("/")
  tab.set_frame_rate(2)
  tab.click("Make a frame")
  tab
}

pub fn point_at_square(tab: BrowserTab, square: (Int, Int)) {
  (x, y) = middle_of_square(tab, square)
  tab.point_at(canvas, x, y)
}

// One press, which is dragged through each square in turn.
pub fn sweep(tab: BrowserTab, path: [(Int, Int)]) {
  point_at_square(tab, path[0])
  tab.pointer_down()
  for square in path[1..] { point_at_square(tab, square) }
  tab.pointer_up()
}

// One drag, to and fro, over a block of squares.
pub fn fill(tab: BrowserTab, corner: (Int, Int), columns: Int, rows: Int) {
  (left, right) = (corner.0, corner.0 + columns - 1)
  sweep(
    tab,
    List.filled_by(2 * rows, i => (if i % 4 is 0 | 3 { left } else { right }, corner.1 + i / 2)),
  )
}

// Ledge is 6 squares across and 4 down, with tie points in the second and fifth of its bottom row.
pub fn draw_ledge(tab: BrowserTab, corner: (Int, Int) = (2, 3)) {
  tab.click("Draw")
  fill(tab, corner, 6, 4)
  tab.click("Tie points")
  for across in [1, 4] { sweep(tab, [(corner.0 + across, corner.1 + 3)]) }
}

pub fn mesh(tab: BrowserTab) -> Text { tab.name_of(canvas) }

pub const keep = "Keep this frame"

pub fn missing(tab: BrowserTab) -> List<Text> { tab.texts(css(".readiness ul li")) }

// The numbers in the goals, on a frame or in the workshop.
pub fn goals(tab: BrowserTab) -> List<Int> {
  lines = tab.texts(css(".goals p, .readiness ol li"))
  lines.flat_map(line => line.words().list().filter_map(word => word.to_int()))
}

pub fn title(tab: BrowserTab) -> Text { tab.texts(css("hgroup h2"))[0] }

// Draws, names, grows and keeps Ledge, with A at 30° and B at 330°.
pub fn keep_ledge(tab: BrowserTab, corner: (Int, Int) = (2, 3)) {
  draw_ledge(tab, corner: corner)
  tab.type("Name", "Ledge")
  plant_roses(tab, 30, 330)
  skip_five_years(tab)
  tab.click(keep)
}

pub fn win_by_hints(tab: BrowserTab) {
  while tab.is_enabled("Hint") { tab.click("Hint") }
  skip_five_years(tab)
  expect tab.count(css(".verdict .earned")) == 3
}

// From the diver's planting on Ledge, this turns B to 285°, which covers 20 squares.
pub fn beat_ledge(tab: BrowserTab) {
  player.press_tie(tab, "B")
  for _ in 0..3 { tab.click("Turn left") }
  skip_five_years(tab)
}

// The name and the stars of each of My frames, as in "Ledge 3".
pub fn my_frames(tab: BrowserTab) -> List<Text> {
  tab.click("My frames")
  rows = List.filled_by(tab.count(css(".mine li")), i => {
    row = ".mine li:nth-child({i + 1})"
    "{tab.texts(css("{row} .name"))[0]} {tab.count(css("{row} .earned"))}"
  })

  tab.click("Close")
  rows
}

// `number` counts from 1.
pub fn choose_mine(tab: BrowserTab, number: Int) {
  tab.click("My frames")
  tab.click(css(".mine li:nth-child({number}) > button"))
}

// Answers the question that Rename asks.
pub fn rename_to(tab: BrowserTab, name: Str, button: Str = "Rename") {
  tab.click(button)
  tab.type("New name", name)
  tab.click("Rename it")
}

pub fn saves(tab: BrowserTab) -> List<Text?> {
  ["coral-frame", "coral-frame-made", "coral-frame-draft"].map(key => tab.stored(:local, key))
}

// Opens a browser whose My frames has these, as if they had been kept on an earlier visit.
pub fn open_with(frames: [Blueprint]) -> BrowserTab {
  tab = open_blank_tab()
  tab.store(:local, "coral-frame-made", json.fill(`{"frames":?}`, frames))
  tab.visit("/")
  tab.set_frame_rate(2)
  tab
}

// Opens Ledge, with Rose at A 30°, B 330° as the diver's, and nothing else in My frames.
pub fn open_ledge() -> BrowserTab {
  tab = open_with([ledge(30, 330)])
  choose_mine(tab, 1)
  tab
}

// Ledge has Rose at A 30°, B 330°, and its bottom row is from (5, 7) to (10, 7).
pub fn open_ledge_draft() -> BrowserTab { open_draft(ledge(30, 330)) }

// Opens the workshop with this in the middle of the grid.
pub fn open_draft(blueprint: Blueprint) -> BrowserTab {
  draft = blueprint.draft() else panic("it fits the grid")
  tab = open_blank_tab()
  tab.store(:local, "coral-frame-draft", json.encode(Blueprint.as_drawn(blueprint.name, draft)))
  tab.visit("/")
  tab.set_frame_rate(2)
  tab.click("Make a frame")
  tab
}

// The rows of the saved draft, without the grid's empty edges.
pub fn drawing(tab: BrowserTab) -> List<Text> {
  saved = Blueprint.read_as_drawn(tab.stored(:local, "coral-frame-draft") else "")
  saved?.draft()?.cropped_drawing() else panic("the draft was saved")
}
