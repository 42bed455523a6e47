// What a player does and sees, for the page tests. Pixels are always measured from the picture's
// top left corner, and millimeters from the frame's.
import test_tabs { BrowserTab, css }

pub fn tie_button(letter: Str) -> Text { css(".tie[aria-label^='Tie point {letter}']") }

pub fn press_tie(tab: BrowserTab, letter: Str) { tab.press_in(tie_button(letter), "enter") }

// What's at each tie point, such as "free" or "Rose at 30°".
pub fn ties(tab: BrowserTab) -> List<Text> {
  List.filled_by(tab.count(css(".tie")), i => {
    label = tab.attribute(css(".tie:nth-of-type({i + 1})"), "aria-label") else ""
    Text(label.cut_text(": ").1 else "")
  })
}

pub const canvas = css("#frame")

// This includes the 56 millimeters of water on each side of the frame.
pub fn millimeters_across(tab: BrowserTab) -> F64 {
  style = tab.attribute(css(".board"), "style") else ""
  style.cut_text("--width: ").1?.cut(';').0.to_float() else panic("the board gives its width")
}

fn pixels_per_millimeter(tab: BrowserTab) -> F64 {
  tab.bounding_box(canvas).width / millimeters_across(tab)
}

// The first frame has its tie points at x = 60, 180 and 300 millimeters, and y = 220.
pub fn pixels(tab: BrowserTab, millimeters: Int) -> F64 {
  F64(millimeters + 56) * pixels_per_millimeter(tab)
}

// A square is (column, row), counted from 0.
pub fn middle_of_square(tab: BrowserTab, square: (Int, Int)) -> (F64, F64) {
  (pixels(tab, 20 + 40 * square.0), pixels(tab, 20 + 40 * square.1))
}

pub fn middle_of_letter(tab: BrowserTab, letter: Str) -> (F64, F64) {
  (picture, box) = (tab.bounding_box(canvas), tab.bounding_box(tie_button(letter)))
  (box.x + box.width / 2.0 - picture.x, box.y + box.height / 2.0 - picture.y)
}

pub fn point(tab: BrowserTab, x: Int, y: Int) {
  tab.point_at(canvas, pixels(tab, x), pixels(tab, y))
}

pub fn drag(tab: BrowserTab, from: (Int, Int), to: (Int, Int)) {
  point(tab, from.0, from.1)
  tab.pointer_down()
  point(tab, to.0, to.1)
  tab.pointer_up()
}

// One press, which is dragged this many pixels. As with a hand, the pointer doesn't follow the
// picture if that moves under it.
pub fn slide(tab: BrowserTab, from: (F64, F64), right: F64, down: F64) {
  tab.point_at(canvas, from.0, from.1)
  before = tab.bounding_box(canvas)
  tab.pointer_down()
  after = tab.bounding_box(canvas)
  tab.point_at(canvas, from.0 + right + before.x - after.x, from.1 + down + before.y - after.y)
  tab.pointer_up()
}

// Drags from a free tie point, to tie a cutting there at this angle.
pub fn tie_at(tab: BrowserTab, letter: Str, degrees: Int) {
  (angle, reach) = (F64(degrees).to_radians(), 60.0 * pixels_per_millimeter(tab))
  slide(tab, middle_of_letter(tab, letter), reach * angle.sin(), -reach * angle.cos())
}

// Ties Rose at A and at B, at these angles, in place of what was there. It leaves B chosen, and in
// the workshop it takes the tool for cuttings.
pub fn plant_roses(tab: BrowserTab, a: Int, b: Int) {
  if tab.is_visible("Cuttings") { tab.click("Cuttings") }
  if tab.is_enabled("Clear") { tab.click("Clear") }
  tie_at(tab, "A", a)
  tie_at(tab, "B", b)
  planted = ties(tab)
  expect planted[..2] == ["Rose at {a}°", "Rose at {b}°"] and planted[2..].all(it => it == "free")
}

pub fn is_rose_at(tab: BrowserTab, x: Int, y: Int) -> Bool {
  color = tab.color_at(canvas, pixels(tab, x), pixels(tab, y))
  color.a > 100 and color.r > 220 and color.r > color.g + 30 and color.b > color.g
}

// On the first frame, A and B face each other along the bottom row.
pub fn plant_face_to_face(tab: BrowserTab) {
  drag(tab, (60, 220), (120, 220))
  drag(tab, (180, 220), (100, 220))
}

pub fn skip_five_years(tab: BrowserTab) {
  tab.click("Let five years pass")
  tab.type("Month", "60")
}

pub fn findings(tab: BrowserTab) -> List<Text> { tab.texts(css(".findings strong")) }

// This is the diver's own placement for the first frame: A at 30°, and B at 60°.
pub fn plant_like_the_diver(tab: BrowserTab) {
  drag(tab, (60, 220), (110, 133))
  drag(tab, (180, 220), (267, 170))
}

pub fn best(tab: BrowserTab) -> List<Text> { tab.texts(css(".best p")) }

// Edits a save by hand. An open window only hears of that at once if `is_heard`.
pub fn spoil(tab: BrowserTab, key: Str, sound: Str, spoiled: Str, is_heard: Bool = false) {
  text = tab.stored(:local, key) else panic("it was saved")
  expect text.contains(sound)
  tab.store(:local, key, text.replace(sound, spoiled), is_heard: is_heard)
}

pub fn choose_frame(tab: BrowserTab, number: Int) {
  tab.click(css("[role=tab]:nth-of-type({number})"))
}

// A step that points at the picture first scrolls all of it into view, so this goes no further.
pub fn scroll_down(tab: BrowserTab) {
  tab.scroll_by(css(".dock"), 0.0, 5000.0)
  tab.hover(canvas)
}
