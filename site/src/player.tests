// What a player does and sees, for the page tests.
import test_tabs { BrowserTab, css }

pub fn tie_button(letter: Str) -> Text { css(".tie[aria-label^='Tie point {letter}']") }

pub fn press_tie(tab: BrowserTab, letter: Str) { tab.press_in(tie_button(letter), "enter") }

// What's at each tie point, such as "free" or "Rose at 30°".
pub fn ties(tab: BrowserTab) -> List<Text> {
  List.filled_by(tab.count(css(".tie")), i => {
    label = tab.attribute(css(".tie:nth-of-type({i + 1})"), "aria-label") else ""
    Text(label.cut_text(": ").1 else "")
  })
}

pub const canvas = css("#frame")

// Turns millimeters into pixels, on either of the first two frames. They're 360 and 480 across,
// with 56 on each side. The first has its tie points at x = 60, 180 and 300, and y = 220.
pub fn pixels(tab: BrowserTab, millimeters: Int) -> F64 {
  across = if tab.has_text(css("hgroup h2"), "Strangers") { 592.0 } else { 472.0 }
  F64(millimeters + 56) * tab.bounding_box(canvas).width / across
}

pub fn point(tab: BrowserTab, x: Int, y: Int) {
  tab.point_at(canvas, pixels(tab, x), pixels(tab, y))
}

pub fn drag(tab: BrowserTab, from: (Int, Int), to: (Int, Int)) {
  point(tab, from.0, from.1)
  tab.pointer_down()
  point(tab, to.0, to.1)
  tab.pointer_up()
}

pub fn is_rose_at(tab: BrowserTab, x: Int, y: Int) -> Bool {
  color = tab.color_at(canvas, pixels(tab, x), pixels(tab, y))
  color.a > 100 and color.r > 220 and color.r > color.g + 30 and color.b > color.g
}

// On the first frame, A and B face each other along the bottom row.
pub fn plant_face_to_face(tab: BrowserTab) {
  drag(tab, (60, 220), (120, 220))
  drag(tab, (180, 220), (100, 220))
}

pub fn skip_five_years(tab: BrowserTab) {
  tab.click("Let five years pass")
  tab.type("Month", "60")
}

pub fn findings(tab: BrowserTab) -> List<Text> { tab.texts(css(".findings strong")) }

// This is the diver's own placement for the first frame: A at 30°, and B at 60°.
pub fn plant_like_the_diver(tab: BrowserTab) {
  drag(tab, (60, 220), (110, 133))
  drag(tab, (180, 220), (267, 170))
}

pub fn best(tab: BrowserTab) -> List<Text> { tab.texts(css(".best p")) }

// Edits a save by hand. An open window only hears of that at once if `is_heard`.
pub fn spoil(tab: BrowserTab, key: Str, sound: Str, spoiled: Str, is_heard: Bool = false) {
  text = tab.stored(:local, key) else panic("it was saved")
  expect text.contains(sound)
  tab.store(:local, key, text.replace(sound, spoiled), is_heard: is_heard)
}

pub fn choose_frame(tab: BrowserTab, number: Int) {
  tab.click(css("[role=tab]:nth-of-type({number})"))
}

// The middle of an element, in pixels from the window's corner.
pub fn middle_of(tab: BrowserTab, target: Str) -> (F64, F64) {
  box = tab.bounding_box(target)
  (box.x + box.width / 2.0, box.y + box.height / 2.0)
}

// Points at a place in the window, as a hand does, wherever the picture has got to.
pub fn point_in_window(tab: BrowserTab, x: F64, y: F64) {
  box = tab.bounding_box(canvas)
  tab.point_at(canvas, x - box.x, y - box.y)
}

// One press at a place in the window, which is dragged this many pixels.
pub fn slide(tab: BrowserTab, from: (F64, F64), right: F64, down: F64) {
  point_in_window(tab, from.0, from.1)
  tab.pointer_down()
  point_in_window(tab, from.0 + right, from.1 + down)
  tab.pointer_up()
}

// A step that points at the picture first scrolls all of it into view, so this goes no further.
pub fn scroll_down(tab: BrowserTab) {
  tab.scroll_by(css(".dock"), 0.0, 5000.0)
  tab.hover(canvas)
}
