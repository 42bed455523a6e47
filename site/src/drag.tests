import test_tabs { BrowserTab, css, open_tab }
import ./blueprint { Blueprint }
import ./maker { choose_mine, open_draft, open_with }
import ./player {
  canvas, drag, middle_of_letter, middle_of_square, pixels, plant_face_to_face, point, press_tie,
  slide, tie_button, ties,
}
import ./samples { diagonal, tied }

with test_tabs

test "a knot that's let go between two neighboring tie points goes to the nearer" {
  var placement = Placement([:rose], 3)
  placement.tie(0, Tied { parent: :rose, heading: 0 })
  (x, tie) = each((115.0, 1), (129.0, 2))
  carrying = Drag { grip: Grip { tie: 0, part: :knot }, reached: Spot { x, y: 20.0 } }
  expect carrying.outcome(Frame("o#oo"), placement).taken_ties() == [tie]
}

test "a near miss takes the nearest letter or handle, even if another is chosen" {
  // Along y = 20, the letters are at x = 20 and 140, and their handles at 78 and 82.
  placement = Placement.of([tied(:rose, 90), tied(:rose, 270)])
  (x, y, grip): (F64, F64, Grip?) = each(
    (70.0, 35.0, some(Grip { tie: 0, part: :handle })),
    (90.0, 35.0, some(Grip { tie: 1, part: :handle })),
    (48.0, 20.0, some(Grip { tie: 0, part: :knot })),
    (20.0, 53.0, none),
  )

  expect grip_at(Frame("o##o"), placement, each(0, 1), Spot { x, y }, 10.5) == grip
}

test "a drag that ties a cutting is one step to undo or redo" {
  tab = open_tab("/")
  drag(tab, (60, 220), (120, 220))
  tab.click("Undo")
  expect ties(tab) == ["free", "free", "free"] and tab.is_disabled("Undo")
  tab.click("Redo")
  expect ties(tab) == ["Rose at 90°", "free", "free"] and tab.is_disabled("Redo")
}

test "Escape during a drag that ties a cutting puts it back, and keeps the step to redo" {
  tab = open_tab("/")
  drag(tab, (60, 220), (120, 220))
  tab.click("Undo")
  point(tab, 180, 220)
  tab.pointer_down()
  point(tab, 240, 160)
  tab.press("escape")
  tab.pointer_up()
  expect ties(tab) == ["free", "free", "free"] and tab.texts(css(".spare")) == ["2 left"]
  tab.click("Redo")
  expect ties(tab) == ["Rose at 90°", "free", "free"]
}

// With one cutting tied at A, these are its knot, its handle, a free tie point and bare mesh.
const presses = [(60, 220), (101, 179), (180, 220), (260, 60)]

// Another free tie point, bare mesh, and somewhere beyond the picture.
const destinations: List<(Int, Int)> = [(300, 220), (20, 100), (180, 320)]

// This leaves a cutting at A, one step to undo and one to redo.
fn open_midway() -> BrowserTab {
  tab = open_tab("/")
  tab.set_frame_rate(2)
  for letter in ["A", "C"] { press_tie(tab, letter) }
  tab.click("Undo")
  tab
}

// The planting, the basket and the save.
fn work(tab: BrowserTab) -> (List<Text>, List<Text>, Text?) {
  (ties(tab), tab.texts(css(".spare")), tab.stored(:local, "coral-frame"))
}

fn expect_steps_untouched(tab: BrowserTab) {
  tab.click("Redo")
  expect ties(tab) == ["Rose at 45°", "free", "Rose at 315°"] and tab.is_disabled("Redo")
  for _ in 0..2 { tab.click("Undo") }
  expect ties(tab) == ["free", "free", "free"] and tab.is_disabled("Undo")
  tab.click("Redo")
}

test "whatever is pressed, and wherever it's let go, that's one step or none" {
  set_time_limit(120s)
  tab = open_midway()
  before = work(tab)
  from = presses[each(0..presses.size)]
  for to in [from] + destinations {
    drag(tab, from, to)
    after = work(tab)
    if from == (180, 220) { expect after.0[1] != "free" }
    if after == before { continue }
    tab.click("Undo")
    expect (to, work(tab)) == (to, before)
    tab.click("Redo")
    expect (to, work(tab)) == (to, after) and tab.is_disabled("Redo")
    tab.click("Undo")
  }

  tab.click("Undo")
  expect ties(tab) == ["free", "free", "free"] and tab.is_disabled("Undo")
}

type Interruption = escape | incoming_call | grow_and_replant

test "whatever is pressed, and however it's abandoned, the work and the steps are as they were" {
  set_time_limit(120s)
  tab = open_midway()
  before = work(tab)
  interruption = each(Interruption.escape, :incoming_call, :grow_and_replant)
  for from in presses[..3] {
    for to in [from, destinations[0], destinations[2]] {
      tab.finger_down(canvas, pixels(tab, from.0), pixels(tab, from.1))
      tab.finger_move(canvas, pixels(tab, to.0), pixels(tab, to.1))
      match interruption {
        :escape => tab.press("escape")
        :incoming_call => tab.cancel_touch()
        :grow_and_replant => for _ in 0..2 { tab.press("g") }
      }

      if interruption != :incoming_call { tab.finger_up() }
      expect (from, to, work(tab)) == (from, to, before)
    }
  }

  expect_steps_untouched(tab)
}

test "a press shows its cutting as tied, and letting go without a drag ties it" {
  tab = open_tab("/")
  point(tab, 60, 220)
  tab.pointer_down()
  expect tab.is_visible("Rose at A, 45°") and tab.texts(css(".spare")) == ["1 left"]
  tab.pointer_up()
  tab.reload()
  expect ties(tab) == ["Rose at 45°", "free", "free"] and tab.texts(css(".spare")) == ["1 left"]
}

test "the key to untie puts back a cutting that's still being aimed" {
  tab = open_midway()
  point(tab, 180, 220)
  tab.pointer_down()
  tab.press("backspace")
  tab.pointer_up()
  expect ties(tab) == ["Rose at 45°", "free", "free"]
  expect_steps_untouched(tab)
}

test "a press off the middle of a letter takes its tie point, and not the handle under it" {
  set_time_limit(120s)
  tab = open_with([diagonal])
  choose_mine(tab, 1)
  slide(tab, middle_of_letter(tab, "B"), 100.0, -100.0)
  expect ties(tab) == ["free", "Rose at 45°"]
  (x, y) = middle_of_letter(tab, "A")
  slide(tab, (x + 5.0, y - 5.0), 0.0, 0.0)
  expect ties(tab) == ["Rose at 180°", "Rose at 45°"]
  slide(tab, (x + 5.0, y - 5.0), 300.0, 0.0)
  expect ties(tab) == ["free", "Rose at 45°"]

  press_tie(tab, "B")
  tab.click("Turn right")
  tab.press("right")
  expect ties(tab) == ["free", "Rose at 75°"]
}

test "where two handles overlap, a press takes the chosen cutting's" {
  tab = open_tab("/")
  plant_face_to_face(tab)

  // A's handle is at 118 millimeters, and B's at 122.
  for (letter, handle, off, knot, turned) in [
    ("B", 122, -6.0, 180, ["Rose at 90°", "Rose at 0°", "free"]),
    ("A", 118, 6.0, 60, ["Rose at 0°", "Rose at 270°", "free"]),
  ] {
    press_tie(tab, letter)
    tab.point_at(canvas, pixels(tab, handle) + off, pixels(tab, 220))
    tab.pointer_down()
    point(tab, knot, 120)
    tab.pointer_up()
    expect ties(tab) == turned.map(it => Text(it))
    tab.click("Undo")
  }
}

test "a press anywhere on a letter, as the window shows it, takes that tie point" {
  set_time_limit(180s)

  // E is in the middle, and its eight neighbors all point at it.
  planting = [135, 180, 225, 90, 0, 270, 45, 0, 315].map(degrees => some(tied(:rose, degrees)))
  tab = open_draft(Blueprint { name: "", drawing: ["ooo", "ooo", "ooo"], planting })
  tab.click("Cuttings")
  (width, height) = each((390, 800), (1280, 800), (2000, 1400))
  tab.resize(width, height)
  for eighth, letter in ["H", "G", "D", "A", "B", "C", "F", "I"] {
    press_tie(tab, letter)
    (x, y) = middle_of_letter(tab, "E")
    reach = 0.48 * tab.bounding_box(tie_button("E")).width
    angle = F64(45 * eighth).to_radians()
    slide(tab, (x + reach * angle.sin(), y - reach * angle.cos()), 0.0, 0.0)
    expect (letter, tab.texts(css(".selection output"))) == (letter, ["Rose at E, 0°"])
  }
}

test "a press on handles that overlap takes the one whose color shows there" {
  set_time_limit(180s)
  planting: List<Tied?> = [tied(:rose, 90), tied(:gold, 270), tied(:mint, 180)]
  tab = open_draft(Blueprint { name: "", drawing: ["o##o##o"], planting })

  // The two handles meet halfway between these squares. Each press is on both.
  (left, right) = (middle_of_square(tab, (6, 6)), middle_of_square(tab, (7, 6)))
  for (chosen, on_top) in [("A", "Rose"), ("B", "Gold"), ("C", "Gold")] {
    for share in [0.4, 0.6] {
      press_tie(tab, chosen)
      (x, y) = (left.0 + share * (right.0 - left.0), left.1 + 3.0)
      color = tab.color_at(canvas, x, y)
      shown = if color.b > color.g { "Rose" } else { "Gold" }
      tab.point_at(canvas, x, y)
      tab.pointer_down()
      tab.pointer_up()
      taken = tab.texts(css(".selection output"))[0]
      expect (chosen, shown, taken.cut(' ').0) == (chosen, on_top, on_top)
    }
  }
}
