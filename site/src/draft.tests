import ./frame { square_at }
import ./levels { levels }

const rose = Tied { parent: :rose, heading: 6 }
const gold = Tied { parent: :gold, heading: 18 }

fn draft_of(drawing: Str) -> Draft { Draft.of(Frame(drawing)) else panic("the drawing fits") }

test "each of the eight frames fits the grid, and is cropped back to what it was" {
  frame = levels[each(0..levels.size)].frame
  draft = Draft.of(frame) else panic("the frame fits")
  expect Frame(draft.cropped_drawing().join("\n")) == frame
  expect draft.slots() == List.filled(frame.ties.size, none)
}

test "a frame that's too wide, too tall or has too many tie points makes no draft" {
  expect Draft.of(Frame(each("#".repeat(18), "#\n".repeat(14), "o".repeat(17)))) is none
}

expect Draft().cropped_drawing().is_empty() and Draft().frame().squares.is_empty()

test "a cutting stays on its square when the letters change, and goes with its tie point" {
  // This strip is in row 6, from column 6 to column 10.
  var draft = draft_of("#o#o#")
  draft.replant([rose, gold])
  draft.toggle_tie(Square { column: 6, row: 6 })
  expect draft.slots() == [none, rose, gold]
  for _ in 0..2 { draft.toggle_tie(Square { column: 7, row: 6 }) }
  expect draft.slots() == [none, none, gold]
  draft.erase(Square { column: 9, row: 6 })
  expect draft.slots() == [none, none] and draft.cropped_drawing() == ["oo#.#"]
}

test "a seventeenth tie point is refused, and so is one in open water" {
  var draft = draft_of("o".repeat(16) + "#")
  draft.toggle_tie(Square { column: 16, row: 6 })
  expect draft.tie_count() == 16
  draft.toggle_tie(Square { column: 0, row: 6 })
  draft.toggle_tie(Square { column: 0, row: 5 })
  draft.toggle_tie(Square { column: 16, row: 6 })
  expect draft.cropped_drawing() == ["#" + "o".repeat(16)]
}

type Edit = draw | erase | toggle_tie | plant(Tied)

// Few squares are used, so that edits meet. Some are beyond the grid's edges.
fn square_of(number: u8) -> Square {
  Square { column: [0, 16, 5, -1, 17][Int(number) % 5], row: [0, 12, 13][Int(number) / 5 % 3] }
}

test "a draft agrees with a plain list of its squares, tie points and cuttings" (
  edits: List<(Edit, u8)>,
) {
  var draft = Draft(), mesh = Set<Square>(), ties = Map<Square, Tied?>()
  for (change, number) in [(Edit.draw, u8(0)), (:toggle_tie, 0), (:draw, 6), (:toggle_tie, 6)]
      + edits {
    square = square_of(number)
    match change {
      :draw => {
        draft.draw(square)
        if square.column is 0..=16 and square.row < 13 { mesh.add(square) }
      }
      :erase => {
        draft.erase(square)
        mesh.swap_remove(square)
        _ = ties.swap_remove(square)
      }
      :toggle_tie => {
        draft.toggle_tie(square)
        if ties.swap_remove(square) is none and mesh.has(square) { ties[square] = none }
      }
      :plant(cutting) => if draft.frame().ties.find(square.center()) is some(tie) {
        var slots = draft.slots()
        slots[tie] = cutting
        draft.replant(slots)
        ties[square] = cutting
      }
    }

    in_reading_order = ties.keys().sorted_by(it => (it.row, it.column))
    expect draft.frame().squares == mesh
    expect draft.frame().ties.map(point => square_at(point)) == in_reading_order
    expect draft.slots() == in_reading_order.map(it => ties[it])
  }
}
