// The workshop's tools, and what a press or a drag with one does to the draft.
import ./draft { Draft }
import ./frame { Square }
import ./layout { Spot }

// A drag is followed in steps of this many millimeters, so that a fast one leaves no gaps.
const step_length = 2.0

pub table Tool | title: Str {
  draw         | "Draw"
  erase        | "Erase"
  tie_points   | "Tie points"
  cuttings     | "Cuttings"
}

pub fn Tool.apply(self, edit draft: Draft, square: Square) {
  match self {
    :draw => draft.draw(square)
    :erase => draft.erase(square)
    :tie_points => draft.toggle_tie(square)
    :cuttings => {}  // These are dragged just as on any frame, and make no stroke.
  }
}

pub type Stroke { tool: Tool, reached: Spot, squares: Set<Square> }

pub fn Stroke.new(tool: Tool, spot: Spot) -> Stroke {
  var squares = Set<Square>()
  if spot.square() is some(square) { squares.add(square) }
  Stroke { tool, reached: spot, squares }
}

// A tie point goes where it was pressed, even if the pointer slips.
pub fn Stroke.move_to(edit self, spot: Spot) {
  if @tool == :tie_points { return }
  steps = (@reached.distance_to(spot) / step_length).ceil().to_int() else return
  for step in 1..=steps {
    passed = @reached.toward(spot, F64(step) / F64(steps))
    if passed.square() is some(square) { @squares.add(square) }
  }

  @reached = spot
}

// The draft that there would be if the pointer were let go now.
pub fn Stroke.outcome(self, take draft: Draft) -> Draft {
  for square in @squares { @tool.apply(edit draft, square) }
  draft
}
