// Paints the frame: its legs, its mesh and its tie points.
import browser
import ../frame { Frame, Square }
import ../layout { Spot, margin, spot_of, square_size }
import ./brush { disc, line }

const half = square_size / 2.0
const steel = "#8fb3bd"
const dark_steel = "#24505f"

// Sketches need an even, dark ground. On a reef, bare squares are pale so that they stand out.
table tint(is_covered: Bool?) -> Str {
  none        => "rgb(3 26 44 / 0.45)"
  some(true)  => "rgb(3 26 44 / 0.66)"
  some(false) => "rgb(190 230 240 / 0.1)"
}

// `covered` is none while the frame is being planted.
pub fn paint_frame(pen: CanvasRenderingContext2D, frame: Frame, covered: Set<Square>?) {
  paint_legs(pen, frame)
  pen.stroke_style = "rgb(190 225 232 / 0.26)"
  pen.line_width = 1
  for square in frame.squares {
    center = spot_of(square.center())
    pen.fill_style = tint(covered.map(it => it.has(square)))
    pen.fill_rect(center.x - half, center.y - half, square_size, square_size)
    pen.stroke_rect(center.x - half, center.y - half, square_size, square_size)
  }

  paint_bars(pen, rim(frame))
  for tie in frame.ties { paint_brace(pen, spot_of(tie)) }
}

// The workshop's grid, which shows wherever there's no mesh.
pub fn paint_grid(pen: CanvasRenderingContext2D, frame: Frame) {
  pen.fill_style = "rgb(190 230 240 / 0.05)"
  pen.stroke_style = "rgb(190 225 232 / 0.2)"
  pen.line_width = 1
  for row in 0..frame.rows {
    for column in 0..frame.columns {
      square = Square { column, row }
      if frame.squares.has(square) { continue }
      center = spot_of(square.center())
      pen.fill_rect(center.x - half, center.y - half, square_size, square_size)
      pen.stroke_rect(center.x - half, center.y - half, square_size, square_size)
    }
  }
}

fn paint_legs(pen: CanvasRenderingContext2D, frame: Frame) {
  lowest = List
    .filled_by(frame.columns, column => Square { column, row: frame.rows - 1 })
    .filter(square => frame.squares.has(square))

  // A draft needn't reach the bottom of the grid.
  if lowest.is_empty() { return }
  for (square, lean) in [(lowest[0], -14.0), (lowest[lowest.size - 1], 14.0)] {
    top = Spot { x: spot_of(square.center()).x, y: F64(frame.rows) * square_size }
    foot = Spot { x: top.x + lean, y: top.y + margin - 8.0 }
    sole = (Spot { ..foot, x: foot.x - 12.0 }, Spot { ..foot, x: foot.x + 12.0 })
    paint_bars(pen, [(top, foot), sole])
  }
}

fn paint_bars(pen: CanvasRenderingContext2D, bars: [(Spot, Spot)]) {
  pen.stroke_style = dark_steel
  for (from, to) in bars { line(pen, from, to, 6.0) }
  pen.stroke_style = steel
  for (from, to) in bars { line(pen, from, to, 3.0) }
}

// The sides of squares that have no square beyond them.
fn rim(frame: Frame) -> List<(Spot, Spot)> {
  var sides = List<(Spot, Spot)>()
  for square in frame.squares {
    center = spot_of(square.center())
    for (across, down) in [(1, 0), (-1, 0), (0, 1), (0, -1)] {
      beyond = Square { column: square.column + across, row: square.row + down }
      if frame.squares.has(beyond) { continue }
      sides.push(
        (corner(center, across + down, down + across), corner(center, across - down, down - across))
      )
    }
  }

  sides
}

fn corner(center: Spot, across: Int, down: Int) -> Spot {
  Spot { x: center.x + F64(across) * half, y: center.y + F64(down) * half }
}

fn paint_brace(pen: CanvasRenderingContext2D, center: Spot) {
  pen.stroke_style = steel
  line(pen, corner(center, -1, -1), corner(center, 1, 1), 1.5)
  line(pen, corner(center, 1, -1), corner(center, -1, 1), 1.5)
  pen.fill_style = dark_steel
  disc(pen, center, 12.0)
  pen.fill_style = "#e8e2cf"
  disc(pen, center, 10.0)
}
