// Paints a cutting that has just been tied, with a sketch of how it would grow by itself.
import browser
import math { tau }
import ../coral { Cutting, Polyp }
import ../drag { handle_of, handle_radius }
import ../frame { Frame }
import ../layout { Spot, angle_of, spot_of }
import ../reef { grow }
import ./branches { paint_coral }
import ./brush { disc, line, ring, shades }

// A cutting is drawn with this many months of growth, so that its direction shows.
const stub_months = 6

const rim_width = 1.2

pub fn paint_cutting(
  pen: CanvasRenderingContext2D,
  frame: Frame,
  cutting: Cutting,
  is_selected: Bool,
) {
  polyps = grow(frame, [cutting]).polyps
  pen.stroke_style = shades(cutting.parent).body
  pen.fill_style = shades(cutting.parent).light
  pen.global_alpha = if is_selected { 0.95 } else { 0.65 }
  paint_sketch(pen, polyps)
  pen.global_alpha = 1

  if is_selected {
    pen.stroke_style = "white"
    ring(pen, spot_of(cutting.at), 16.0, 1.5)
  }

  paint_coral(pen, polyps.filter(polyp => polyp.month <= stub_months), [], 30.0)
  paint_handle(pen, cutting)
}

// The handle's two arrowheads point the ways that it turns.
fn paint_handle(pen: CanvasRenderingContext2D, cutting: Cutting) {
  (center, angle) = (handle_of(cutting), angle_of(cutting.heading))
  pen.fill_style = shades(cutting.parent).dark
  disc(pen, center, handle_radius - rim_width / 2.0)
  pen.stroke_style = shades(cutting.parent).light
  ring(pen, center, handle_radius - rim_width / 2.0, rim_width)
  for side in [-1.0, 1.0] {
    point = center.moved(angle + side * tau / 4.0, 6.0)
    line(pen, point, center.moved(angle + side * tau / 7.0, 4.2), 1.2)
    line(pen, point, center.moved(angle + side * tau * 5.0 / 14.0, 4.2), 1.2)
    line(pen, point, center, 1.2)
  }
}

// Shows a knot on its way from its tie point to the pointer.
pub fn paint_carried(pen: CanvasRenderingContext2D, cutting: Cutting, pointer: Spot) {
  pen.stroke_style = shades(cutting.parent).light
  pen.set_line_dash([2, 6])
  line(pen, spot_of(cutting.at), pointer, 1.5)
  pen.fill_style = shades(cutting.parent).body
  disc(pen, pointer, 10.0)
}

// The lines are where its tips would go, and the dots are where they'd be at the end of each year.
fn paint_sketch(pen: CanvasRenderingContext2D, polyps: [Polyp]) {
  pen.line_width = 1.4
  pen.begin_path()
  for polyp in polyps {
    end = spot_of(polyp.at)
    start = end.moved(angle_of(polyp.heading), -F64(polyp.parent.pace))
    pen.move_to(start.x, start.y)
    pen.line_to(end.x, end.y)
  }

  pen.stroke()
  for polyp in polyps {
    if polyp.month % 12 == 0 { disc(pen, spot_of(polyp.at), 2.4) }
  }
}
