// Paints a cutting that has just been tied, with a sketch of how it would grow by itself.
import browser
import ../coral { Cutting, Polyp }
import ../frame { Frame }
import ../layout { angle_of, spot_of }
import ../reef { grow }
import ./branches { paint_coral }
import ./brush { disc, ring, shades }

// A cutting is drawn with this many months of growth, so that its direction shows.
const stub_months = 6

pub fn paint_cutting(
  pen: CanvasRenderingContext2D,
  frame: Frame,
  cutting: Cutting,
  is_selected: Bool,
) {
  polyps = grow(frame, [cutting]).polyps
  pen.stroke_style = shades(cutting.parent).body
  pen.fill_style = shades(cutting.parent).light
  pen.global_alpha = if is_selected { 0.95 } else { 0.6 }
  paint_sketch(pen, polyps)
  pen.global_alpha = 1

  if is_selected {
    pen.stroke_style = "white"
    ring(pen, spot_of(cutting.at), 16.0, 1.5)
  }

  paint_coral(pen, polyps.filter(polyp => polyp.month <= stub_months), [], 30.0)
}

// The lines are where its tips would go, and the dots are where they'd be at the end of each year.
fn paint_sketch(pen: CanvasRenderingContext2D, polyps: [Polyp]) {
  pen.line_width = 1.4
  pen.begin_path()
  for polyp in polyps {
    end = spot_of(polyp.at)
    start = end.moved(angle_of(polyp.heading), -F64(polyp.parent.pace))
    pen.move_to(start.x, start.y)
    pen.line_to(end.x, end.y)
  }

  pen.stroke()
  for polyp in polyps {
    if polyp.month % 12 == 0 { disc(pen, spot_of(polyp.at), 2.4) }
  }
}
