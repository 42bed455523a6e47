// Paints the frame's canvas, whenever what it shows or its size has changed.
import browser
import ./drag { bottom_to_top }
import ./game
import ./gesture
import ./hand
import ./layout { margin, picture_width }
import ./paint/branches { paint_coral }
import ./paint/brush { fresh_pen }
import ./paint/marks { paint_marks }
import ./paint/mesh { paint_frame, paint_grid }
import ./paint/plan { paint_carried, paint_cutting }
import ./years

var resizes = 0

pub fn repaint_on_resize(canvas: HTMLCanvasElement) {
  ResizeObserver(_ => @resizes += 1).observe(canvas)
}

task repaint {
  restart on gesture.preview_frame,
    gesture.preview_placement,
    gesture.drag,
    game.is_in_workshop,
    hand.selected,
    years.has_reef,
    years.time,
    years.is_playing,
    @resizes

  await next_draw()
  frame = gesture.preview_frame
  pen = fresh_pen(document.element("canvas#frame"), picture_width(frame)) else return
  pen.translate(margin, margin)
  if game.is_in_workshop { paint_grid(pen, frame) }
  if years.reef is some(reef) and years.survey is some(survey) {
    paint_frame(pen, frame, survey.covered)
    paint_coral(pen, reef.polyps, reef.contacts, years.time)
    paint_marks(pen, reef.contacts, years.time, years.is_playing)
  } else {
    paint_plan(pen)
  }
}

fn paint_plan(pen: CanvasRenderingContext2D) {
  (frame, placement) = (gesture.preview_frame, gesture.preview_placement)
  paint_frame(pen, frame, none)
  for tie in bottom_to_top(placement, hand.selected) {
    cutting = placement.cutting(frame, tie) else continue
    paint_cutting(pen, frame, cutting, hand.selected == tie)
  }

  drag = gesture.drag else return
  carried = game.placement.cutting(frame, drag.grip.tie) else return
  if drag.grip.part == :knot and drag.reached is some(spot) { paint_carried(pen, carried, spot) }
}
