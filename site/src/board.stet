// The canvas that shows the frame.
import browser
import ./layout { margin, picture_height, picture_width }
import ./levels { levels }
import ./paint/branches { paint_coral }
import ./paint/brush { fresh_pen }
import ./paint/mesh { paint_frame }
import ./reef { grow }
import ./survey { Survey }

const level = levels[7]

fn paint(canvas: HTMLCanvasElement) {
  pen = fresh_pen(canvas, picture_width(level.frame)) else return
  reef = grow(level.frame, level.tested.cuttings(level.frame))
  pen.translate(margin, margin)
  paint_frame(pen, level.frame, Survey(reef, 60).covered)
  paint_coral(pen, reef.polyps, reef.contacts, 60.0)
}

pub view Board() {
  <div class="board" style.--shape={picture_width(level.frame) / picture_height(level.frame)}>
    <canvas id="frame" role="img" aria-label="The frame" on.mount={paint(element)}></canvas>
  </div>
}
