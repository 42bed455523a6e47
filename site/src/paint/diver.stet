// Paints the diver, who hovers beside the frame with whatever is left in the basket.
import browser
import ../coral { Parent }
import ../layout { Spot }
import ./brush { disc, fraction, line, ring, shades }

const wetsuit = "#06283a"
const gear = "#e9b45c"

pub fn paint_diver(pen: CanvasRenderingContext2D, hips: Spot, basket: [Parent], seconds: F64) {
  pen.save()
  pen.translate(hips.x, hips.y + 4.0 * (seconds * 0.8).sin())
  kick = 0.2 * (seconds * 1.4).sin()
  paint_leg(pen, -0.85 + kick)
  paint_leg(pen, -1.15 - kick)
  paint_body(pen)
  paint_basket(pen, basket)
  for breath in 0..4 {
    risen = fraction(seconds / 4.0 + F64(breath) * 0.13)
    pen.stroke_style = "rgb(220 250 255 / {0.6 * (1.0 - risen)})"
    ring(pen, at(64.0 + 4.0 * (risen * 9.0).sin(), 4.0 - 90.0 * risen), 1.5 + 3.0 * risen, 1.0)
  }

  pen.restore()
}

fn at(x: F64, y: F64) -> Spot { Spot { x, y } }

fn paint_leg(pen: CanvasRenderingContext2D, angle: F64) {
  knee = at(0.0, 0.0).moved(angle - 0.35, 27.0)
  ankle = knee.moved(angle + 0.25, 25.0)
  pen.stroke_style = gear
  for fan in [-0.15, 0.0, 0.15] { line(pen, ankle, ankle.moved(angle + fan, 24.0), 5.0) }
  pen.stroke_style = wetsuit
  line(pen, at(0.0, 0.0), knee, 13.0)
  line(pen, knee, ankle, 9.0)
}

fn paint_body(pen: CanvasRenderingContext2D) {
  (shoulder, elbow, hand) = (at(34.0, 16.0), at(38.0, 40.0), at(54.0, 54.0))
  pen.stroke_style = gear
  line(pen, at(8.0, -11.0), at(34.0, 1.0), 11.0)
  pen.stroke_style = wetsuit
  line(pen, at(2.0, 1.0), shoulder, 19.0)
  line(pen, shoulder, elbow, 8.0)
  line(pen, elbow, hand, 7.0)
  pen.fill_style = wetsuit
  disc(pen, at(53.0, 17.0), 10.0)
  pen.stroke_style = "#9fe6f5"
  line(pen, at(57.0, 17.0), at(62.0, 19.0), 7.0)
}

fn paint_basket(pen: CanvasRenderingContext2D, basket: [Parent]) {
  pen.stroke_style = "#c79a62"
  ring(pen, at(54.0, 70.0), 15.0, 2.0)
  for i, parent in basket {
    lean = (F64(i) + 0.5) / F64(basket.size) - 0.5
    root = at(54.0 + 28.0 * lean, 76.0)
    fork = root.moved(lean, 9.0)
    pen.stroke_style = shades(parent).body
    line(pen, root, fork, 3.0)
    for side in [-0.6, 0.6] { line(pen, fork, fork.moved(lean + side, 6.0), 2.4) }
  }

  pen.stroke_style = "#c79a62"
  for row in [0.0, 1.0, 2.0, 3.0] {
    line(pen, at(38.0 + row, 76.0 + 4.0 * row), at(70.0 - row, 76.0 + 4.0 * row), 3.4)
  }
}
