// Paints what moves in the water. Each thing's place is worked out from the time alone.
import browser
import ../layout { Spot }
import ./brush { disc, fraction, ring, scatter }
import ./seabed { Scene }

const fish_colors = ["#7fd3e6", "#f5d76e", "#58aef0", "#ff9d6b"]

// `count` needn't be whole, and the last fish fades in as it rises.
pub fn paint_shoal(pen: CanvasRenderingContext2D, scene: Scene, count: F64, seconds: F64) {
  for fish in 0..count.ceil().to_int_clamped(0, 100) {
    seed = F64(fish) + 1.0
    size = 0.55 + 0.7 * scatter(seed + 0.2)
    facing = if fish % 3 == 0 { -1.0 } else { 1.0 }
    crossing = scene.width + 100.0
    across = fraction(scatter(seed) + seconds * 30.0 * size / crossing) - 0.5
    depth = scene.floor * (0.14 + 0.72 * scatter(seed + 0.5)) + 12.0 * (seconds * 0.6 + seed).sin()

    pen.save()
    pen.translate(scene.width / 2.0 + facing * across * crossing, depth)
    pen.scale(facing * size, size)
    pen.global_alpha = min(count - F64(fish), 1.0) * size * 0.62
    paint_fish(pen, fish_colors[fish % fish_colors.size], 2.0 * (seconds * 7.0 + seed).sin())
    pen.restore()
  }
}

fn paint_fish(pen: CanvasRenderingContext2D, color: Str, flick: F64) {
  pen.fill_style = color
  pen.begin_path()
  pen.move_to(17, 0)
  pen.quadratic_curve_to(5, -15, -12, -1.5)
  pen.line_to(flick - 21.0, -8)
  pen.quadratic_curve_to(flick - 16.0, 0, flick - 21.0, 8)
  pen.line_to(-12, 1.5)
  pen.quadratic_curve_to(5, 13, 17, 0)
  pen.fill()
  pen.fill_style = "#06283a"
  disc(pen, Spot { x: 10.0, y: -1.5 }, 1.4)
}

pub fn paint_bubbles(pen: CanvasRenderingContext2D, scene: Scene, seconds: F64) {
  for bubble in 1..=14 {
    seed = F64(bubble) + 0.7
    risen = fraction(scatter(seed) + seconds / (14.0 + seed))
    x = scene.width * scatter(seed + 0.1) + 5.0 * (seconds * 1.5 + seed).sin()
    pen.stroke_style = "rgb(220 250 255 / {0.35 * risen})"
    ring(pen, Spot { x, y: scene.floor * (1.0 - risen) }, 1.5 + 3.5 * risen, 1.0)
  }
}
