// Paints the water and the sand behind the frame. The units are the page's pixels.
import browser
import ../layout { Spot }
import ./brush { disc, line, scatter }

// `floor` is how far down the frame's feet stand.
pub data Scene { width: F64, height: F64, floor: F64 }

pub fn paint_seabed(pen: CanvasRenderingContext2D, scene: Scene) {
  pen.fill_style = fade(pen, 0.0, scene.floor, "#157f9c", "#083a58")
  pen.fill_rect(0, 0, scene.width, scene.height)
  paint_sunbeams(pen, scene)

  pen.fill_style = "#0a4a66"
  pen.stroke_style = "#0a4a66"
  paint_bank(pen, scene, scene.floor - 120.0, 26.0)
  paint_thickets(pen, scene, scene.floor - 90.0)
  pen.fill_style = fade(pen, scene.floor - 50.0, scene.floor + 160.0, "#4b8f97", "#1b5468")
  paint_bank(pen, scene, scene.floor - 42.0, 8.0)
  paint_grains(pen, scene)
}

fn fade(
  pen: CanvasRenderingContext2D,
  top: F64,
  bottom: F64,
  from: Str,
  to: Str,
) -> CanvasGradient {
  gradient = pen.create_linear_gradient(0, top, 0, bottom)
  gradient.add_color_stop(0, from)
  gradient.add_color_stop(1, to)
  gradient
}

fn paint_sunbeams(pen: CanvasRenderingContext2D, scene: Scene) {
  pen.fill_style = fade(pen, 0.0, scene.floor, "rgb(210 250 255 / 0.09)", "rgb(210 250 255 / 0)")
  for beam in 1..=12 {
    foot = scene.width * (1.3 * scatter(F64(beam)) - 0.1)
    pen.begin_path()
    pen.move_to(scene.width * 0.15, -scene.floor)
    pen.line_to(foot, scene.floor)
    pen.line_to(foot + 30.0 + 10.0 * F64(beam), scene.floor)
    pen.fill()
  }
}

fn paint_bank(pen: CanvasRenderingContext2D, scene: Scene, top: F64, swell: F64) {
  pen.begin_path()
  pen.move_to(0, scene.height)
  for step in 0..=100 {
    x = scene.width * F64(step) / 100.0
    pen.line_to(x, top + swell * ((x / 170.0 + swell).sin() + 0.4 * (x / 61.0).sin()))
  }

  pen.line_to(scene.width, scene.height)
  pen.fill()
}

fn paint_thickets(pen: CanvasRenderingContext2D, scene: Scene, ground: F64) {
  for thicket in 0..9 {
    luck = scatter(F64(thicket) + 40.0)
    root = Spot { x: (F64(thicket) + luck * 0.6) * max(scene.width / 9.0, 140.0), y: ground }
    paint_thicket(pen, root, luck * 0.5 - 0.25, 34.0 + 30.0 * luck)
  }
}

fn paint_thicket(pen: CanvasRenderingContext2D, root: Spot, angle: F64, length: F64) {
  if length < 15.0 { return }
  fork = root.moved(angle, length)
  line(pen, root, fork, length / 4.0)
  paint_thicket(pen, fork, angle - 0.25 - 0.4 * scatter(fork.x), length * 0.74)
  paint_thicket(pen, fork, angle + 0.25 + 0.4 * scatter(fork.y), length * 0.68)
}

fn paint_grains(pen: CanvasRenderingContext2D, scene: Scene) {
  pen.fill_style = "rgb(220 240 225 / 0.14)"
  for grain in 0..300 {
    seed = F64(grain)
    spot = Spot {
      x: scene.width * scatter(seed),
      y: scene.floor - 28.0 + 140.0 * scatter(seed + 0.3),
    }

    disc(pen, spot, 0.6 + 1.6 * scatter(seed + 0.6))
  }
}
