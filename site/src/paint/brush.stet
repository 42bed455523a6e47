// The strokes and colors that every part of the picture shares.
import browser
import math { tau }
import ../coral { Parent }
import ../layout { Spot }

pub data Shades { dark: Str, body: Str, light: Str }

pub table shades(parent: Parent) -> Shades {
  :rose   => Shades { dark: "#a82f55", body: "#ff6f8e", light: "#ffd0d6" }
  :gold   => Shades { dark: "#a8680f", body: "#ffbe3d", light: "#fff0bd" }
  :violet => Shades { dark: "#5b3bb5", body: "#a889ff", light: "#e4d9ff" }
  :mint   => Shades { dark: "#168a68", body: "#5ce8b0", light: "#d9fff0" }
}

pub fn line(pen: CanvasRenderingContext2D, from: Spot, to: Spot, width: F64) {
  pen.line_width = width
  pen.begin_path()
  pen.move_to(from.x, from.y)
  pen.line_to(to.x, to.y)
  pen.stroke()
}

pub fn disc(pen: CanvasRenderingContext2D, center: Spot, radius: F64) {
  pen.begin_path()
  pen.arc(center.x, center.y, radius, 0, tau)
  pen.fill()
}

pub fn ring(pen: CanvasRenderingContext2D, center: Spot, radius: F64, width: F64) {
  pen.line_width = width
  pen.begin_path()
  pen.arc(center.x, center.y, radius, 0, tau)
  pen.stroke()
}

// A number from 0 to 1 that looks random, but is always the same for the same seed.
pub fn scatter(seed: F64) -> F64 { fraction((seed * 12.9898).sin() * 43758.5453) }

pub fn fraction(number: F64) -> F64 { number - number.floor() }

// Wipes a canvas, gives it a pixel for each of the screen's, and makes it `units_across` wide.
pub fn fresh_pen(canvas: HTMLCanvasElement, units_across: F64) -> CanvasRenderingContext2D? {
  canvas.width = (F64(canvas.client_width) * window.device_pixel_ratio).round()
  canvas.height = (F64(canvas.client_height) * window.device_pixel_ratio).round()
  pen = try canvas.get_context("2d")
  scale = F64(canvas.width) / units_across
  pen.scale(scale, scale)
  pen.line_cap = :round
  pen.line_join = :round
  pen
}
