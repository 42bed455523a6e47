// Where things are in the picture, in millimeters from the frame's top left corner.
import math { tau }
import ./frame { Frame, Square, square_side }
import ./geometry { Heading, Point, heading_count, millimeter, turned }

// This much water shows on each side of the frame.
pub const margin = 56.0

pub const square_size = F64(square_side / millimeter)

pub data Spot { x: F64, y: F64 }

pub fn spot_of(point: Point) -> Spot {
  Spot { x: F64(point.x) / F64(millimeter), y: F64(point.y) / F64(millimeter) }
}

// `angle` is in radians, clockwise from straight up.
pub fn Spot.moved(self, angle: F64, distance: F64) -> Spot {
  Spot { x: @x + angle.sin() * distance, y: @y - angle.cos() * distance }
}

pub fn Spot.distance_to(self, other: Spot) -> F64 { (@x - other.x).hypot(@y - other.y) }

// `share` goes from 0 at this spot to 1 at the other.
pub fn Spot.toward(self, other: Spot, share: F64) -> Spot {
  Spot { x: @x + (other.x - @x) * share, y: @y + (other.y - @y) * share }
}

pub fn Spot.square(self) -> Square? {
  column = try (@x / square_size).floor().to_int()
  row = try (@y / square_size).floor().to_int()
  Square { column, row }
}

pub fn Spot.is_on(self, frame: Frame) -> Bool {
  @square() is some(square) and frame.squares.has(square)
}

pub fn angle_of(heading: Heading) -> F64 { F64(heading) * tau / F64(heading_count) }

pub fn picture_width(frame: Frame) -> F64 { F64(frame.columns) * square_size + 2.0 * margin }

pub fn picture_height(frame: Frame) -> F64 { F64(frame.rows) * square_size + 2.0 * margin }

// The middle of a square and its width, as percentages of the picture's width and height.
pub data PercentBox { x: F64, y: F64, width: F64 }

// Places the square around a point, for an element that lies over the picture.
pub fn percent_box(frame: Frame, middle: Point) -> PercentBox {
  spot = spot_of(middle)
  PercentBox {
    x: 100.0 * (spot.x + margin) / picture_width(frame),
    y: 100.0 * (spot.y + margin) / picture_height(frame),
    width: 100.0 * square_size / picture_width(frame),
  }
}

// The heading that points most nearly from one spot to the other.
pub fn heading_toward(from: Spot, to: Spot) -> Heading {
  turns = (to.x - from.x).atan2(from.y - to.y) / tau
  turned(0, (turns * F64(heading_count)).round().to_int_clamped(-heading_count, heading_count))
}

// A new cutting starts out facing the middle of the frame.
pub fn inward_heading(frame: Frame, tie: Int) -> Heading {
  middle = Spot {
    x: F64(frame.columns) * square_size / 2.0,
    y: F64(frame.rows) * square_size / 2.0,
  }

  heading_toward(spot_of(frame.ties[tie]), middle)
}
