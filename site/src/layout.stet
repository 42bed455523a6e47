// Where things are in the picture, in millimeters from the frame's top left corner.
import math { tau }
import ./frame { Frame, square_side }
import ./geometry { Heading, Point, heading_count, millimeter }

// This much water shows on each side of the frame.
pub const margin = 56.0

pub const square_size = F64(square_side / millimeter)

pub data Spot { x: F64, y: F64 }

pub fn spot_of(point: Point) -> Spot {
  Spot { x: F64(point.x) / F64(millimeter), y: F64(point.y) / F64(millimeter) }
}

// `angle` is in radians, clockwise from straight up.
pub fn Spot.moved(self, angle: F64, distance: F64) -> Spot {
  Spot { x: @x + angle.sin() * distance, y: @y - angle.cos() * distance }
}

pub fn angle_of(heading: Heading) -> F64 { F64(heading) * tau / F64(heading_count) }

pub fn picture_width(frame: Frame) -> F64 { F64(frame.columns) * square_size + 2.0 * margin }

pub fn picture_height(frame: Frame) -> F64 { F64(frame.rows) * square_size + 2.0 * margin }
