import ./coral { Cutting, Parent }
import ./frame { Frame }
import ./geometry { Heading, Point }

pub const up = 0
pub const right = 6
pub const down = 12
pub const left = 18

// This is 600 millimeters each way.
pub const open_frame = Frame("###############\n".repeat(15))

// x and y are in millimeters.
pub fn cutting_at(parent: Parent, x: Int, y: Int, heading: Heading) -> Cutting {
  Cutting { parent, at: Point { x: x * 1000, y: y * 1000 }, heading }
}
