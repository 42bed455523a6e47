import ./coral { Cutting, Parent }
import ./frame { Frame }
import ./geometry { Heading, Point }
import ./level { Level }

pub const up = 0
pub const right = 6
pub const down = 12
pub const left = 18

// This is 600 millimeters each way.
pub const open_frame = Frame("###############\n".repeat(15))

// Two cuttings meet halfway along it, in month 9, and cover the three squares from one to the
// other.
pub const strip = Level("Strip", "", "#o#o#", [('A', :rose, right), ('B', :rose, left)])

// x and y are in millimeters.
pub fn cutting_at(parent: Parent, x: Int, y: Int, heading: Heading) -> Cutting {
  Cutting { parent, at: Point { x: x * 1000, y: y * 1000 }, heading }
}
