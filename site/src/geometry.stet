// Places and directions. They're all whole numbers, so a reef grows alike on every device.

// Positions are kept in thousandths of a millimeter.
pub const millimeter = 1000

pub const heading_count = 24
pub const degrees_per_step = 360 / heading_count

// x runs to the right, and y runs down.
pub data Point { x: Int, y: Int }

// A number of steps clockwise from straight up.
pub type Heading = Int where 0 <= it < heading_count

// The sine of each heading, in thousandths.
const sines = [
  0, 259, 500, 707, 866, 966, 1000, 966, 866, 707, 500, 259,
  0, -259, -500, -707, -866, -966, -1000, -966, -866, -707, -500, -259,
]

pub fn turned(heading: Heading, steps: Int) -> Heading {
  (heading + steps).floor_mod(heading_count)
}

// Straight up is toward a smaller y, and a quarter turn is six steps.
pub spec fn is_move(from: Point, to: Point, heading: Heading, millimeters: Int) -> Bool {
  to.x - from.x == millimeters * sines[heading]
    and from.y - to.y == millimeters * sines[(heading + 6) % 24]
}

pub fn Point.moved(self, heading: Heading, millimeters: Int) -> Point {
  claim is_move(self, result, heading, millimeters)

  cosine = sines[turned(heading, heading_count / 4)]
  Point { x: @x + sines[heading] * millimeters, y: @y - cosine * millimeters }
}

pub spec fn squared_distance(one: Point, other: Point) -> Int {
  (one.x - other.x) * (one.x - other.x) + (one.y - other.y) * (one.y - other.y)
}

pub fn Point.is_within(self, distance: Size, other: Point) -> Bool {
  claim result == (squared_distance(self, other) <= distance * distance)

  (across, down) = (@x - other.x, @y - other.y)

  // Most pairs are far apart, and squaring their large numbers is slow in a browser.
  if across.abs() > distance or down.abs() > distance { return false }
  across * across + down * down <= distance * distance
}
