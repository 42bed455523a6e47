import math { tau }

const origin = Point { x: 0, y: 0 }

expect turned(23, 2) == 1
expect turned(0, -1) == 23

test "a move agrees with trigonometry" {
  heading = each(0..24)
  angle = F64(heading) * tau / 24.0
  point = origin.moved(heading, 1)
  expect F64(point.x) == (1000.0 * angle.sin()).round()
  expect F64(point.y) == (-1000.0 * angle.cos()).round()
}

test "a point at exactly the distance is within it" {
  expect origin.is_within(5, Point { x: 3, y: -4 })
  expect not origin.is_within(5, Point { x: 4, y: -4 })
}
