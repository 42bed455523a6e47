const corner = Frame("#o#\no..")

test "a drawing gives the squares, and the tie points in reading order" {
  expect (corner.columns, corner.rows, corner.squares.size) == (3, 2, 4)
  expect corner.ties == [Point { x: 60_000, y: 20_000 }, Point { x: 20_000, y: 60_000 }]
}

test "a frame holds only the points on its mesh" {
  expect corner.holds(Point { x: 0, y: 0 })
  expect corner.holds(Point { x: 39_999, y: 79_999 })
  expect not corner.holds(Point { x: 40_000, y: 40_000 })
  expect not corner.holds(Point { x: -1, y: 0 })
}

fn is_one_piece(drawing: Str) -> Bool { Frame(drawing).is_one_piece() }

test is_one_piece {
  "#"             => true
  "#.#\n#.#\n#o#" => true
  "###\n#.#\n###" => true
  "#.\n.#"        => false
  ".#\n#."        => false
  "..#\n#.."      => false
  "#.#"           => false
  ".."            => false
}
