// The steel mesh that cuttings are tied to.
import ./geometry { Point, millimeter }
import ./groups { Link, are_connected, find_leaders }

pub const square_side = 40 * millimeter

pub data Square { column: Int, row: Int }

// A tie point is known by its position in `ties`.
pub data Frame { columns: Int, rows: Int, squares: Set<Square>, ties: List<Point> }

// Reads a drawing in which "#" is a square of mesh, and "o" is one that has a tie point.
pub fn Frame.new(drawing: Str) -> Frame {
  lines = drawing.lines()
  var frame = Frame { columns: 0, rows: lines.size, squares: Set(), ties: [] }
  for row, line in lines {
    frame.columns = max(frame.columns, line.size)
    for column, mark in line.bytes {
      square = Square { column, row }
      if mark is '#' | 'o' { frame.squares.add(square) }
      if mark == 'o' { frame.ties.push(square.center()) }
    }
  }

  frame
}

pub fn Frame.holds(self, point: Point) -> Bool {
  claim result == any square in @squares { lies_in(point, square) }

  @squares.has(square_at(point))
}

pub fn Frame.is_one_piece(self) -> Bool {
  spec links = shared_sides(@squares.keys())
  claim result == (@squares.size > 0 and every i in 0..@squares.size { are_connected(links, 0, i) })

  leaders = find_leaders(@squares.size, shared_sides(@squares.keys()))
  not leaders.is_empty() and leaders.all(leader => leader == leaders[0])
}

// Squares that touch only at a corner aren't joined.
spec fn share_a_side(one: Square, other: Square) -> Bool {
  (one.row == other.row and one.column - other.column is 1 | -1)
    or (one.column == other.column and one.row - other.row is 1 | -1)
}

fn shared_sides(squares: [Square]) -> List<Link> {
  claim every link in result {
    0 <= link.one < squares.size
      and 0 <= link.other < squares.size
      and share_a_side(squares[link.one], squares[link.other])
  }

  claim every one, square in squares {
    every other, neighbor in squares {
      if share_a_side(square, neighbor) { result.has(Link { one, other }) }
    }
  }

  var links = List<Link>()
  for one, square in squares {
    for other, neighbor in squares {
      apart = (square.column - neighbor.column).abs() + (square.row - neighbor.row).abs()
      if apart == 1 { links.push(Link { one, other }) }
    }
  }

  links
}

// A square is 40 millimeters each way, and includes its left and top edges.
pub spec fn lies_in(point: Point, square: Square) -> Bool {
  0 <= point.x - 40_000 * square.column < 40_000 and 0 <= point.y - 40_000 * square.row < 40_000
}

pub fn square_at(point: Point) -> Square {
  claim every square: Square { (square == result) == lies_in(point, square) }

  Square { column: point.x.floor_div(square_side), row: point.y.floor_div(square_side) }
}

pub fn Square.center(self) -> Point {
  Point { x: @column * square_side + square_side / 2, y: @row * square_side + square_side / 2 }
}

// Tie points are lettered from A, in reading order.
pub fn tie_letter(tie: Int) -> Text { "{Char(u8(tie) + 'A')}" }
