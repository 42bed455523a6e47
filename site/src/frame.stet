// The steel mesh that cuttings are tied to.
import ./geometry { Point, millimeter }
import ./groups { Link, find_leaders }

pub const square_side = 40 * millimeter

pub data Square { column: Int, row: Int }

// A tie point is known by its position in `ties`.
pub data Frame { columns: Int, rows: Int, squares: Set<Square>, ties: List<Point> }

// Reads a drawing in which "#" is a square of mesh, and "o" is one that has a tie point.
pub fn Frame.new(drawing: Str) -> Frame {
  lines = drawing.lines()
  var frame = Frame { columns: 0, rows: lines.size, squares: Set(), ties: [] }
  for row, line in lines {
    frame.columns = max(frame.columns, line.size)
    for column, mark in line.bytes {
      square = Square { column, row }
      if mark is '#' | 'o' { frame.squares.add(square) }
      if mark == 'o' { frame.ties.push(square.center()) }
    }
  }

  frame
}

pub fn Frame.holds(self, point: Point) -> Bool {
  claim result == any square in @squares { lies_in(point, square) }

  @squares.has(square_at(point))
}

// Squares that touch only at a corner aren't joined.
pub fn Frame.is_one_piece(self) -> Bool {
  squares = @squares.keys()
  var links = List<Link>()
  for one, square in squares {
    for other, neighbor in squares {
      is_right = neighbor.column == square.column + 1 and neighbor.row == square.row
      is_below = neighbor.column == square.column and neighbor.row == square.row + 1
      if is_right or is_below { links.push(Link { one, other }) }
    }
  }

  leaders = find_leaders(squares.size, links)
  not leaders.is_empty() and leaders.all(leader => leader == leaders[0])
}

// A square is 40 millimeters each way, and includes its left and top edges.
pub spec fn lies_in(point: Point, square: Square) -> Bool {
  0 <= point.x - 40_000 * square.column < 40_000 and 0 <= point.y - 40_000 * square.row < 40_000
}

pub fn square_at(point: Point) -> Square {
  claim every square: Square { (square == result) == lies_in(point, square) }

  Square { column: point.x.floor_div(square_side), row: point.y.floor_div(square_side) }
}

pub fn Square.center(self) -> Point {
  Point { x: @column * square_side + square_side / 2, y: @row * square_side + square_side / 2 }
}

// Tie points are lettered from A, in reading order.
pub fn tie_letter(tie: Int) -> Text { "{Char(u8(tie) + 'A')}" }
