// A frame that's being drawn on the workshop's grid.
import ./frame { Frame, Square }
import ./placement { Placement, Tied }
import ./reef { Reef, grow }

pub const grid_columns = 17
pub const grid_rows = 13
pub const max_ties = 16

// A tie point is in a square of mesh, and a cutting is on a tie point, so each goes when that does.
pub type Cell = water | mesh | tie(Tied?)

table Cell.mark(self) -> Str {
  :water  => "."
  :mesh   => "#"
  :tie(_) => "o"
}

// The cells are in reading order.
pub type Draft { cells: List<Cell> }
  claim @cells.size == 17 * 13
  claim @cells.count(cell => cell is :tie(_)) <= 16

pub fn Draft.new() -> Draft {
  Draft { cells: List.filled(grid_columns * grid_rows, Cell.water) }
}

// Puts a frame's mesh and tie points in the middle of the grid. This is none if they don't fit.
pub fn Draft.of(frame: Frame) -> Draft? {
  if frame.columns > grid_columns or frame.rows > grid_rows { return none }
  if frame.ties.size > max_ties { return none }

  (left, top) = ((grid_columns - frame.columns) / 2, (grid_rows - frame.rows) / 2)
  var draft = Draft()
  for square in frame.squares {
    moved = Square { column: square.column + left, row: square.row + top }
    draft.draw(moved)
    if frame.ties.has(square.center()) { draft.toggle_tie(moved) }
  }

  draft
}

fn position(square: Square) -> Int? {
  is_on_grid = 0 <= square.column < grid_columns and 0 <= square.row < grid_rows
  if is_on_grid { square.row * grid_columns + square.column } else { none }
}

// This is none beyond the grid's edges.
pub fn Draft.at(self, square: Square) -> Cell? { @cells[try position(square)] }

pub fn Draft.tie_count(self) -> Int { @cells.count(cell => cell is :tie(_)) }

spec fn changes_only(before: Draft, after: Draft, square: Square) -> Bool {
  every other: Square { other == square or after.at(other) == before.at(other) }
}

pub fn Draft.draw(edit self, square: Square) {
  claim changes_only(old self, self, square)
  claim @at(square) == old @at(square).map(cell => if cell == :water { Cell.mesh } else { cell })

  at = position(square) else return
  if @cells[at] == :water { @cells[at] = :mesh }
}

pub fn Draft.erase(edit self, square: Square) {
  claim changes_only(old self, self, square)
  claim @at(square) == old @at(square).map(_ => Cell.water)

  at = position(square) else return
  @cells[at] = :water
}

// Removes a square's tie point, or adds one if it's mesh and there's one to spare.
pub fn Draft.toggle_tie(edit self, square: Square) {
  claim changes_only(old self, self, square)
  claim match old @at(square) {
    some(:tie(_)) => @at(square) == Cell.mesh
    some(:mesh) if old @tie_count() < 16 => @at(square) == Cell.tie(none)
    else => identical(self, old self)
  }

  at = position(square) else return
  match @cells[at] {
    :tie(_) => @cells[at] = :mesh
    :mesh if @tie_count() < max_ties => @cells[at] = :tie(none)
    else => {}
  }
}

// What's at each tie point, in the order of their letters.
pub fn Draft.slots(self) -> List<Tied?> {
  var slots = List<Tied?>()
  for cell in @cells {
    if cell is :tie(slot) { slots.push(slot) }
  }

  slots
}

pub fn Draft.replant(edit self, slots: [Tied?]) {
  require slots.size == @tie_count()

  // The mesh and the tie points stay where they are.
  claim every i, cell in old @cells { @cells[i].mark() == cell.mark() }

  var tie = 0
  for at in 0..@cells.size {
    if @cells[at] is not :tie(_) { continue }
    @cells[at] = :tie(slots[tie])
    tie += 1
  }
}

// The whole grid, a row at a time, as a Frame reads it.
pub fn Draft.drawing(self) -> List<Text> {
  List.filled_by(grid_rows, row => {
    @cells.chunk(row, grid_columns).map(cell => Text(cell.mark())).join("")
  })
}

// The same, without the grid's empty edges.
pub fn Draft.cropped_drawing(self) -> List<Text> {
  squares = @frame().squares
  (columns, rows) = (squares.map(it => it.column), squares.map(it => it.row))
  (some(left), some(right), some(top), some(bottom)) =
    (columns.min(), columns.max(), rows.min(), rows.max()) else return []
  @drawing()[top..=bottom].map(line => Text(line[left..=right]))
}

pub fn Draft.frame(self) -> Frame { Frame(@drawing().join("\n")) }

// A draft that's been left to grow. It gets no verdict, since its maker is the diver.
pub type GrownDraft { pub readonly draft: Draft, pub readonly reef: Reef }
  claim identical(
    @reef,
    grow(@draft.frame(), Placement.of(@draft.slots()).cuttings(@draft.frame())),
  )

pub fn GrownDraft.new(draft: Draft) -> GrownDraft {
  frame = draft.frame()
  GrownDraft { draft, reef: grow(frame, Placement.of(draft.slots()).cuttings(frame)) }
}
