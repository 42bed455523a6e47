// The keyboard's stand-in for the pointer, on the workshop's grid.
import ./draft { grid_columns, grid_rows }
import ./frame { Square, tie_letter }
import ./gesture
import ./layout { percent_box }
import ./workshop

var square = Square { column: grid_columns / 2, row: grid_rows / 2 }

fn move(across: Int, down: Int) {
  next = Square { column: @square.column + across, row: @square.row + down }
  if workshop.draft.at(next) is not none { @square = next }
}

fn steer(event: KeyEvent) {
  match event.key {
    "ArrowLeft" => move(-1, 0)
    "ArrowRight" => move(1, 0)
    "ArrowUp" => move(0, -1)
    "ArrowDown" => move(0, 1)
    else => return
  }

  event.prevent_default()
}

// This only shows while it has the focus.
pub view Cursor() {
  frame = gesture.preview_frame
  box = percent_box(frame, @square.center())
  contents: Text = match frame.ties.find(@square.center()) {
    some(tie) => "tie point {tie_letter(tie)}"
    none => if frame.squares.has(@square) { "mesh" } else { "water" }
  }

  <div
    class="cursor"
    aria-live="polite"
    style.left="{box.x}%"
    style.top="{box.y}%"
    style.width="{box.width}%"
  >
    <button class="plain" on.keydown={steer(event)} on.click={workshop.use_tool(@square)}>
      <span class="sr-only">"Row {@square.row + 1}, column {@square.column + 1}: {contents}"</span>
    </button>
  </div>
}
