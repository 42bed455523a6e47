// The canvas that shows the frame, with a button over each tie point.
import browser
import page
import ./drag { bottom_to_top }
import ./frame { tie_letter }
import ./game
import ./geometry { Heading, Point, degrees_per_step }
import ./gesture
import ./hand
import ./layout { Spot, margin, picture_height, picture_width, spot_of, square_size }
import ./paint/branches { paint_coral }
import ./paint/brush { fresh_pen }
import ./paint/marks { paint_marks }
import ./paint/mesh { paint_frame, paint_grid }
import ./paint/plan { paint_carried, paint_cutting }
import ./workshop
import ./years

live width = picture_width(game.frame)
live height = picture_height(game.frame)

var resizes = 0

// A press can rearrange the page, as when it ends a reef. If the picture moved under the pointer,
// that would count as a drag, so it's pinned where it was pressed.
var pressed_box: page.Rect? = none

live pinned = if gesture.is_under_way { @pressed_box } else { none }

// The page stays long enough to be scrolled this far, so that a press doesn't make it jump.
pub var held_scroll = 0.0

task release_scroll {
  run while @held_scroll > 0.0

  loop {
    await Window.wait_for(["scroll"])
    @held_scroll = min(@held_scroll, window.scroll_y)
  }
}

task repaint {
  restart on gesture.preview_frame,
    game.is_in_workshop,
    gesture.preview_placement,
    gesture.drag,
    hand.selected,
    years.has_reef,
    years.time,
    years.is_playing,
    @resizes

  await next_draw()
  canvas = document.element("canvas#frame")
  pen = fresh_pen(canvas, @width) else return
  pen.translate(margin, margin)
  if game.is_in_workshop { paint_grid(pen, gesture.preview_frame) }
  if years.reef is some(reef) and years.survey is some(survey) {
    paint_frame(pen, gesture.preview_frame, survey.covered)
    paint_coral(pen, reef.polyps, reef.contacts, years.time)
    paint_marks(pen, reef.contacts, years.time, years.is_playing)
  } else {
    paint_plan(pen)
  }
}

fn paint_plan(pen: CanvasRenderingContext2D) {
  frame = gesture.preview_frame
  paint_frame(pen, frame, none)
  for tie in bottom_to_top(gesture.preview_placement, hand.selected) {
    cutting = gesture.preview_placement.cutting(frame, tie) else continue
    paint_cutting(pen, frame, cutting, hand.selected == tie)
  }

  drag = gesture.drag else return
  carried = game.placement.cutting(frame, drag.grip.tie) else return
  if drag.grip.part == :knot and drag.reached is some(spot) { paint_carried(pen, carried, spot) }
}

fn spot_under(event: PointerEvent) -> Spot {
  scale = @width / event.width
  Spot { x: event.x * scale - margin, y: event.y * scale - margin }
}

// A letter shrinks with the picture only so far, so it's measured. This is in millimeters.
fn letter_radius(event: PointerEvent) -> F64 {
  (page.rect(".tie")?.width else 0.0) / 2.0 * @width / event.width
}

fn press(event: PointerEvent) {
  // A finger's drag doesn't move the focus as a mouse's does, so the tabs would keep the arrow
  // keys.
  document.element("div.stage").focus(prevent_scroll: true)
  @pressed_box = page.rect(".board")
  @held_scroll = window.scroll_y
  gesture.start(event.id, spot_under(event), letter_radius(event))
}

pub view Board() {
  var can_grab = false

  <div
    class="board"
    class.grown={years.has_reef}
    style.--width={@width}
    style.--height={@height}
    class.pinned={@pinned is not none}
    style.--left={@pinned?.x}
    style.--top={@pinned?.y}
    style.--across={@pinned?.width}
  >
    <canvas
      id="frame"
      role="img"
      aria-label="A frame of {gesture.preview_frame.squares.size} squares"
      class.can-draw={not game.can_plant}
      class.can-grab={@can_grab and game.can_plant}
      class.grabbing={gesture.drag is not none}
      on.pointerdown={if event.button == 0 { press(event) }}
      on.pointermove={
        gesture.move(event.id, spot_under(event))
        @can_grab = gesture.grip_under(spot_under(event), letter_radius(event)) is not none
      }
      on.pointerup={gesture.finish(event.id)}
      on.pointercancel={gesture.abandon()}
      on.mount={ResizeObserver(_ => @resizes += 1).observe(element)}
    ></canvas>
    if not game.can_plant { <Cursor/> }
    for tie, point in gesture.preview_frame.ties key point {
      <TiePoint tie={tie} point={point}/>
    }
  </div>
}

fn points_down(heading: Heading) -> Bool { 90 < heading * degrees_per_step < 270 }

// The pointer passes through these buttons to the canvas. They serve keyboards and screen readers.
view TiePoint(tie: Int, point: Point) {
  spot = spot_of(point)
  slot = gesture.preview_placement.slots[tie]
  state = slot.map(it => "{it.parent.title} at {it.heading * degrees_per_step}°") else "free"

  <button
    class="tie plain"
    class.inviting={slot is none and game.can_plant and hand.next_parent is not none}
    data-parent={slot?.parent.name}
    style.left="{100.0 * (spot.x + margin) / @width}%"
    style.top="{100.0 * (spot.y + margin) / @height}%"
    aria-label="Tie point {tie_letter(tie)}: {state}"
    on.click={hand.choose_tie(point)}
  >
    {tie_letter(tie)}
    if slot is some(cutting) {
      <small class.above={points_down(cutting.heading)}>{cutting.parent.title}</small>
    }
  </button>
}

fn steer_cursor(event: KeyEvent) {
  match event.key {
    "ArrowLeft" => workshop.move_cursor(-1, 0)
    "ArrowRight" => workshop.move_cursor(1, 0)
    "ArrowUp" => workshop.move_cursor(0, -1)
    "ArrowDown" => workshop.move_cursor(0, 1)
    else => return
  }

  event.prevent_default()
}

// This stands for the pointer on the workshop's grid, and only shows while it has the focus.
view Cursor() {
  square = workshop.cursor
  spot = spot_of(square.center())
  contents: Text = match gesture.preview_frame.ties.find(square.center()) {
    some(tie) => "tie point {tie_letter(tie)}"
    none => if gesture.preview_frame.squares.has(square) { "mesh" } else { "water" }
  }

  <div
    class="cursor"
    aria-live="polite"
    style.left="{100.0 * (spot.x + margin) / @width}%"
    style.top="{100.0 * (spot.y + margin) / @height}%"
    style.width="{100.0 * square_size / @width}%"
  >
    <button class="plain" on.keydown={steer_cursor(event)} on.click={workshop.press_cursor()}>
      <span class="sr-only">"Row {square.row + 1}, column {square.column + 1}: {contents}"</span>
    </button>
  </div>
}
