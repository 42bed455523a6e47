// The canvas that shows the frame, with a button over each tie point.
import browser
import page
import ./cursor { Cursor }
import ./frame { tie_letter }
import ./game
import ./geometry { Heading, Point, degrees_per_step }
import ./gesture
import ./hand
import ./layout { Spot, margin, percent_box, picture_height, picture_width }
import ./picture
import ./pin { SteadyBoard }
import ./years

live width = picture_width(game.frame)
live height = picture_height(game.frame)

fn spot_under(event: PointerEvent) -> Spot {
  scale = @width / event.width
  Spot { x: event.x * scale - margin, y: event.y * scale - margin }
}

// A letter shrinks with the picture only so far, so it's measured. This is in millimeters.
fn letter_radius(event: PointerEvent) -> F64 {
  (page.rect(".tie")?.width else 0.0) / 2.0 * @width / event.width
}

fn press(event: PointerEvent) {
  // A finger's drag doesn't move the focus as a mouse's does, so the tabs would keep the arrow
  // keys.
  document.element("div.stage").focus(prevent_scroll: true)
  pin.note_position()
  gesture.start(event.id, spot_under(event), letter_radius(event))
}

pub view Board() {
  var can_grab = false

  <SteadyBoard class.grown={years.has_reef} style.--width={@width} style.--height={@height}>
    <canvas
      id="frame"
      role="img"
      aria-label="A frame of {gesture.preview_frame.squares.size} squares"
      class.can-draw={not game.can_plant}
      class.can-grab={@can_grab and game.can_plant}
      class.grabbing={gesture.drag is not none}
      on.pointerdown={if event.button == 0 { press(event) }}
      on.pointermove={
        gesture.move(event.id, spot_under(event))
        @can_grab = gesture.grip_under(spot_under(event), letter_radius(event)) is not none
      }
      on.pointerup={gesture.finish(event.id)}
      on.pointercancel={gesture.abandon()}
      on.mount={picture.repaint_on_resize(element)}
    ></canvas>
    if not game.can_plant { <Cursor/> }
    for tie, point in gesture.preview_frame.ties key point {
      <TiePoint tie={tie} point={point}/>
    }
  </SteadyBoard>
}

fn points_down(heading: Heading) -> Bool { 90 < heading * degrees_per_step < 270 }

// The pointer passes through these buttons to the canvas. They serve keyboards and screen readers.
view TiePoint(tie: Int, point: Point) {
  box = percent_box(game.frame, point)
  slot = gesture.preview_placement.slots[tie]
  state = slot.map(it => "{it.parent.title} at {it.heading * degrees_per_step}°") else "free"

  <button
    class="tie plain"
    class.inviting={slot is none and game.can_plant and hand.next_parent is not none}
    data-parent={slot?.parent.name}
    style.left="{box.x}%"
    style.top="{box.y}%"
    aria-label="Tie point {tie_letter(tie)}: {state}"
    on.click={hand.choose_tie(point)}
  >
    {tie_letter(tie)}
    if slot is some(cutting) {
      <small class.above={points_down(cutting.heading)}>{cutting.parent.title}</small>
    }
  </button>
}
