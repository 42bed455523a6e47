// What the pointer is doing on the picture: dragging a cutting, or making a stroke with a tool.
// Neither changes anything until it's let go, so each is one step to undo, and leaves no trace if
// it's abandoned.
import ./drag { Drag, Grip, grip_at }
import ./game
import ./hand
import ./layout { Spot }
import ./placement { Placement }
import ./stroke { Stroke }
import ./workshop
import ./years

type Gesture = drag(Drag) | stroke(Stroke)

var current: Gesture? = none

// While a gesture lasts, every pointer is ignored but the one that began it.
var owner = 0

pub live is_under_way = @current is not none
pub live drag: Drag? = if @current is some(:drag(drag)) { drag } else { none }
live stroke: Stroke? = if @current is some(:stroke(stroke)) { stroke } else { none }

// What there would be if the pointer were let go now.
live placement_after_drag =
  @drag.map(it => it.outcome(game.frame, game.placement)) else game.placement

live draft_after_stroke = @stroke.map(it => it.outcome(workshop.draft))

// These are only for the picture. A stroke can change its letters, and a button would abandon that.
pub live preview_frame = @draft_after_stroke?.frame() else game.frame

pub live preview_placement =
  @draft_after_stroke.map(it => Placement.unlimited(it.slots())) else @placement_after_drag

// A grown reef shows no handles, so there only the tie points can be pressed.
pub fn grip_under(spot: Spot, letter_radius: F64) -> Grip? {
  with_handles = if years.has_reef { game.empty_placement() } else { @placement_after_drag }
  grip_at(game.frame, with_handles, hand.selected, spot, letter_radius)
}

pub fn start(pointer: Int, spot: Spot, letter_radius: F64) {
  if @is_under_way and pointer != @owner { return }
  @owner = pointer
  if game.can_plant { start_drag(spot, letter_radius) } else { start_stroke(spot) }
}

// A press on a free tie point ties a cutting there, and the rest of that drag aims it.
fn start_drag(spot: Spot, letter_radius: F64) {
  grip = grip_under(spot, letter_radius) else return
  game.interrupt()
  hand.select(grip.tie)
  @current = :drag(
    if game.placement.slots[grip.tie] is none {
      Drag { grip: Grip { ..grip, part: :handle }, new_cutting: hand.next_cutting(grip.tie) }
    } else {
      Drag { grip }
    }
  )
}

fn start_stroke(spot: Spot) {
  if spot.square() is some(square) and not workshop.allows(square) { return }
  game.interrupt()
  @current = :stroke(Stroke(workshop.tool, spot))
}

pub fn move(pointer: Int, spot: Spot) {
  if pointer != @owner { return }
  match edit @current {
    some(:drag(drag)) => drag.reached = spot
    some(:stroke(stroke)) => stroke.move_to(spot)
    none => {}
  }
}

pub fn finish(pointer: Int) {
  if pointer != @owner { return }
  match copy @current {
    some(:drag(drag)) => finish_drag(drag)
    some(:stroke(stroke)) => workshop.change(it => { it = stroke.outcome(it) })
    none => {}
  }
}

// A cutting that's carried to another tie point stays selected.
fn finish_drag(drag: Drag) {
  outcome = copy @placement_after_drag
  moved_to = outcome.taken_ties()
    .first_where(tie => tie != drag.grip.tie and outcome.slots[tie] != game.placement.slots[tie])
  if moved_to is some(tie) { hand.select(tie) }
  game.change(it => { it = outcome })
}

pub fn abandon() { @current = none }
