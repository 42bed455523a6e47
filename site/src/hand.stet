// What the player has in hand: the chosen cutting on the frame, and the next from the basket.
import ./coral { Parent }
import ./game
import ./geometry { Point, turned }
import ./gesture
import ./layout { inward_heading }
import ./placement { Tied }
import ./workshop

var chosen_tie: Int? = none
var chosen_parent = Parent.rose

// A press on a free tie point takes a cutting at once, though it's only tied when that's let go.
live with_new_cutting =
  gesture.drag.map(it => it.with_new_cutting(game.placement)) else game.placement

// The tie point whose cutting the buttons and keys act on.
pub live selected = @with_new_cutting.taken_ties().first_where(tie => @chosen_tie == tie)
pub live selected_cutting = if @selected is some(tie) { @with_new_cutting.slots[tie] } else { none }

// The parent of the next cutting to be tied. When one runs out, the next takes over.
pub live next_parent = ([@chosen_parent] + game.parents).first_where(parent => spare(parent) > 0)

// Once the letters have changed, the chosen one may stand for another cutting.
task forget_choice {
  restart on game.frame.ties

  deselect()
}

// How many of this parent's cuttings are left in the basket.
pub fn spare(parent: Parent) -> Int { @with_new_cutting.spare(parent) }

pub fn pick_up(parent: Parent) { @chosen_parent = parent }

pub fn next_cutting(tie: Int) -> Tied? {
  Tied { parent: try @next_parent, heading: inward_heading(game.frame, tie) }
}

pub fn select(tie: Int) { @chosen_tie = tie }

pub fn deselect() { @chosen_tie = none }

// Selects a tie point, and ties the next cutting there if it's free.
pub fn choose_tie(point: Point) {
  game.interrupt()

  // It's gone, if only the abandoned stroke had made it.
  tie = game.frame.ties.find(point) else return
  if game.is_in_workshop { workshop.take_tool(:cuttings) }
  select(tie)
  cutting = next_cutting(tie) else return
  game.change(it => { it.tie(tie, cutting) })
}

pub fn turn_selected(steps: Int) {
  tie = @selected else return
  cutting = game.placement.slots[tie] else return
  game.change(it => it.aim(tie, turned(cutting.heading, steps)))
}

pub fn untie_selected() {
  tie = @selected else return
  cutting = @selected_cutting else return
  pick_up(cutting.parent)
  game.change(it => it.untie(tie))
}
