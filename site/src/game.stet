// The level that's being played, and the player's changes to it.
import extra/undo
import ./coral { Parent }
import ./geometry { turned }
import ./layout { inward_heading }
import ./levels { levels }
import ./placement { Placement, Tied }

pub var level_index = 0
pub live level = levels[@level_index]

pub var placement = levels[0].empty_placement()
pub var history = undo.History<Placement>.new()

var chosen_tie: Int? = none
var chosen_parent = Parent.rose

// The tie point whose cutting the buttons and keys act on.
pub live selected = @placement.taken_ties().first_where(tie => @chosen_tie == tie)

// The parent of the next cutting to be tied. When one runs out, the next takes over.
pub live in_hand =
  ([@chosen_parent] + @level.parents()).first_where(parent => @placement.spare(parent) > 0)

pub fn pick_up(parent: Parent) { @chosen_parent = parent }

// Selects a tie point, and ties the cutting in hand there if it's free.
pub fn choose_tie(tie: Int) {
  @chosen_tie = tie
  parent = @in_hand else return
  cutting = Tied { parent, heading: inward_heading(@level.frame, tie) }
  change(it => { it.tie(tie, cutting) })
}

pub fn turn_selected(steps: Int) {
  tie = @selected else return
  cutting = @placement.slots[tie] else return
  change(it => it.aim(tie, turned(cutting.heading, steps)))
}

pub fn untie_selected() {
  tie = @selected else return
  cutting = @placement.slots[tie] else return
  @chosen_parent = cutting.parent
  change(it => it.untie(tie))
}

pub fn clear() {
  empty = @level.empty_placement()
  change(it => { it = empty })
}

pub fn undo_change() { @history.undo(edit @placement) }

pub fn redo_change() { @history.redo(edit @placement) }

fn change(make_change: fn(edit Placement)) { @history.change(edit @placement, make_change) }
