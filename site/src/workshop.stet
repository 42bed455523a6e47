// The draft in the workshop, and the player's changes to its mesh and tie points.
import widgets/toasts
import ./blueprint { Blueprint, name_flaw, reef_flaws }
import ./draft { Draft, max_ties }
import ./frame { Frame, Square }
import ./game
import ./gesture
import ./hand
import ./mine
import ./placement { Placement }
import ./saved_draft
import ./stroke { Tool }
import ./turns { in_turn_or_on_closing }
import ./undoable { Undoable }
import ./years

pub var work = Undoable(saved_draft.draft)
pub live draft = @work.value
pub var tool = Tool.draw

pub live frame = @draft.frame()
pub live placement = Placement.unlimited(@draft.slots())

// Any change to the draft ends its reef, so a survey is always of the present mesh and planting.
live grown = if game.is_in_workshop and years.is_over { years.survey } else { none }
live flaws_of_reef = reef_flaws(@frame, @draft.slots(), @grown)

pub live flaws = name_flaw(saved_draft.name).map(it => [it] + @flaws_of_reef) else @flaws_of_reef

// The record that the draft would set, once its planting is fit to be the diver's.
pub live record = if @flaws_of_reef.is_empty() { @grown?.covered.size } else { none }

// The draft on show is always the saved one, whichever window last changed it.
tested claim @draft == saved_draft.draft

// Shows what another window has drawn. The steps to undo would wipe that out.
pub fn catch_up() {
  if @draft == saved_draft.draft { return }
  if game.is_in_workshop { game.interrupt() }
  @work = Undoable(saved_draft.draft)
}

pub fn start_from(model: Frame) {
  game.open_workshop()
  change(it => { it = Draft.of(model) else panic("every frame fits the grid") })
}

pub action keep() {
  skip if running

  blueprint = Blueprint.to_keep(saved_draft.name, @draft)
  await in_turn_or_on_closing(turn => mine.keep_and_open(turn, blueprint))
}

pub fn take_tool(chosen: Tool) {
  if chosen == @tool { return }
  gesture.abandon()
  hand.deselect()
  @tool = chosen
}

pub fn use_tool(square: Square) {
  if allows(square) { change(it => @tool.apply(edit it, square)) }
}

// Says why, if a tie point can't go in this square.
pub fn allows(square: Square) -> Bool {
  if @tool != :tie_points { return true }
  match @draft.at(square) {
    some(:water) => toasts.show("A tie point needs a square of mesh, so draw one first.")
    some(:mesh) if @draft.tie_count() == max_ties =>
      toasts.show("A frame has at most {max_ties} tie points.")
    else => return true
  }

  false
}

pub fn erase_all() {
  change(it => { it = Draft() })
}

pub fn change(make_change: fn(edit Draft)) { take_step(it => it.change(make_change)) }

pub fn take_step(step: fn(edit Undoable<Draft>)) {
  game.interrupt()
  before = copy @draft
  step(edit @work)
  if @draft != before { saved_draft.save(before, @draft) }
}
