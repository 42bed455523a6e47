// The level that's being played, and the player's changes to it.
import extra/undo
import ./coral { Parent }
import ./drag { Drag, Grip, grip_at }
import ./geometry { turned }
import ./layout { Spot, inward_heading }
import ./level { Level }
import ./levels { levels }
import ./placement { Placement, Tied }
import ./progress
import ./trial { Trial }
import ./years

pub var level = progress.last_level()
pub live level_index = levels.find_where(it => it.name == @level.name)
pub live frame = @level.frame
pub live parents = @level.parents()

pub var placement = progress.saved_placement(@level)
pub var history = undo.History<Placement>.new()

// A drag changes nothing until it's let go, so it's one step to undo, and leaves no trace if it's
// interrupted. Meanwhile `held` adds any cutting that its press ties, and `shown` its move too.
pub var drag: Drag? = none
pub live held = @drag.map(it => it.with_new_cutting(@placement)) else @placement
pub live shown = @drag.map(it => it.outcome(@frame, @held)) else @placement

var chosen_tie: Int? = none
var chosen_parent = Parent.rose

// The tie point whose cutting the buttons and keys act on.
pub live selected = @held.taken_ties().first_where(tie => @chosen_tie == tie)

// The parent of the next cutting to be tied. When one runs out, the next takes over.
pub live in_hand =
  ([@chosen_parent] + @parents).first_where(parent => @held.spare(parent) > 0)

// This is none until the five years are over.
pub live stars = years.verdict?.stars()

pub live best = progress.best(@level)

// The planting on show is always the saved one, whichever window or button last changed it.
tested claim @placement == progress.saved_placement(@level)

// The reef on show is always the one that this level's placement grows.
tested claim if years.trial is some(trial) {
  trial.level.name == @level.name and trial.placement == @placement
}

task keep_result {
  restart on years.verdict

  if years.trial is some(trial) and years.is_over { progress.save_result(trial, years.month) }
}

pub fn open_level(chosen: Level) {
  if chosen.name == @level.name { return }
  interrupt()
  @level = chosen
  @placement = progress.saved_placement(@level)
  @history.clear()
  @chosen_tie = none
  progress.save_level(@level)
}

// Shows what another window has planted on this frame. The steps to undo would wipe that out.
pub fn catch_up() {
  saved = progress.saved_placement(@level)
  if saved == @placement { return }
  interrupt()
  @placement = saved
  @history.clear()
}

pub fn grow_or_replant() {
  was_planting = years.trial is none
  interrupt()
  if was_planting and not @placement.taken_ties().is_empty() {
    years.watch(Trial(@level, @placement))
  }
}

pub fn pick_up(parent: Parent) { @chosen_parent = parent }

// Selects a tie point, and ties the cutting in hand there if it's free.
pub fn choose_tie(tie: Int) {
  interrupt()
  @chosen_tie = tie
  cutting = next_cutting(tie) else return
  change(it => { it.tie(tie, cutting) })
}

fn next_cutting(tie: Int) -> Tied? {
  Tied { parent: try @in_hand, heading: inward_heading(@frame, tie) }
}

pub fn turn_selected(steps: Int) {
  tie = @selected else return
  cutting = @placement.slots[tie] else return
  change(it => it.aim(tie, turned(cutting.heading, steps)))
}

pub fn untie_selected() {
  tie = @selected else return
  cutting = @held.slots[tie] else return
  @chosen_parent = cutting.parent
  change(it => it.untie(tie))
}

pub fn take_hint() {
  tie = @level.next_hint(@placement) else return
  @chosen_tie = tie
  change(it => @level.follow_hint(edit it, tie))
}

pub fn clear() {
  empty = @level.empty_placement()
  change(it => { it = empty })
}

pub fn bring_back_best() {
  planting = @best?.placement else return
  change(it => { it = planting })
}

pub fn undo_change() {
  if not @history.can_undo() { return }
  interrupt()
  before = copy @placement
  @history.undo(edit @placement)
  save(before)
}

pub fn redo_change() {
  if not @history.can_redo() { return }
  interrupt()
  before = copy @placement
  @history.redo(edit @placement)
  save(before)
}

// A grown reef shows no handles, so there only the tie points can be pressed.
pub fn grip_under(spot: Spot) -> Grip? {
  with_handles = if years.trial is none { @shown } else { @level.empty_placement() }
  grip_at(@frame, with_handles, spot)
}

// A press on a free tie point ties a cutting there, and the rest of that drag aims it.
pub fn start_drag(pointer: Int, spot: Spot) {
  if @drag is some(drag) and drag.pointer != pointer { return }
  grip = grip_under(spot) else return
  interrupt()
  @chosen_tie = grip.tie
  @drag = if @placement.slots[grip.tie] is none {
    Drag { pointer, grip: Grip { ..grip, part: :handle }, new_cutting: next_cutting(grip.tie) }
  } else {
    Drag { pointer, grip }
  }
}

pub fn move_drag(pointer: Int, spot: Spot) {
  if @drag is some(drag) and drag.pointer == pointer { @drag = Drag { ..drag, reached: spot } }
}

pub fn finish_drag(pointer: Int) {
  if @drag?.pointer != pointer { return }
  outcome = copy @shown
  moved_to = outcome.taken_ties()
    .first_where(tie => @chosen_tie != tie and outcome.slots[tie] != @placement.slots[tie])
  if moved_to is some(tie) { @chosen_tie = tie }
  change(it => { it = outcome })
}

pub fn cancel_drag() { @drag = none }

fn change(make_change: fn(edit Placement)) {
  interrupt()
  before = copy @placement
  @history.change(edit @placement, make_change)
  save(before)
}

fn save(before: Placement) {
  if @placement != before { progress.save_change(@level, before, @placement) }
}

// Ends whatever relies on the placement staying as it is.
fn interrupt() {
  @drag = none
  years.rewind()
}
