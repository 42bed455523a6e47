// The frame on show, and the player's changes to its planting.
import extra/undo
import widgets/toasts
import ./blueprint { Blueprint }
import ./coral { Parent }
import ./drag { Drag, Grip, grip_at }
import ./geometry { Point, turned }
import ./kept { Kept }
import ./layout { Spot, inward_heading }
import ./level { Level }
import ./levels { levels }
import ./placement { Placement, Tied }
import ./progress
import ./shelf { max_frames }
import ./trial { Trial }
import ./turns { Turn }
import ./workshop
import ./years

// This is none in the workshop, where the frame and its planting are the draft's.
pub var level = progress.last_level()
pub live level_index = levels.find_where(it => it.key == @level?.key)
pub live made = if @level is some(level) { progress.my_frame(level.key) } else { none }
pub live frame = @level?.frame else workshop.frame
pub live parents = @level?.parents() else Parent.all.list()

// The workshop's other tools change the mesh, and leave the cuttings alone.
pub live can_plant = @level is not none or workshop.tool == :cuttings

var level_placement = @level.map(it => progress.saved_placement(it))
var history = undo.History<Placement>.new()

pub live placement = @level_placement else workshop.placement
pub live can_undo = if @level is none { workshop.history.can_undo() } else { @history.can_undo() }
pub live can_redo = if @level is none { workshop.history.can_redo() } else { @history.can_redo() }

// A drag changes nothing until it's let go, so it's one step to undo, and leaves no trace if it's
// interrupted. Meanwhile `held` adds any cutting that its press ties, and `dragged` its move too.
pub var drag: Drag? = none
pub live held = @drag.map(it => it.with_new_cutting(@placement)) else @placement
live dragged = @drag.map(it => it.outcome(@frame, @held)) else @placement

// These are only for the picture. A stroke can change its letters, and a button would abandon that.
pub live shown_frame = workshop.stroked?.frame() else @frame
pub live shown = workshop.stroked.map(it => Placement.unlimited(it.slots())) else @dragged

var chosen_tie: Int? = none
var chosen_parent = Parent.rose

// The tie point whose cutting the buttons and keys act on.
pub live selected = @held.taken_ties().first_where(tie => @chosen_tie == tie)

// The parent of the next cutting to be tied. When one runs out, the next takes over.
pub live in_hand = ([@chosen_parent] + @parents).first_where(parent => @held.spare(parent) > 0)

// This is none until the five years are over.
pub live stars = years.verdict?.stars()

pub live best = if @level is some(level) { progress.best(level) } else { none }
pub live hint = @level?.next_hint(@placement)

// The planting on show is always the saved one, whichever window or button last changed it.
tested claim @level_placement == @level.map(it => progress.saved_placement(it))

// Whatever a button reads is the draft that it will act on, even while a stroke is under way.
tested claim if @level is none {
  @frame == workshop.draft.frame() and @placement.slots == workshop.draft.slots()
}

// The reef on show is always the one that this level's placement grows.
tested claim if years.trial is some(trial) {
  match @level {
    some(level) => trial.level.key == level.key and trial.placement == @placement
    none => trial.level.frame == @frame and trial.placement.slots == @placement.slots
  }
}

task keep_result {
  restart on years.verdict

  if @level is not none and years.trial is some(trial) and years.is_over {
    progress.save_result(trial, years.month)
  }
}

// Once the letters have changed, the chosen one may stand for another cutting.
task forget_choice {
  restart on @frame.ties

  @chosen_tie = none
}

pub fn open_level(chosen: Level) {
  if chosen.key != @level?.key { show(chosen) }
}

pub fn open_made(kept: Kept) {
  open_level(kept.as_filed().level() else panic("only a sound frame is kept"))
}

pub fn keep_and_open(turn: Turn, blueprint: Blueprint) {
  match progress.keep(turn, blueprint) {
    :added(kept) | :already_kept(kept) => open_made(kept)
    :full => refuse("My frames already holds {max_frames}. Delete one to make room for another.")
    :unsound => refuse("That link couldn't be read, since the workshop wouldn't keep its frame.")
  }
}

pub fn refuse(reason: Str) { toasts.show(reason, kind: :warning, duration: 0s) }

pub fn open_workshop() {
  if @level is not none { show(none) }
}

fn show(take chosen: Level?) {
  interrupt()
  @level_placement = chosen.map(it => progress.saved_placement(it))
  @level = chosen
  @history.clear()
  @chosen_tie = none

  // On a phone, the buttons that lead to the workshop or a made frame are far below the picture.
  if @level_index is none { Window.scroll_into_view("top") }
  progress.save_level(@level)
}

// Shows what another window has drawn, deleted or planted. The steps to undo would wipe that out.
pub fn catch_up() {
  workshop.catch_up()
  played = @level else return
  is_deleted = @level_index is none and @made is none
  if is_deleted { return open_level(levels[0]) }

  saved = progress.saved_placement(played)
  if saved == @placement { return }
  interrupt()
  @level_placement = saved
  @history.clear()
}

pub fn grow_or_replant() {
  was_planting = years.trial is none
  interrupt()
  if not was_planting or @placement.taken_ties().is_empty() { return }
  if @level is some(level) { return years.watch(Trial(level, @placement)) }

  // In the workshop, the player is the diver.
  tested = Placement.of(@placement.slots)
  years.watch(Trial(Level.made("", "", @frame, tested), tested))
}

pub fn pick_up(parent: Parent) { @chosen_parent = parent }

// Selects a tie point, and ties the cutting in hand there if it's free.
pub fn choose_tie(point: Point) {
  interrupt()

  // It's gone, if only the abandoned stroke had made it.
  tie = @frame.ties.find(point) else return
  if @level is none { workshop.take_tool(:cuttings) }
  @chosen_tie = tie
  cutting = next_cutting(tie) else return
  change(it => { it.tie(tie, cutting) })
}

fn next_cutting(tie: Int) -> Tied? {
  Tied { parent: try @in_hand, heading: inward_heading(@frame, tie) }
}

pub fn turn_selected(steps: Int) {
  tie = @selected else return
  cutting = @placement.slots[tie] else return
  change(it => it.aim(tie, turned(cutting.heading, steps)))
}

pub fn untie_selected() {
  tie = @selected else return
  cutting = @held.slots[tie] else return
  @chosen_parent = cutting.parent
  change(it => it.untie(tie))
}

pub fn take_hint() {
  tie = @hint else return
  played = @level else return
  @chosen_tie = tie
  change(it => played.follow_hint(edit it, tie))
}

fn empty_placement() -> Placement { Placement(@placement.basket, @placement.slots.size) }

pub fn clear() {
  empty = empty_placement()
  change(it => { it = empty })
}

pub fn bring_back_best() {
  planting = @best?.placement else return
  change(it => { it = planting })
}

pub fn undo_change() {
  if not @can_undo { return }
  interrupt()
  if @level is none { return workshop.undo_change() }
  var next = copy @placement
  @history.undo(edit next)
  save(next)
}

pub fn redo_change() {
  if not @can_redo { return }
  interrupt()
  if @level is none { return workshop.redo_change() }
  var next = copy @placement
  @history.redo(edit next)
  save(next)
}

// A grown reef shows no handles, so there only the tie points can be pressed.
pub fn grip_under(spot: Spot, letter_radius: F64) -> Grip? {
  with_handles = if years.trial is none { @dragged } else { empty_placement() }
  grip_at(@frame, with_handles, @selected, spot, letter_radius)
}

// A press on a free tie point ties a cutting there, and the rest of that drag aims it.
pub fn start_drag(pointer: Int, spot: Spot, letter_radius: F64) {
  if @drag is some(drag) and drag.pointer != pointer { return }
  grip = grip_under(spot, letter_radius) else return
  interrupt()
  @chosen_tie = grip.tie
  @drag = if @placement.slots[grip.tie] is none {
    Drag { pointer, grip: Grip { ..grip, part: :handle }, new_cutting: next_cutting(grip.tie) }
  } else {
    Drag { pointer, grip }
  }
}

pub fn move_drag(pointer: Int, spot: Spot) {
  if @drag is some(drag) and drag.pointer == pointer { @drag = Drag { ..drag, reached: spot } }
}

pub fn finish_drag(pointer: Int) {
  if @drag?.pointer != pointer { return }
  outcome = copy @dragged
  moved_to = outcome.taken_ties()
    .first_where(tie => @chosen_tie != tie and outcome.slots[tie] != @placement.slots[tie])
  if moved_to is some(tie) { @chosen_tie = tie }
  change(it => { it = outcome })
}

pub fn cancel_drag() {
  @drag = none
  workshop.cancel_stroke()
}

// Lets go of whatever is being dragged or turned.
pub fn put_down() {
  cancel_drag()
  @chosen_tie = none
}

fn change(make_change: fn(edit Placement)) {
  interrupt()
  var next = copy @placement
  if @level is none {
    make_change(edit next)
    workshop.change(it => it.replant(next.slots))
  } else {
    @history.change(edit next, make_change)
    save(next)
  }
}

fn save(after: Placement) {
  before = copy @placement
  @level_placement = after
  if after != before and @level is some(level) { progress.save_change(level, before, after) }
}

// Ends whatever relies on the frame and its planting staying as they are.
pub fn interrupt() {
  cancel_drag()
  years.rewind()
}
