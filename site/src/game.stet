// Where the player is, the frame that's on show there, and the changes to its planting.
import ./coral { Parent }
import ./draft { GrownDraft }
import ./gesture
import ./hand
import ./level { Level }
import ./levels { levels }
import ./placement { Placement }
import ./saved_progress
import ./saved_shelf
import ./trial { Trial }
import ./undoable { Direction, Undoable }
import ./workshop
import ./years

// A level is one of the eight, or one of My frames. The workshop holds its own draft, since those
// steps to undo last while a level is played.
pub type Place = workshop | playing(level: Level, planting: Undoable<Placement>)

// This is saved in place of a level's key, and no level has it.
const workshop_key = "workshop"

pub var place = last_place()
pub live is_in_workshop = @place is :workshop

live place_key = if @place is :playing(level, _) { level.key } else { workshop_key }
pub live level_index = levels.find_where(it => it.key == @place_key)
pub live made = if @level_index is none { saved_shelf.find(@place_key) } else { none }

// Each of the eight has its name for its key.
pub live level_name: Text = if @made is some(kept) { kept.name() } else { @place_key }

pub live frame = if @place is :playing(level, _) { level.frame } else { workshop.frame }
pub live parents = if @place is :playing(level, _) { level.parents() } else { Parent.all.list() }

pub live placement = match @place {
  :workshop => workshop.placement
  :playing(_, planting) => planting.value
}

// The workshop's other tools change the mesh, and leave the cuttings alone.
pub live can_plant = not @is_in_workshop or workshop.tool == :cuttings

// This is none until the five years are over.
pub live stars = years.verdict?.stars()

pub live best = if @place is :playing(level, _) { saved_progress.best(level) } else { none }
pub live hint = if @place is :playing(level, _) { level.next_hint(@placement) } else { none }

// The planting on show is always the saved one, whichever window or button last changed it.
tested claim if @place is :playing(level, _) { @placement == saved_progress.placement(level) }

// No window stays on a frame that has been deleted.
tested claim @is_in_workshop or @level_index is not none or @made is not none

// Whatever a button reads is the draft that it will act on, even while a stroke is under way.
tested claim if @is_in_workshop {
  @frame == workshop.draft.frame() and @placement.slots == workshop.draft.slots()
}

// The reef on show is always the one that the planting on show grows.
tested claim match years.growth {
  some(:trial(trial)) => trial.level.key == @place_key and trial.placement == @placement
  some(:draft(grown)) => @is_in_workshop and grown.draft == workshop.draft
  none => true
}

task keep_result {
  restart on years.verdict

  if years.trial is some(trial) and years.is_over { saved_progress.save_result(trial, years.month) }
}

fn playing(level: Level) -> Place { :playing(level, Undoable(saved_progress.placement(level))) }

fn last_place() -> Place {
  key = saved_progress.last_place_key()
  if key == workshop_key { return :workshop }
  playing(
    levels.first_where(it => it.key == key) else (saved_shelf.find(key)?.level() else levels[0])
  )
}

pub fn open_level(level: Level) {
  if level.key != @place_key { go_to(playing(level)) }
}

pub fn open_workshop() {
  if not @is_in_workshop { go_to(:workshop) }
}

fn go_to(take chosen: Place) {
  interrupt()
  @place = chosen
  hand.deselect()

  // On a phone, the buttons that lead to the workshop or a made frame are far below the picture.
  if @level_index is none { Window.scroll_into_view("top") }
  saved_progress.save_place(@place_key)
}

// Shows what another window has drawn, deleted or planted. The steps to undo would wipe that out.
pub fn catch_up() {
  workshop.catch_up()
  :playing(level, planting) = @place else return
  is_deleted = @level_index is none and @made is none
  if is_deleted { return open_level(levels[0]) }

  if saved_progress.placement(level) == planting.value { return }
  interrupt()
  @place = playing(level)
}

pub fn grow_or_replant() {
  had_reef = years.has_reef
  interrupt()
  if had_reef or @placement.taken_ties().is_empty() { return }
  match @place {
    :workshop => years.watch(:draft(GrownDraft(workshop.draft)))
    :playing(level, planting) => years.watch(:trial(Trial(level, planting.value)))
  }
}

pub fn take_hint() {
  tie = @hint else return
  :playing(level, _) = @place else return
  hand.select(tie)
  change(it => level.follow_hint(edit it, tie))
}

pub fn empty_placement() -> Placement { Placement(@placement.basket, @placement.slots.size) }

pub fn clear() {
  empty = empty_placement()
  change(it => { it = empty })
}

pub fn bring_back_best() {
  planting = @best?.placement else return
  change(it => { it = planting })
}

pub fn can_retrace(direction: Direction) -> Bool {
  match @place {
    :workshop => workshop.work.can_retrace(direction)
    :playing(_, planting) => planting.can_retrace(direction)
  }
}

pub fn retrace(direction: Direction) {
  if not can_retrace(direction) { return }
  if @is_in_workshop { return workshop.take_step(it => it.retrace(direction)) }
  take_step(it => it.retrace(direction))
}

pub fn change(make_change: fn(edit Placement)) {
  if not @is_in_workshop { return take_step(it => it.change(make_change)) }
  var next = copy @placement
  make_change(edit next)
  workshop.change(it => it.replant(next.slots))
}

fn take_step(step: fn(edit Undoable<Placement>)) {
  interrupt()
  before = copy @placement
  if edit @place is :playing(_, planting) { step(edit planting) }
  if @place is :playing(level, _) and @placement != before {
    saved_progress.save_planting(level, before, @placement)
  }
}

// Ends whatever relies on the frame and its planting staying as they are.
pub fn interrupt() {
  gesture.abandon()
  years.rewind()
}
