// The browser's save of the player's progress, and the changes that are waiting to go into it.
import storage
import ./damage
import ./game
import ./kept { Kept }
import ./level { Level, Stars }
import ./placement { Placement }
import ./progress as save { Best, Progress }
import ./trial { Trial }
import ./turns { Turn, in_turn_or_on_closing }

live slot = storage.slot(
  "coral-frame",
  Progress(),
  from_text: Progress.read,
  on.outside_change: game.catch_up(),
)

pub live is_lost = damage.is_lost(@slot)
pub live reset_keys = @slot.value.reset

type Change =
  | chose(key: Text)
  | replanted(level: Level, before: Placement, after: Placement)
  | grew(trial: Trial, month: Int)

// These show at once, and are made to the newest save when this window's turn comes.
var unsaved: List<Change> = []
live current = with_changes(@slot.value, @unsaved)

pub fn last_place_key() -> Text { @current.last_level }

pub fn most_stars(key: Str) -> Stars { @current.most_stars(key) }

pub fn best(level: Level) -> Best? { @current.best(level) }

pub fn placement(level: Level) -> Placement { @current.placement(level) }

pub fn save_place(key: Str) { save_soon(:chose(key)) }

pub fn save_planting(level: Level, before: Placement, after: Placement) {
  save_soon(:replanted(level, before, after))
}

pub fn save_result(trial: Trial, month: Int) { save_soon(:grew(trial, month)) }

pub fn forget(_turn: Turn, kept: Kept) { @slot.change(it => it.forget(kept)) }

action save_soon(change: Change) {
  overlap if running

  @unsaved.push(change)
  await in_turn_or_on_closing(turn => save_changes(turn))
}

fn save_changes(turn: Turn) {
  if @unsaved.is_empty() { return }
  changes = replace(edit @unsaved, [])
  @slot.change(it => { it = with_changes(it, changes) })

  // Mending ends a notice for good, so it waits for the player to move on, by choosing a frame or
  // planting one. A result comes by itself as the years run out, when nobody may be watching.
  has_moved_on = changes.any(it => it is :chose(_) | :replanted(_, _, _))
  if has_moved_on { damage.mend(turn) }
}

fn with_changes(take progress: Progress, changes: [Change]) -> Progress {
  for change in changes {
    match change {
      :chose(key) => progress.last_level = key
      :replanted(level, before, after) => progress.replant(level, before, after)
      :grew(trial, month) => progress.keep_result(trial, month)
    }
  }

  progress
}
