// What the browser remembers between visits.
import json
import storage
import widgets/toasts
import ./blueprint { Blueprint }
import ./draft { Draft }
import ./game
import ./kept { Kept }
import ./level { Level, Stars, made_prefix }
import ./placement { Placement }
import ./save { Best, Progress }
import ./shelf { Keeping, Renaming, Shelf }
import ./trial { Trial }
import ./turns { Turn, in_turn_or_on_closing }

// These are saved apart from the progress, where a window that runs an older page can't drop them.
const draft_key = "coral-frame-draft"
const shelf_key = "coral-frame-made"

live saved = storage.slot(
  "coral-frame",
  Progress(),
  from_text: Progress.read,
  on.outside_change: game.catch_up(),
)

live saved_draft = storage.slot(
  draft_key,
  Blueprint.as_drawn("", Draft()),
  from_text: Blueprint.read_as_drawn,
  on.outside_change: game.catch_up(),
)

// Growing these again after another window's save would keep this one busy for seconds.
var known_frames: List<Kept> = []

live saved_shelf = storage.slot(
  shelf_key,
  Shelf(),
  from_text: Shelf.read(_, known: @known_frames),
  on.outside_change: game.catch_up(),
)

task note_known_frames {
  restart on @my_frames

  @known_frames = @my_frames
}

type Change =
  | chose(key: Text)
  | replanted(level: Level, before: Placement, after: Placement)
  | grew(trial: Trial, month: Int)

// These show at once, and are made to the newest save when this window's turn comes.
var unsaved: List<Change> = []
live current = with_changes(@saved.value, @unsaved)

fn with_changes(take progress: Progress, changes: [Change]) -> Progress {
  for change in changes {
    match change {
      :chose(key) => progress.last_level = key
      :replanted(level, before, after) => progress.replant(level, before, after)
      :grew(trial, month) => progress.keep_result(trial, month)
    }
  }

  progress
}

action save_soon(change: Change) {
  overlap if running

  @unsaved.push(change)
  await in_turn_or_on_closing(turn => save_changes(turn))
}

fn save_changes(turn: Turn) {
  if @unsaved.is_empty() { return }
  changes = replace(edit @unsaved, [])
  @saved.change(it => { it = with_changes(it, changes) })
  if changes.any(it => it is not :grew(_, _)) { mend(turn) }
}

// A window that's already open keeps what it has if a whole save is spoiled, and loses nothing.
live progress_notice: Text? = if @saved.is_unreadable and @saved.found is none {
  "The page couldn't read your saved progress, so every frame starts afresh."
} else {
  @saved.value.reset.map(keys => damage_in_words(keys.filter_map(key => name_for(key))))
}

live shelf_notice: Text? = if @saved_shelf.is_unreadable and @saved_shelf.found is none {
  "The page couldn't read My frames, so the list starts afresh."
} else {
  @saved_shelf.value.lost.map(names => loss_in_words(names))
}

live draft_notice: Text? = if @saved_draft.is_unreadable and @saved_draft.found is none {
  "Your draft couldn't be read, so it starts afresh."
} else {
  none
}

live notices = [@progress_notice, @shelf_notice, @draft_notice].filter_map(notice => notice)
var reported: List<Text> = []

task watch_for_damage {
  restart on @notices

  report_damage()
}

fn report_damage() {
  for notice in @notices {
    if not @reported.has(notice) { toasts.show(notice, kind: :warning, duration: 0s) }
  }

  @reported = @notices
}

fn name_for(key: Str) -> Text? {
  code = key.strip_prefix(made_prefix) else return Text(key)
  if my_frame(key) is some(kept) { kept.name() } else { Blueprint.from_code(code)?.name }
}

fn loss_in_words(lost: [Text]) -> Text {
  match lost {
    [] => "A frame in My frames couldn't be read. The rest have been kept."
    [name] => "A frame in My frames couldn't be read, so it's been left out: {name}."
    else =>
      "These frames in My frames couldn't be read, so they've been left out: {lost.join(", ")}."
  }
}

fn damage_in_words(reset: [Text]) -> Text {
  match reset {
    [] => "Part of your saved progress couldn't be read. The rest has been kept."
    [name] => "Your saved progress on {name} couldn't be read, so it starts afresh."
    else => "Your saved progress on these frames couldn't be read, so they start afresh: {reset.join(", ")}."
  }
}

pub fn last_place_key() -> Text { @current.last_level }

pub fn most_stars(key: Str) -> Stars { @current.most_stars(key) }

pub fn best(level: Level) -> Best? { @current.best(level) }

pub fn saved_placement(level: Level) -> Placement { @current.placement(level) }

pub fn save_place(key: Str) { save_soon(:chose(key)) }

pub fn save_change(level: Level, before: Placement, after: Placement) {
  save_soon(:replanted(level, before, after))
}

pub fn save_result(trial: Trial, month: Int) { save_soon(:grew(trial, month)) }

pub live draft_name = @saved_draft.value.name
pub live draft = @saved_draft.value.draft() else panic("a saved draft is checked as it's read")

pub fn save_draft_name(name: Str) { @saved_draft.change(it => it.name = name) }

// As with a planting, this only replaces the draft that was changed.
pub fn save_draft(before: Draft, after: Draft) {
  @saved_draft.change(it => {
    if it.draft() == before { it = Blueprint.as_drawn(it.name, after) }
  })
}

pub live my_frames = @saved_shelf.value.frames

pub fn my_frame(key: Str) -> Kept? { @saved_shelf.value.find(key) }

pub fn keep(_turn: Turn, blueprint: Blueprint) -> Keeping {
  keeping = @saved_shelf.change(it => it.keep(blueprint))

  // Progress outlives a frame that's lost to damage, but a newly kept one starts with none.
  if keeping is :added(kept) { @saved.change(it => it.forget(kept.as_filed())) }
  keeping
}

pub fn rename(_turn: Turn, kept: Kept, name: Str) -> Renaming {
  @saved_shelf.change(it => it.rename(kept, name))
}

pub fn delete(_turn: Turn, kept: Kept) {
  @saved.change(it => it.forget(kept.as_filed()))
  @saved_shelf.change(it => it.delete(kept))
}

// Writes over damage that the player has been told of, so that its notice doesn't keep coming back.
// A slot wouldn't do that by itself until its value changed.
fn mend(_turn: Turn) {
  // A frozen window can miss another's save, such as the deletion of the frame that it's playing.
  @saved_shelf.read_again()
  @saved_draft.read_again()
  report_damage()
  if @saved_shelf.is_unreadable or @saved_shelf.value.lost is not none {
    _ = Storage.set(:local, shelf_key, json.encode(@saved_shelf.value))
  }

  if @saved_draft.is_unreadable {
    _ = Storage.set(:local, draft_key, json.encode(@saved_draft.value))
  }
}
