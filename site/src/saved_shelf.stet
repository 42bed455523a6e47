// The browser's save of My frames.
import json
import storage
import ./blueprint { Blueprint }
import ./damage
import ./game
import ./kept { Kept }
import ./saved_progress
import ./shelf { Keeping, Renaming, Shelf }
import ./turns { Turn }

// This is apart from the progress, where a window that runs an older page can't drop it.
const storage_key = "coral-frame-made"

// Growing these frames again after another window's save would keep this one busy for seconds.
var known = Shelf()

live slot = storage.slot(
  storage_key,
  Shelf(),
  from_text: Shelf.read(_, known: @known),
  on.outside_change: game.catch_up(),
)

pub live frames = @slot.value.frames
pub live is_lost = damage.is_lost(@slot)
pub live lost_names = @slot.value.lost

task note_known_frames {
  restart on @frames

  @known = @slot.value
}

pub fn find(key: Str) -> Kept? { @slot.value.find(key) }

pub fn keep(turn: Turn, blueprint: Blueprint) -> Keeping {
  keeping = @slot.change(it => it.keep(blueprint))

  // Progress outlives a frame that's lost to damage, but a newly kept one starts with none.
  if keeping is :added(kept) { saved_progress.forget(turn, kept) }
  keeping
}

pub fn rename(_turn: Turn, kept: Kept, name: Str) -> Renaming {
  @slot.change(it => it.rename(kept.key(), name))
}

pub fn delete(turn: Turn, kept: Kept) {
  saved_progress.forget(turn, kept)
  @slot.change(it => it.delete(kept.key()))
}

pub fn read_again() { @slot.read_again() }

pub fn write_over_damage(_turn: Turn) {
  if @slot.is_unreadable or @lost_names is not none {
    _ = Storage.set(:local, storage_key, json.encode(@slot.value))
  }
}
