// The browser's save of the draft and its name.
import json
import storage
import ./blueprint { Blueprint }
import ./damage
import ./draft { Draft }
import ./game

// This is apart from the progress, where a window that runs an older page can't drop it.
const storage_key = "coral-frame-draft"

live slot = storage.slot(
  storage_key,
  Blueprint.as_drawn("", Draft()),
  from_text: Blueprint.read_as_drawn,
  on.outside_change: game.catch_up(),
)

pub live name = @slot.value.name
pub live draft = @slot.value.draft() else panic("a saved draft is checked as it's read")
pub live is_lost = damage.is_lost(@slot)

pub fn save_name(name: Str) { @slot.change(it => it.name = name) }

// As with a planting, this only replaces the draft that was changed.
pub fn save(before: Draft, after: Draft) {
  @slot.change(it => {
    if it.draft() == before { it = Blueprint.as_drawn(it.name, after) }
  })
}

pub fn read_again() { @slot.read_again() }

pub fn write_over_damage() {
  if @slot.is_unreadable {
    _ = Storage.set(:local, storage_key, json.encode(@slot.value))
  }
}
