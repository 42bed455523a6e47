// Telling the player of damage to the three saves, and mending it.
import json { Json }
import storage
import widgets/toasts
import ./blueprint { Blueprint }
import ./level { made_prefix }
import ./saved_draft
import ./saved_progress
import ./saved_shelf
import ./turns { Turn }

// A window that's already open keeps what it has if a whole save is spoiled, and loses nothing.
pub fn is_lost<T: Json + Copy + Owned>(slot: storage.slot<T>) -> Bool {
  slot.is_unreadable and slot.found is none
}

live progress_notice: Text? = if saved_progress.is_lost {
  "The page couldn't read your saved progress, so every frame starts afresh."
} else {
  saved_progress.reset_keys.map(keys => reset_in_words(keys.filter_map(key => name_for(key))))
}

live shelf_notice: Text? = if saved_shelf.is_lost {
  "The page couldn't read My frames, so the list starts afresh."
} else {
  saved_shelf.lost_names.map(names => loss_in_words(names))
}

live draft_notice: Text? = if saved_draft.is_lost {
  "Your draft couldn't be read, so it starts afresh."
} else {
  none
}

live notices = [@progress_notice, @shelf_notice, @draft_notice].filter_map(notice => notice)
var reported: List<Text> = []

task watch_for_damage {
  restart on @notices

  report()
}

fn report() {
  for notice in @notices {
    if not @reported.has(notice) { toasts.show(notice, kind: :warning, duration: 0s) }
  }

  @reported = @notices
}

// Writes over damage that the player has been told of, so that its notice doesn't keep coming back.
// A slot only does that by itself when its value changes, as the progress just has.
pub fn mend(turn: Turn) {
  // A frozen window can miss another's save, such as the deletion of the frame that it's playing.
  saved_shelf.read_again()
  saved_draft.read_again()
  report()
  saved_shelf.write_over_damage(turn)
  saved_draft.write_over_damage()
}

fn name_for(key: Str) -> Text? {
  code = key.strip_prefix(made_prefix) else return Text(key)
  if saved_shelf.find(key) is some(kept) { kept.name() } else { Blueprint.from_code(code)?.name }
}

fn reset_in_words(reset: [Text]) -> Text {
  match reset {
    [] => "Part of your saved progress couldn't be read. The rest has been kept."
    [name] => "Your saved progress on {name} couldn't be read, so it starts afresh."
    else => "Your saved progress on these frames couldn't be read, so they start afresh: {reset.join(", ")}."
  }
}

fn loss_in_words(lost: [Text]) -> Text {
  match lost {
    [] => "A frame in My frames couldn't be read. The rest have been kept."
    [name] => "A frame in My frames couldn't be read, so it's been left out: {name}."
    else =>
      "These frames in My frames couldn't be read, so they've been left out: {lost.join(", ")}."
  }
}
