// My frames: the ones that a player has kept, and how that list may change.
import json { Json, RawJson }
import unicode
import ./blueprint { Blueprint, Flaw, name_flaw }
import ./kept { Kept, are_distinct }

pub const max_frames = 50

// Each frame's part of the save begins like this. In a name, the quotes would be escaped.
const opening = `{"name":`

// The newest frame comes first.
pub type Shelf {
  pub readonly frames: List<Kept> = [],
  // If the save was damaged, this has any lost frames' names.
  pub readonly lost: List<Text>? = none,
}
  claim @frames.size <= 50
  claim every later in 0..@frames.size {
    every earlier in 0..later { are_distinct(@frames[earlier], @frames[later]) }
  }
  claim every kept in @frames { kept.is_sound() }

pub data SavedShelf { frames: List<Kept> }
pub SavedShelf is Json

// However a shelf is decoded, it goes through `read`, which keeps its claims true.
pub Shelf is StandIn {
  fn stand_in(self) -> SavedShelf { SavedShelf { frames: @frames } }

  fn from_stand_in(take saved: SavedShelf) -> Shelf? { Shelf.read(json.encode(saved)) }
}

// A save whose frames haven't been read yet.
data Outline { frames: List<RawJson> }
Outline is Json

pub fn Shelf.new() -> Shelf { Shelf {} }

// Only a frame that can't be read, or couldn't have been kept, is left out. Finding that out
// means growing it, so those that are already on the `known` shelf aren't checked again.
pub fn Shelf.read(text: Str, known: Shelf = Shelf()) -> Shelf? {
  claim if result is some(shelf) {
    every kept in shelf.frames { kept.is_sound() }
  }

  outline = json.try_decode<Outline>(text)
  parts =
    outline?.frames.map(part => json.try_decode<Kept>(part.json())) else search_for_frames(text)
  if outline is none and parts.is_empty() { return none }

  var shelf = Shelf(), lost = List<Text>()
  for part in parts {
    found = part else continue
    if shelf.frames.has(found) { continue }
    is_new = shelf.frames.all(it => are_distinct(it, found))
    if is_new and shelf.frames.size < max_frames and (known.frames.has(found) or found.is_sound()) {
      shelf.frames.push(found)
    } else {
      lost.push(found.name())
    }
  }

  if outline is none or parts.has(none) or not lost.is_empty() { shelf.lost = lost }
  shelf
}

// A stray quote or brace in one frame stops the whole save from being JSON, but each of the others
// still runs from its opening to some closing brace.
fn search_for_frames(text: Str) -> List<Kept?> {
  text.split_text(opening).list()[1..].map(rest => {
    for at, byte in rest.bytes {
      if byte == '}' and json.try_decode<Kept>(opening + rest[..=at]) is some(found) {
        return some(found)
      }
    }

    none
  })
}

pub fn Shelf.find(self, key: Str) -> Kept? {
  claim every kept: Kept {
    (result == kept) == (@frames.has(kept) and kept.key() == key)
  }

  @frames.first_where(it => it.key() == key)
}

pub type Keeping = added(Kept) | already_kept(Kept) | full | unsound

pub fn Shelf.keep(edit self, blueprint: Blueprint) -> Keeping {
  spec is_kept = any kept in old @frames { kept.blueprint() == blueprint }
  claim (result is :already_kept(_)) == is_kept
  claim (result is :added(_)) == (not is_kept and blueprint.is_sound() and old @frames.size < 50)
  claim @frames == if result is :added(kept) { [kept] + old @frames } else { old @frames }
  claim if result is :added(kept) | :already_kept(kept) {
    @frames.has(kept) and kept.blueprint() == blueprint
  }

  // Whatever it's filed under, it won't be left out when the save is next read.
  claim if result is :added(kept) { kept.is_sound() }

  if @frames.first_where(it => it.blueprint() == blueprint) is some(kept) {
    return :already_kept(kept)
  }

  if not blueprint.is_sound() { return :unsound }
  if @frames.size >= max_frames { return :full }
  kept = Kept(blueprint, beside: @frames)
  @frames.insert(0, kept)
  :added(kept)
}

pub type Renaming = renamed | bad_name(Flaw) | already_kept | gone

// The frame may have gone, if another window has deleted it.
pub fn Shelf.rename(edit self, key: Str, typed: Str) -> Renaming {
  spec wanted = unicode.trim(typed)
  spec chosen = old @find(key)
  spec is_taken = chosen is some(kept) and any other in old @frames {
    other != kept and other.blueprint() == Blueprint { ..kept.blueprint(), name: wanted }
  }

  claim (result == :renamed)
    == (chosen is not none and 1 <= wanted.char_count() <= 30 and not is_taken)
  claim if result != :renamed or chosen?.name() == wanted { identical(self, old self) }

  claim @frames.size == old @frames.size
  claim every i, was in old @frames {
    if result == :renamed and was.key() == key {
      @frames[i].blueprint() == Blueprint { ..was.blueprint(), name: wanted }
    } else {
      @frames[i] == was
    }
  }

  // No frame loses its place, its level, or the key to its progress.
  claim every i, was in old @frames {
    @frames[i].key() == was.key() and identical(@frames[i].level(), was.level())
  }

  // No new name gets a frame left out when the save is next read.
  claim every i, was in old @frames {
    if was.is_sound() { @frames[i].is_sound() }
  }

  at = @frames.find_where(it => it.key() == key) else return :gone
  if name_flaw(typed) is some(flaw) { return :bad_name(flaw) }
  name = unicode.trim(typed)
  if name == @frames[at].name() { return :renamed }

  renamed = @frames[at].named(name)
  if @frames.any(it => it.blueprint() == renamed.blueprint()) { return :already_kept }
  @frames[at] = renamed
  :renamed
}

pub fn Shelf.delete(edit self, key: Str) {
  claim every other: Kept {
    @frames.has(other) == (other.key() != key and old @frames.has(other))
  }

  @frames.retain(it => it.key() != key)
}
