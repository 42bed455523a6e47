// My frames: the ones that a player has kept, and how that list may change.
import json { Json, RawJson }
import ./blueprint { Blueprint }

pub const max_frames = 50

// Each frame's part of the save begins like this. In a name, the quotes would be escaped.
const opening = `{"name":`

// The newest frame comes first.
pub type Shelf {
  pub readonly frames: List<Blueprint> = [],
  // If the save was damaged, this has any lost frames' names.
  pub readonly lost: List<Text>? = none,
}
  claim @frames.size <= 50
  // allow(slow-guard): there are at most 50.
  claim every later in 0..@frames.size {
    every earlier in 0..later { @frames[earlier] != @frames[later] }
  }

pub Shelf is Json { skip lost }

// A save whose frames haven't been read yet.
data Outline { frames: List<RawJson> }
Outline is Json

pub fn Shelf.new() -> Shelf { Shelf {} }

// Only a frame that can't be read, or couldn't have been kept, is left out.
pub fn Shelf.read(text: Str) -> Shelf? {
  claim if result is some(shelf) {
    every kept in shelf.frames { kept.is_sound() }
  }

  outline = json.try_decode<Outline>(text)
  parts = outline?.frames.map(part => json.try_decode<Blueprint>(part.json()))
    else search_for_frames(text)
  if outline is none and parts.is_empty() { return none }

  var shelf = Shelf(), lost = List<Text>()
  for part in parts {
    found = part else continue
    if shelf.frames.has(found) { continue }
    if shelf.frames.size < max_frames and found.is_sound() {
      shelf.frames.push(found)
    } else {
      lost.push(found.name)
    }
  }

  if outline is none or parts.has(none) or not lost.is_empty() { shelf.lost = lost }
  shelf
}

// A stray quote or brace in one frame stops the whole save from being JSON, but each of the others
// still runs from its opening to some closing brace.
fn search_for_frames(text: Str) -> List<Blueprint?> {
  text.split_text(opening).list()[1..].map(rest => {
    for at, byte in rest.bytes {
      if byte == '}' and json.try_decode<Blueprint>(opening + rest[..=at]) is some(found) {
        return some(found)
      }
    }

    none
  })
}

pub fn Shelf.find(self, key: Str) -> Blueprint? { @frames.first_where(it => it.key() == key) }

pub type Keeping = added | already_kept | full | unsound

pub fn Shelf.keep(edit self, blueprint: Blueprint) -> Keeping {
  claim (result == :already_kept) == old @frames.has(blueprint)
  claim (result == :added)
    == old (not @frames.has(blueprint) and blueprint.is_sound() and @frames.size < 50)
  claim @frames == if result == :added { [blueprint] + old @frames } else { old @frames }

  if @frames.has(blueprint) { return :already_kept }
  if not blueprint.is_sound() { return :unsound }
  if @frames.size >= max_frames { return :full }
  @frames.insert(0, blueprint)
  :added
}

pub fn Shelf.delete(edit self, blueprint: Blueprint) {
  claim every other: Blueprint {
    @frames.has(other) == (other != blueprint and old @frames.has(other))
  }

  @frames.retain(it => it != blueprint)
}
