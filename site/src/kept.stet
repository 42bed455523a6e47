// One of My frames, whose name can change while everything else stays.
import format
import json { Json }
import unicode
import ./blueprint { Blueprint, codes_tell_frames_apart, name_flaw }
import ./level { Level }

// The blueprint that a frame is filed under never changes. Its key and its level come from that, so
// a new name can't disturb either. Other files only see the key, and the present name.
pub type Kept { filed: format.Flat<Blueprint>, new_name: Text? = none }

// Until it's renamed, a frame is saved just as its blueprint is.
pub Kept is Json

// A renamed frame is still filed under its old name. If that's kept again beside it, as from an old
// link, it's filed under a number, so that the two don't share their progress.
pub fn Kept.new(blueprint: Blueprint, beside: [Kept] = []) -> Kept {
  var filed = copy blueprint, number = 0
  while beside.any(it => it.filed.value == filed) {
    number += 1
    filed.name = "{number}"
  }

  Kept { filed: format.Flat(filed) }.named(blueprint.name)
}

// A frame is known by this, whatever it's called, and its progress is saved under it.
pub fn Kept.key(self) -> Text { @filed.value.key() }

pub fn Kept.name(self) -> Str { @new_name else @filed.value.name }

// The frame as the player knows it, which is what goes in a link.
pub fn Kept.blueprint(self) -> Blueprint { Blueprint { ..@filed.value, name: @name() } }

pub fn Kept.level(self) -> Level {
  claim result.key == @key()
  claim identical(result.frame, @blueprint().frame())
    and result.tested.slots == @blueprint().planting

  @filed.value.level() else panic("only a sound frame is kept")
}

pub fn Kept.named(self, name: Str) -> Kept {
  Kept { ..self, new_name: if name == @filed.value.name { none } else { Text(name) } }
}

pub fn Kept.is_sound(self) -> Bool {
  name = @name()
  unicode.trim(name) == name and name_flaw(name) is none and @filed.value.is_sound()
}

// They're different frames, and each has its own progress.
pub fn are_distinct(one: Kept, other: Kept) -> Bool {
  claim result == (one.blueprint() != other.blueprint() and one.key() != other.key())

  proof codes_tell_frames_apart(one.filed.value, other.filed.value)
  one.blueprint() != other.blueprint() and one.filed != other.filed
}

// Whatever a frame is renamed, its link gives a friend the same frame under that name.
pub proof fn link_follows_name(kept: Kept, name: Str) {
  spec sent = kept.named(name).blueprint()
  claim Blueprint.from_code(sent.code()) == Blueprint { ..kept.blueprint(), name }
  claim if kept.named(name).is_sound() { sent.is_sound() }
}
