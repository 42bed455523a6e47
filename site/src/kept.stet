// One of My frames, whose name can change while everything else stays.
import format
import json { Json }
import unicode
import ./blueprint { Blueprint, name_flaw }

// The blueprint that a frame is filed under never changes. Its level and the key of its progress
// come from that, so a new name can't disturb either.
pub type Kept { filed: format.Flat<Blueprint>, new_name: Text? = none }

// Until it's renamed, a frame is saved just as its blueprint is.
pub Kept is Json

pub fn Kept.new(filed: Blueprint) -> Kept { Kept { filed: format.Flat(filed) } }

pub fn Kept.as_filed(self) -> read Blueprint { @filed.value }

pub fn Kept.key(self) -> Text { @filed.value.key() }

pub fn Kept.name(self) -> Str { @new_name else @filed.value.name }

// The frame as the player knows it, which is what goes in a link.
pub fn Kept.blueprint(self) -> Blueprint { Blueprint { ..@filed.value, name: @name() } }

pub fn Kept.named(self, name: Str) -> Kept {
  Kept { ..self, new_name: if name == @filed.value.name { none } else { Text(name) } }
}

pub fn Kept.is_sound(self) -> Bool {
  name = @name()
  unicode.trim(name) == name and name_flaw(name) is none and @filed.value.is_sound()
}

// Whatever a frame is renamed, its link gives a friend the same frame under that name.
pub proof fn link_follows_name(kept: Kept, name: Str) {
  spec sent = kept.named(name).blueprint()
  claim Blueprint.from_code(sent.code()) == Blueprint { ..kept.as_filed(), name }
  claim if kept.named(name).is_sound() { sent.is_sound() }
}
