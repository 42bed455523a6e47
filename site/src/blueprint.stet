// A frame that a player has made, and what it takes to be kept.
import bytes { Bytes }
import codec
import json { Json }
import unicode
import ./coral { Parent }
import ./draft { Draft }
import ./frame { Frame }
import ./level { Level, made_prefix, survey_after_five_years }
import ./placement { Placement, Tied }
import ./survey { Survey }

pub const max_name_length = 30

// `drawing` has a line for each row, and `planting` a slot for each tie point. One of these may
// have come from anywhere, so it's checked before it becomes a draft or a level.
pub data Blueprint { name: Text, drawing: List<Text>, planting: List<Tied?> }
pub Blueprint is Json, Bytes

// Wherever on the grid a frame was drawn, it has the same blueprint.
pub fn Blueprint.to_keep(name: Str, draft: Draft) -> Blueprint {
  Blueprint { name: unicode.trim(name), drawing: draft.cropped_drawing(), planting: draft.slots() }
}

// A draft is saved just as it lies on the grid.
pub fn Blueprint.as_drawn(name: Str, draft: Draft) -> Blueprint {
  Blueprint { name, drawing: draft.drawing(), planting: draft.slots() }
}

pub fn Blueprint.read_as_drawn(text: Str) -> Blueprint? {
  found = try json.try_decode<Blueprint>(text)
  if Blueprint.as_drawn(found.name, try found.draft()) == found { found } else { none }
}

// The whole blueprint, in characters that can go in a link.
pub fn Blueprint.code(self) -> Text { codec.base64_url(bytes.encode(self)) }

pub fn Blueprint.from_code(code: Str) -> Blueprint? {
  bytes.try_decode<Blueprint>(try codec.from_base64_exact(code, codec.base64_url_safe))
}

// Two frames share their progress just when they're the same frame.
pub fn Blueprint.key(self) -> Text { made_prefix + @code() }

pub fn Blueprint.frame(self) -> Frame { Frame(@drawing.join("\n")) }

pub fn Blueprint.draft(self) -> Draft? {
  var draft = try Draft.of(@frame())
  if @planting.size != draft.tie_count() { return none }
  draft.replant(@planting)
  draft
}

pub type Flaw =
  | no_name
  | long_name
  | no_mesh
  | mesh_in_pieces
  | nothing_tied
  | lone_cutting(Parent)
  | not_grown
  | in_pieces(Parent)

pub fn name_flaw(name: Str) -> Flaw? {
  length = unicode.trim(name).char_count()
  if length == 0 { :no_name } else if length > max_name_length { :long_name } else { none }
}

// `grown` is the survey after five years, if they've passed.
pub fn reef_flaws(frame: Frame, planting: [Tied?], grown: Survey?) -> List<Flaw> {
  var flaws = List<Flaw>()
  if not frame.is_one_piece() {
    flaws.push(if frame.squares.is_empty() { :no_mesh } else { :mesh_in_pieces })
  }

  if planting.all(slot => slot is none) { flaws.push(:nothing_tied) }
  for parent in Parent.all {
    if planting.count(slot => slot?.parent == parent) == 1 { flaws.push(:lone_cutting(parent)) }
    if grown is some(survey) and survey.colony_count(parent) > 1 { flaws.push(:in_pieces(parent)) }
  }

  if grown is none { flaws.push(:not_grown) }
  flaws
}

// Whether the workshop would keep just this. The planting is grown again rather than believed.
pub fn Blueprint.is_sound(self) -> Bool {
  draft = @draft() else return false
  frame = @frame()
  if Blueprint.to_keep(@name, draft) != self or @planting.size != frame.ties.size { return false }

  grown = survey_after_five_years(frame, Placement.of(@planting))
  name_flaw(@name) is none and reef_flaws(frame, @planting, grown).is_empty()
}

pub fn Blueprint.level(self) -> Level? {
  if not @is_sound() { return none }
  Level.made(@key(), @name, @frame(), Placement.of(@planting))
}
