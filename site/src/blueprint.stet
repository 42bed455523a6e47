// A frame that a player has made, and what it takes to be kept.
import bytes { Bytes }
import codec
import json { Json }
import unicode
import ./coral { Parent }
import ./draft { Draft }
import ./frame { Frame }
import ./level { Level, made_prefix, survey_after_five_years }
import ./placement { Placement, Tied }
import ./reef { grow }
import ./survey { Survey, group_count }
import ./trial { Trial, Verdict }

pub const max_name_length = 30

// `drawing` has a line for each row, and `planting` a slot for each tie point. One of these may
// have come from anywhere, so it's checked before it becomes a draft or a level.
pub data Blueprint { name: Text, drawing: List<Text>, planting: List<Tied?> }
pub Blueprint is Json, Bytes

// Wherever on the grid a frame was drawn, it has the same blueprint.
pub fn Blueprint.to_keep(name: Str, draft: Draft) -> Blueprint {
  Blueprint { name: unicode.trim(name), drawing: draft.cropped_drawing(), planting: draft.slots() }
}

// A draft is saved just as it lies on the grid.
pub fn Blueprint.as_drawn(name: Str, draft: Draft) -> Blueprint {
  Blueprint { name, drawing: draft.drawing(), planting: draft.slots() }
}

pub fn Blueprint.read_as_drawn(text: Str) -> Blueprint? {
  found = try json.try_decode<Blueprint>(text)
  if Blueprint.as_drawn(found.name, try found.draft()) == found { found } else { none }
}

// The whole blueprint, in characters that can go in a link.
pub fn Blueprint.code(self) -> Text { codec.base64_url(bytes.encode(self)) }

pub fn Blueprint.from_code(code: Str) -> Blueprint? {
  bytes.try_decode<Blueprint>(try codec.from_base64_exact(code, codec.base64_url_safe))
}

pub fn Blueprint.key(self) -> Text { made_prefix + @code() }

// A link gives back just the frame that it was made from, and two frames share their progress only
// if they're the same frame.
pub proof fn codes_tell_frames_apart(one: Blueprint, other: Blueprint) {
  claim Blueprint.from_code(one.code()) == one
  claim if one.key() == other.key() { one == other }
}

pub fn Blueprint.frame(self) -> Frame { Frame(@drawing.join("\n")) }

pub fn Blueprint.draft(self) -> Draft? {
  var draft = try Draft.of(@frame())
  if @planting.size != draft.tie_count() { return none }
  draft.replant(@planting)
  draft
}

pub type Flaw =
  | no_name
  | long_name
  | no_mesh
  | mesh_in_pieces
  | nothing_tied
  | lone_cutting(Parent)
  | not_grown
  | in_pieces(Parent)

pub fn name_flaw(name: Str) -> Flaw? {
  length = unicode.trim(name).char_count()
  if length == 0 { :no_name } else if length > max_name_length { :long_name } else { none }
}

// `grown` is the survey after five years, if they've passed.
pub fn reef_flaws(frame: Frame, planting: [Tied?], grown: Survey?) -> List<Flaw> {
  claim result.is_empty()
    == (frame.is_one_piece()
      and (any slot in planting { slot is not none })
      and grown is some(survey)
      and every parent: Parent {
        planting.count(slot => slot?.parent == parent) != 1 and survey.colony_count(parent) <= 1
      })

  var flaws = List<Flaw>()
  if not frame.is_one_piece() {
    flaws.push(if frame.squares.is_empty() { :no_mesh } else { :mesh_in_pieces })
  }

  if planting.all(slot => slot is none) { flaws.push(:nothing_tied) }
  for parent in Parent.all {
    if planting.count(slot => slot?.parent == parent) == 1 { flaws.push(:lone_cutting(parent)) }
    if grown is some(survey) and survey.colony_count(parent) > 1 { flaws.push(:in_pieces(parent)) }
  }

  if grown is none { flaws.push(:not_grown) }
  flaws
}

// Whether the workshop would keep just this. The planting is grown again rather than believed.
pub fn Blueprint.is_sound(self) -> Bool {
  spec reef = grow(@frame(), Placement.of(@planting).cuttings(@frame()))
  claim if result {
    1 <= unicode.trim(@name).char_count() <= 30
      and @frame().is_one_piece()
      and @planting.size == @frame().ties.size <= 16
      and (any slot in @planting { slot is not none })
      and every parent: Parent {
        @planting.count(slot => slot?.parent == parent) != 1 and group_count(reef, 60, parent) <= 1
      }
  }

  draft = @draft() else return false
  frame = @frame()
  if Blueprint.to_keep(@name, draft) != self or @planting.size != frame.ties.size { return false }

  grown = survey_after_five_years(frame, Placement.of(@planting))
  name_flaw(@name) is none and reef_flaws(frame, @planting, grown).is_empty()
}

pub fn Blueprint.level(self) -> Level? {
  claim (result is not none) == @is_sound()
  claim if result is some(level) {
    level.key == @key()
      and identical(level.frame, @frame())
      and level.tested.slots == @planting
      and level.tested.is_complete()
  }

  // No frame is given that can't be won.
  claim if result is some(level) {
    again = Trial(level, level.tested)
    Survey(again.reef, 60).covered.size == level.record
      and again.verdict(60) == Verdict.matched_the_diver
  }

  if not @is_sound() { return none }
  level = Level.made(@key(), @frame(), Placement.of(@planting))
  spec again = Trial(level, level.tested)
  prove every parent: Parent { group_count(again.reef, 60, parent) <= 1 }
  prove every parent: Parent {
    again.reef.cuttings.count(it => it.parent == parent)
      == level.tested.basket.count(it => it == parent)
  }

  prove every parent in level.tested.basket { Survey(again.reef, 60).colony_count(parent) == 1 }
  level
}
