// What's saved of a player's work, and how it may change.
import json { Json }
import ./level { Level, Stars }
import ./placement { Placement, Tied }

data Attempt { slots: List<Tied?> = [], most_stars: Stars = 0 }
Attempt is Json

// Levels are saved by name, so that they can be reordered.
pub type Progress { pub last_level: Text = "", attempts: Map<Text, Attempt> = Map() }
pub Progress is Json

pub fn Progress.new() -> Progress { Progress {} }

pub fn Progress.read(text: Str) -> Progress? { json.try_decode<Progress>(text) }

pub fn Progress.most_stars(self, level: Level) -> Stars {
  @attempts.get(level.name)?.most_stars else 0
}

// The saved cuttings are tied afresh, which drops any that the level has no room for.
pub fn Progress.placement(self, level: Level) -> Placement {
  var placement = level.empty_placement()
  attempt = @attempts.get(level.name) else return placement
  for tie, slot in attempt.slots {
    if tie < placement.slots.size and slot is some(cutting) { placement.tie(tie, cutting) }
  }

  placement
}

// A frozen window can miss another's save, so this only replaces the planting that was changed.
pub fn Progress.replant(edit self, level: Level, before: Placement, after: Placement) {
  if @placement(level) == before {
    @attempts.get_or_insert(level.name, Attempt {}).slots = after.slots
  }
}

pub fn Progress.keep_stars(edit self, level: Level, stars: Stars) {
  edit attempt = @attempts.get_or_insert(level.name, Attempt {})
  attempt.most_stars = max(attempt.most_stars, stars)
}
