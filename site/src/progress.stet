// What the browser remembers between visits.
import json { Json }
import storage
import ./game
import ./level { Level, Stars }
import ./levels { levels }
import ./placement { Placement, Tied }

data Attempt { slots: List<Tied?> = [], most_stars: Stars = 0 }
Attempt is Json

// Levels are saved by name, so that they can be reordered.
data Progress { last_level: Text = "", attempts: Map<Text, Attempt> = Map() }
Progress is Json

live saved = storage.slot("coral-frame", Progress {}, on.outside_change: game.catch_up())

pub fn last_level_index() -> Int {
  levels.find_where(level => level.name == @saved.value.last_level) else 0
}

pub fn most_stars(level: Level) -> Stars {
  @saved.value.attempts.get(level.name)?.most_stars else 0
}

pub fn saved_placement(level: Level) -> Placement { @saved.value.placement(level) }

// The saved cuttings are tied afresh, which drops any that the level has no room for.
fn Progress.placement(self, level: Level) -> Placement {
  var placement = level.empty_placement()
  attempt = @attempts.get(level.name) else return placement
  for tie, slot in attempt.slots {
    if tie < placement.slots.size and slot is some(cutting) { placement.tie(tie, cutting) }
  }

  placement
}

pub fn save_level(level: Level) { @saved.change(it => it.last_level = level.name) }

// A frozen window can miss another's save, so this only replaces the planting that was changed.
pub fn save_change(level: Level, before: Placement, after: Placement) {
  @saved.change(it => {
    if it.placement(level) == before {
      it.attempts.get_or_insert(level.name, Attempt {}).slots = after.slots
    }
  })
}

pub fn save_stars(level: Level, stars: Stars) {
  @saved.change(it => {
    edit attempt = it.attempts.get_or_insert(level.name, Attempt {})
    attempt.most_stars = max(attempt.most_stars, stars)
  })
}
