// What the browser remembers between visits.
import storage
import ./game
import ./level { Level, Stars }
import ./levels { levels }
import ./placement { Placement }
import ./save { Progress }

live saved = storage.slot(
  "coral-frame",
  Progress(),
  from_text: Progress.read,
  on.outside_change: game.catch_up(),
)

pub fn last_level_index() -> Int {
  levels.find_where(level => level.name == @saved.value.last_level) else 0
}

pub fn most_stars(level: Level) -> Stars { @saved.value.most_stars(level) }

pub fn saved_placement(level: Level) -> Placement { @saved.value.placement(level) }

pub fn save_level(level: Level) { @saved.change(it => it.last_level = level.name) }

pub fn save_change(level: Level, before: Placement, after: Placement) {
  @saved.change(it => it.replant(level, before, after))
}

pub fn save_stars(level: Level, stars: Stars) { @saved.change(it => it.keep_stars(level, stars)) }
