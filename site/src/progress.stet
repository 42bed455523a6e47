// What the browser remembers between visits.
import storage
import widgets/toasts
import ./game
import ./level { Level, Stars }
import ./levels { levels }
import ./placement { Placement }
import ./save { Best, Progress }
import ./trial { Trial }

live saved = storage.slot(
  "coral-frame",
  Progress(),
  from_text: Progress.read,
  on.outside_change: game.catch_up(),
)

// A window that's already open keeps what it has if the whole save is spoiled, and loses nothing.
live notice: Text? = if @saved.is_unreadable and @saved.found is none {
  "The page couldn't read your saved progress, so every frame starts afresh."
} else {
  @saved.value.reset.map(names => damage_in_words(names))
}

task report_damage {
  restart on @notice

  if @notice is some(text) { toasts.show(text, kind: :warning, duration: 0s) }
}

fn damage_in_words(reset: [Text]) -> Text {
  match reset {
    [] => "Part of your saved progress couldn't be read. The rest has been kept."
    [name] => "Your saved progress on {name} couldn't be read, so it starts afresh."
    else => "Your saved progress on these frames couldn't be read, so they start afresh: {reset.join(", ")}."
  }
}

pub fn last_level() -> Level {
  levels.first_where(level => level.name == @saved.value.last_level) else levels[0]
}

pub fn most_stars(level: Level) -> Stars { @saved.value.most_stars(level) }

pub fn best(level: Level) -> Best? { @saved.value.best(level) }

pub fn saved_placement(level: Level) -> Placement { @saved.value.placement(level) }

pub fn save_level(level: Level) { @saved.change(it => it.last_level = level.name) }

pub fn save_change(level: Level, before: Placement, after: Placement) {
  @saved.change(it => it.replant(level, before, after))
}

pub fn save_result(trial: Trial, month: Int) { @saved.change(it => it.keep_result(trial, month)) }
