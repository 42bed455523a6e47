// What's saved of a player's work, and how it may change.
import json { Json, RawJson }
import ./blueprint { Blueprint }
import ./coral { Parent, last_month }
import ./kept { Kept }
import ./level { Level, Stars, made_prefix }
import ./levels { levels }
import ./placement { Placement, Tied }
import ./survey { Survey }
import ./trial { Trial }

// `cover` is in squares.
pub data Best { placement: Placement, cover: Size }

data Attempt { slots: List<Tied?> = [], most_stars: Stars = 0, best: List<Tied?>? = none }
Attempt is Json

// Levels are saved by their keys, so that they can be reordered.
pub type Progress {
  pub last_level: Text = "",
  attempts: Map<Text, Attempt> = Map(),
  pub readonly reset: List<Text>? = none,  // If the save was damaged, this has the keys lost.
}
  // Only deleting a frame takes its stars away, and otherwise only a result can change its best.
  claim every method except [forget] {
    every name, was in old @attempts {
      @attempts.get(name) is some(now) and now.most_stars >= was.most_stars
    }
  }
  claim every method except [keep_result, forget] {
    every name: Text { @attempts.get(name)?.best == old @attempts.get(name)?.best }
  }

pub Progress is Json { skip reset }

// A save whose frames' parts haven't been read yet.
data Outline { last_level: Text = "", attempts: Map<Text, RawJson> = Map() }
Outline is Json

pub fn Progress.new() -> Progress { Progress {} }

// Only a frame whose own part can't be read starts afresh. This is none if no part can be found.
pub fn Progress.read(text: Str) -> Progress? {
  if json.try_decode<Progress>(text) is some(whole) { return whole }

  outline = json.try_decode<Outline>(text)
  parts = outline.map(it => Map.of(it.attempts.keys(), name => (name, it.attempts[name].json())))
    else search_for_parts(text)
  if parts.is_empty() { return none }

  var attempts = Map<Text, Attempt>()
  for name, part in parts {
    if json.try_decode<Attempt>(part) is some(attempt) { attempts[name] = attempt }
  }

  reset = keys_in(text).filter(name => parts.has(name) and not attempts.has(name))
  Progress { last_level: outline?.last_level else "", attempts, reset }
}

// The keys of the eight frames, and of any made ones that this text mentions.
fn keys_in(text: Str) -> List<Text> {
  var keys = Set.of(levels.map(level => level.key))
  for after in text.split_text(made_prefix).list()[1..] {
    code = after.cut('"').0
    if Blueprint.from_code(code) is not none { keys.add(made_prefix + code) }
  }

  keys.into_list()
}

// A stray quote or brace in one part stops the whole save from being JSON, but each of the others
// still follows its frame's key.
fn search_for_parts(text: Str) -> Map<Text, Text> {
  var parts = Map<Text, Text>()
  for key in keys_in(text) {
    rest = text.cut_text("{json.quote(key)}:").1 else continue
    parts[key] = up_to_closing_brace(rest)
  }

  parts
}

// None of the strings in a sound part has a brace in it.
fn up_to_closing_brace(text: Str) -> Str {
  var depth = 0
  for at, byte in text.bytes {
    if byte == '{' { depth += 1 }
    if byte == '}' { depth -= 1 }
    if byte == '}' and depth == 0 { return text[..=at] }
  }

  text
}

pub fn Progress.most_stars(self, key: Str) -> Stars { @attempts.get(key)?.most_stars else 0 }

pub fn Progress.placement(self, level: Level) -> Placement {
  attempt = @attempts.get(level.key) else return level.empty_placement()
  tied_afresh(level, attempt.slots)
}

// The best is grown again rather than believed, so not even an edited save can misreport it.
pub fn Progress.best(self, level: Level) -> Best? {
  claim if result is some(best) {
    again = Trial(level, best.placement)
    Survey(again.reef, 60).covered.size == best.cover
      and again.verdict(60) is some(verdict)
      and verdict.stars() >= 1
  }

  slots = try @attempts.get(level.key)?.best
  as_best(Trial(level, tied_afresh(level, slots)))
}

// This is none if the planting earns no star, and so doesn't count.
fn as_best(trial: Trial) -> Best? {
  verdict = try trial.verdict(last_month)
  if verdict.stars() == 0 { return none }
  Best { placement: trial.placement, cover: Survey(trial.reef, last_month).covered.size }
}

// This drops any saved cuttings that the level has no room for.
fn tied_afresh(level: Level, slots: [Tied?]) -> Placement {
  spec basket = level.tested.basket
  spec fits = slots.size == level.frame.ties.size and every parent: Parent {
    slots.count(slot => slot?.parent == parent) <= basket.count(it => it == parent)
  }

  claim result.basket == basket and result.slots.size == level.frame.ties.size
  claim if fits { result.slots == slots }

  var placement = level.empty_placement()
  for tie, slot in slots {
    invariant if fits {
      placement.slots == slots[..tie] + List.filled(slots.size - tie, none)
    }

    if tie < placement.slots.size and slot is some(cutting) { placement.tie(tie, cutting) }
  }

  placement
}

// A frozen window can miss another's save, so this only replaces the planting that was changed.
pub fn Progress.replant(edit self, level: Level, before: Placement, after: Placement) {
  if @placement(level) == before {
    @attempts.get_or_insert(level.key, Attempt {}).slots = after.slots
  }
}

// Keeps what a planting has earned by this month.
pub fn Progress.keep_result(edit self, trial: Trial, month: Int) {
  spec level = trial.level
  spec stars = trial.verdict(month)?.stars() else 0
  spec cover = Survey(trial.reef, 60).covered.size
  spec to_beat = old (@best(level)?.cover else -1)

  claim @most_stars(level.key) == max(old @most_stars(level.key), stars)
  claim if stars >= 1 and cover > to_beat {
    @best(level) == Best { placement: trial.placement, cover }
  } else {
    @best(level) == old @best(level)
  }

  // No result lowers this frame's best, or touches another frame.
  claim (@best(level)?.cover else -1) >= to_beat
  claim every name: Text {
    name == level.key or @attempts.get(name) == old @attempts.get(name)
  }

  verdict = trial.verdict(month) else return
  found = as_best(trial) else return
  is_better = @best(trial.level).map(best => found.cover > best.cover) else true
  edit attempt = @attempts.get_or_insert(trial.level.key, Attempt {})
  attempt.most_stars = max(attempt.most_stars, verdict.stars())
  if is_better { attempt.best = trial.placement.slots }
}

// Drops a made frame's planting, stars and best.
pub fn Progress.forget(edit self, kept: Kept) {
  claim not @attempts.has(kept.key())

  // That costs nothing on any other frame, whether it's one of the eight or a made one.
  claim every key: Text {
    key == kept.key() or @attempts.get(key) == old @attempts.get(key)
  }

  _ = @attempts.swap_remove(kept.key())
}
