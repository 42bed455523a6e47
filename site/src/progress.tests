import json { Sample }
import ./geometry { turned }
import ./levels { levels }
import ./placement { Tied }
import ./samples { ledge }

// Two made frames share a name with each other, and with the first of the eight.
const namesakes = [330, 285].map(b => Blueprint { ..ledge(30, b), name: "First Tie" })
const all_levels = levels + namesakes.map(it => it.level() else panic("it's sound"))

// What a player has done on one frame.
data Work { moves: List<(u8, Tied)>, stars: Stars, has_best: Bool }

fn played(works: [Work; 10]) -> Progress {
  var progress = Progress()
  for i, level in all_levels {
    var placement = level.tested
    for (tie, cutting) in works[i].moves {
      placement.untie(Int(tie) % placement.slots.size)
      placement.tie(Int(tie) % placement.slots.size, cutting)
    }

    best: List<Tied?>? = if works[i].has_best { level.tested.slots } else { none }
    progress.attempts[level.key] = Attempt {
      slots: placement.slots,
      most_stars: works[i].stars,
      best,
    }

    progress.last_level = level.key
  }

  progress
}

// Swaps the text of one frame's part, and expects every other frame to be as it was, both when
// that's read and after the next save.
fn expect_others_kept(progress: Progress, victim: Level, damage: fn(Str) -> Text) {
  part = "\"{victim.key}\":{json.encode(progress.attempts[victim.key])}"
  text = json.encode(progress)
  expect text.contains(part)
  var found = Progress.read(text.replace(part, damage(part))) else Progress()

  // A made frame's part may be reported under what the damage has left of its key.
  for key in found.reset else [] {
    expect key == victim.key
      or (victim.key.starts_with(made_prefix) and all_levels.all(level => level.key != key))
  }

  for _ in 0..2 {
    for level in all_levels {
      if level.key == victim.key { continue }
      expect found.attempts.get(level.key) == progress.attempts.get(level.key)
    }

    found.replant(victim, found.placement(victim), victim.tested)
    found = Progress.read(json.encode(found)) else Progress()
  }
}

test "a save reads back as it was written" (works: [Work; 10]) {
  expect Progress.read(json.encode(played(works))) == played(works)
}

test "any value, anywhere in one frame's part, costs no other frame" (
  works: [Work; 10],
  frame: u8,
  value: Sample,
) {
  victim = all_levels[Int(frame) % all_levels.size]
  path: List<Str> = each(
    [],
    ["most_stars"],
    ["slots"],
    ["slots", "0"],
    ["slots", "0", "parent"],
    ["slots", "0", "heading"],
    ["best"],
    ["best", "0"],
    ["First Tie"],
  )

  expect_others_kept(played(works), victim, part => {
    var tree = json.parse("\{{part}\}").tree() catch _ { panic("the part was JSON") }
    _ = tree.put_at([victim.key[..]] + path, value.tree())
    text = tree.json()
    text[1..text.size - 1]
  })
}

test "a slip of the hand in one frame's part costs no other frame, even if it breaks the JSON" (
  works: [Work; 10],
  frame: u8,
  at: u16,
  erased: u8,
  typed: Text,
) {
  victim = all_levels[Int(frame) % all_levels.size]
  slip = each(typed, "", "\"", ",", "\{", "\}", "]", "\\")
  expect_others_kept(played(works), victim, part => {
    from = Int(at) % (part.size + 1)
    part[..from] + slip + part[min(from + erased, part.size)..]
  })
}

test "forgetting a made frame leaves every other frame's progress" (works: [Work; 10]) {
  var progress = played(works)
  progress.forget(Kept(namesakes[0]))
  for level in all_levels {
    expect progress.attempts.get(level.key)
      == if level.key == namesakes[0].key() { none } else { played(works).attempts.get(level.key) }
  }
}

fn summary(text: Str) -> (List<Text>, List<Text>?)? {
  Progress.read(text).map(it => (it.attempts.keys(), it.reset))
}

// Each answer has the frames that were read, and those that were reset.
test summary {
  `{"attempts": {"Strangers": {}}}`        => some((["Strangers"], none))
  `{"attempts": {"The Arch": 1, "Gone": {}, "Strangers": {"slots": 1}}}` => some((["Gone"], some(["Strangers", "The Arch"])))
  `{"attempts": {"Strangers": {"most_stars": nine}, "The Arch": {}}}` => some((["The Arch"], some(["Strangers"])))
  `{"attempts": {"Strangers": {"most_stars": 1, "most_stars": 2}, "The Arch": {}}}` => some((["The Arch"], some(["Strangers"])))
  `{"attempts": {"Strangers": {}, "The Arch": {"slots": [` => some((["Strangers"], some(["The Arch"])))
  `{"attempts": {"Strangers": {}, "The Ar` => some((["Strangers"], some([])))
  `{"last_level": 2, "attempts": {"Strangers": {}}}` => some((["Strangers"], some([])))
  `{"attempts": 5}`                        => none
  "not a save"                             => none
  ""                                       => none
}

test "a made frame's part is found by its key, and stray text isn't taken for one" {
  (one, other) = (namesakes[0].key(), namesakes[1].key())
  broken = each("1", `{"slots": [}`)
  text = `{"last_level": "ONE", "attempts": {"ONE": BROKEN, "OTHER": {}, "made:slots": []}}`
  expect summary(text.replace("ONE", one).replace("OTHER", other).replace("BROKEN", broken))
    == (List.filled(1, other), some(List.filled(1, one)))
}

const first = levels[0]

// Rose at A and at B, on the first frame. The angles are in degrees.
fn roses(a: Int, b: Int) -> Placement {
  var placement = first.empty_placement()
  for tie, degrees in [a, b] {
    placement.tie(tie, Tied { parent: :rose, heading: degrees / 15 })
  }

  placement
}

fn best_after(plantings: [(Int, Int)]) -> Best? {
  var progress = Progress()
  for (a, b) in plantings { progress.keep_result(Trial(first, roses(a, b)), 60) }
  Progress.read(json.encode(progress))?.best(first)
}

test "the best is the planting with a star that covers the most" {
  plantings = [(15, 75), (90, 270), (30, 75), (60, 90)]
  expect best_after(plantings[..1]) is none
  expect best_after(plantings[..2]) == Best { placement: roses(90, 270), cover: 4 }
  expect best_after(plantings[..3]) == Best { placement: roses(30, 75), cover: 41 }
  expect best_after(plantings) == Best { placement: roses(30, 75), cover: 41 }
}

test "on a tie, the earlier planting stays" {
  expect best_after([(15, 60), (30, 60)]) == Best { placement: roses(15, 60), cover: 43 }
  expect best_after([(30, 60), (15, 60)]) == Best { placement: roses(30, 60), cover: 43 }
}

test "nothing is kept before the five years are over" {
  var progress = Progress()
  progress.keep_result(Trial(first, roses(30, 60)), each(0, 30, 59))
  expect progress == Progress()
}

test "an edited best that earns no star is no best, and any that counts replaces it" {
  slots = each(roses(15, 75).slots, roses(30, 60).slots[..1], [])
  var progress = Progress()
  progress.attempts[first.key] = Attempt { most_stars: 3, best: slots }
  expect progress.best(first) is none
  progress.keep_result(Trial(first, roses(90, 270)), 60)
  expect progress.best(first)?.cover == 4 and progress.most_stars(first.key) == 3
}

// The diver's planting of one of the first two frames, with two cuttings turned, and how long it
// grew.
data Try { is_second: Bool, turns: [i8; 2], is_cut_short: Bool }

test "after any tries, each frame has its most stars and the first of its largest reefs" (
  tries: [Try; 6],
) {
  var progress = Progress()
  var counted = List<(Text, Best, Stars)>()
  for attempt in tries {
    level = levels[if attempt.is_second { 1 } else { 0 }]
    var placement = level.tested
    for tie, turn in attempt.turns {
      heading = level.tested.slots[tie]?.heading else panic("the diver uses A and B")
      placement.aim(tie, turned(heading, Int(turn) % 4))
    }

    trial = Trial(level, placement)
    progress.replant(level, progress.placement(level), placement)
    progress.keep_result(trial, if attempt.is_cut_short { 59 } else { 60 })
    progress = Progress.read(json.encode(progress)) else panic("a save reads back")
    stars = trial.verdict(60)?.stars() else 0
    cover = Survey(trial.reef, 60).covered.size
    if stars > 0 and not attempt.is_cut_short {
      counted.push((level.key, Best { placement, cover }, stars))
    }
  }

  for level in levels[..2] {
    own = counted.filter(it => it.0 == level.key)
    expect progress.best(level) == own.sorted_by(it => -it.1.cover).first()?.1
    expect progress.most_stars(level.key) == (own.map(it => it.2).max() else 0)
  }
}
