import json { Sample }
import ./levels { levels }
import ./placement { Tied }

// What a player has done on one frame.
data Work { moves: List<(u8, Tied)>, stars: Stars }

fn played(works: [Work; 8]) -> Progress {
  var progress = Progress()
  for i, level in levels {
    var placement = level.tested
    for (tie, cutting) in works[i].moves {
      placement.untie(Int(tie) % placement.slots.size)
      placement.tie(Int(tie) % placement.slots.size, cutting)
    }

    progress.replant(level, level.empty_placement(), placement)
    progress.keep_stars(level, works[i].stars)
    progress.last_level = level.name
  }

  progress
}

// Swaps the text of one frame's part, and expects every other frame to be as it was, both when
// that's read and after the next save.
fn expect_others_kept(progress: Progress, victim: Level, damage: fn(Str) -> Text) {
  part = "\"{victim.name}\":{json.encode(progress.attempts[victim.name])}"
  text = json.encode(progress)
  expect text.contains(part)
  var found = Progress.read(text.replace(part, damage(part))) else Progress()
  expect (found.reset else []).all(name => name == victim.name)
  for _ in 0..2 {
    for level in levels {
      if level.name == victim.name { continue }
      expect found.attempts.get(level.name) == progress.attempts.get(level.name)
    }

    found.keep_stars(victim, 1)
    found = Progress.read(json.encode(found)) else Progress()
  }
}

test "a save reads back as it was written" (works: [Work; 8]) {
  expect Progress.read(json.encode(played(works))) == played(works)
}

test "any value, anywhere in one frame's part, costs no other frame" (
  works: [Work; 8],
  frame: u8,
  value: Sample,
) {
  victim = levels[Int(frame) % levels.size]
  path: List<Str> = each(
    [],
    ["most_stars"],
    ["slots"],
    ["slots", "0"],
    ["slots", "0", "parent"],
    ["slots", "0", "heading"],
    ["First Tie"],
  )

  expect_others_kept(played(works), victim, part => {
    var tree = json.parse("\{{part}\}").tree() catch _ { panic("the part was JSON") }
    _ = tree.put_at([victim.name[..]] + path, value.tree())
    text = tree.json()
    text[1..text.size - 1]
  })
}

test "a slip of the hand in one frame's part costs no other frame, even if it breaks the JSON" (
  works: [Work; 8],
  frame: u8,
  at: u16,
  erased: u8,
  typed: Text,
) {
  victim = levels[Int(frame) % levels.size]
  slip = each(typed, "", "\"", ",", "\{", "\}", "]", "\\")
  expect_others_kept(played(works), victim, part => {
    from = Int(at) % (part.size + 1)
    part[..from] + slip + part[min(from + erased, part.size)..]
  })
}

fn summary(text: Str) -> (List<Text>, List<Text>?)? {
  Progress.read(text).map(it => (it.attempts.keys(), it.reset))
}

// Each answer has the frames that were read, and those that were reset.
test summary {
  `{"attempts": {"Strangers": {}}}`        => some((["Strangers"], none))
  `{"attempts": {"The Arch": 1, "Gone": {}, "Strangers": {"slots": 1}}}` => some((["Gone"], some(["Strangers", "The Arch"])))
  `{"attempts": {"Strangers": {"most_stars": nine}, "The Arch": {}}}` => some((["The Arch"], some(["Strangers"])))
  `{"attempts": {"Strangers": {"most_stars": 1, "most_stars": 2}, "The Arch": {}}}` => some((["The Arch"], some(["Strangers"])))
  `{"attempts": {"Strangers": {}, "The Arch": {"slots": [` => some((["Strangers"], some(["The Arch"])))
  `{"attempts": {"Strangers": {}, "The Ar` => some((["Strangers"], some([])))
  `{"last_level": 2, "attempts": {"Strangers": {}}}` => some((["Strangers"], some([])))
  `{"attempts": 5}`                        => none
  "not a save"                             => none
  ""                                       => none
}
