import json { Sample }
import ./samples { ledge }

fn named(name: Str) -> Blueprint { Blueprint { ..ledge(90, 270), name } }

fn shelf_of(frames: [Blueprint]) -> Shelf {
  var shelf = Shelf()
  for blueprint in reverse frames { expect shelf.keep(blueprint) == :added }
  shelf
}

test "the newest comes first, and only the very same frame counts as already kept" {
  moved_tie = Blueprint { ..ledge(90, 270), drawing: ["######", "######", "######", "#o#o##"] }
  smaller = Blueprint { ..ledge(90, 270), drawing: ["######", "#o##o#"] }
  frames = [named("ledge"), moved_tie, smaller, ledge(30, 330), ledge(90, 270)]
  var shelf = shelf_of(frames)
  expect shelf.keep(ledge(30, 330)) == :already_kept and shelf.keep(ledge(330, 30)) == :unsound
  expect shelf.frames == frames and Set.of(frames.map(it => it.key())).size == 5
  shelf.delete(smaller)
  expect shelf.frames == frames[..2] + frames[3..]
  expect shelf.find(smaller.key()) is none and shelf.find(moved_tie.key()) == moved_tie
}

test "a full shelf refuses another frame, until one is deleted" {
  frames = List.filled_by(50, i => named("Ledge {i}"))
  var shelf = shelf_of(frames)
  expect shelf.keep(named("More")) == :full and shelf.keep(frames[7]) == :already_kept
  expect Shelf.read(json.encode(shelf)) == shelf and shelf.frames == frames
  overfull = json.fill(`{"frames": ?}`, frames + [frames[0], named("More")])
  expect Shelf.read(overfull) == Shelf { frames, lost: ["More"] }
  shelf.delete(frames[7])
  expect shelf.keep(named("More")) == :added
}

// These names look like parts of a save.
const awkward = [named(`{"name":`), named(`"]}]},\`), ledge(30, 330), named("}\{")]

// Swaps the text of one frame, and expects the others back in order, and any loss to be reported.
fn expect_others_kept(victim: Int, damage: fn(Str) -> Text) {
  part = json.encode(awkward[victim])
  text = json.encode(shelf_of(awkward))
  expect text.contains(part)
  found = Shelf.read(text.replace(part, damage(part))) else Shelf()
  others = awkward.filter(it => it != awkward[victim])
  expect found.frames.filter(it => others.has(it)) == others
  expect found.frames.all(it => it.is_sound())
  if found.frames.size < awkward.size { expect found.lost is not none }
  expect Shelf.read(json.encode(found)) == Shelf { frames: found.frames }
}

test "any value, anywhere in one saved frame, costs no other" (victim: u8, value: Sample) {
  path: List<Str> = each(
    [],
    ["name"],
    ["drawing"],
    ["drawing", "3"],
    ["planting"],
    ["planting", "0"],
    ["planting", "0", "heading"],
  )

  expect_others_kept(Int(victim) % awkward.size, part => {
    var tree = json.parse("[{part}]").tree() catch _ { panic("the part was JSON") }
    _ = tree.put_at(["0"[..]] + path, value.tree())
    text = tree.json()
    text[1..text.size - 1]
  })
}

test "a slip of the hand in one saved frame costs no other, even if it breaks the JSON" (
  victim: u8,
  at: u16,
  erased: u8,
  typed: Text,
) {
  slip = each(typed, "", "\"", ",", "\{", "\}", "]", "\\")
  expect_others_kept(Int(victim) % awkward.size, part => {
    from = Int(at) % (part.size + 1)
    part[..from] + slip + part[min(from + erased, part.size)..]
  })
}

test "a saved frame whose planting no longer joins is lost, by name" {
  text = json.fill(`{"frames": ?}`, [named("Kept"), ledge(330, 30)])
  expect Shelf.read(text) == Shelf { frames: [named("Kept")], lost: ["Ledge"] }
}

expect Shelf.read("not a save") is none and Shelf.read(`{"frames": 5}`) is none
expect Shelf.read(json.encode(Shelf())) == Shelf()
