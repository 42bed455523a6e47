import json { Sample }
import ./samples { ledge, ledges }

fn named(name: Str) -> Blueprint { Blueprint { ..ledge(90, 270), name } }

fn shelf_of(frames: [Blueprint]) -> Shelf {
  var shelf = Shelf()
  for blueprint in reverse frames { expect shelf.keep(blueprint) is :added(_) }
  shelf
}

fn blueprints(shelf: Shelf) -> List<Blueprint> { shelf.frames.map(it => it.blueprint()) }

test "the newest comes first, and only the very same frame counts as already kept" {
  moved_tie = Blueprint { ..ledge(90, 270), drawing: ["######", "######", "######", "#o#o##"] }
  smaller = Blueprint { ..ledge(90, 270), drawing: ["######", "#o##o#"] }
  frames = [named("ledge"), moved_tie, smaller, ledge(30, 330), ledge(90, 270)]
  var shelf = shelf_of(frames)
  expect shelf.keep(ledge(30, 330)) == :already_kept(Kept(ledge(30, 330)))
    and shelf.keep(ledge(330, 30)) == :unsound
  expect blueprints(shelf) == frames and Set.of(frames.map(it => it.key())).size == 5
  shelf.delete(smaller.key())
  expect blueprints(shelf) == frames[..2] + frames[3..]
  expect shelf.find(smaller.key()) is none and shelf.find(moved_tie.key()) == Kept(moved_tie)
}

test "a full shelf refuses another frame, until one is deleted" {
  frames = ledges(50)
  var shelf = shelf_of(frames)
  expect shelf.keep(named("More")) == :full
    and shelf.keep(frames[7]) == :already_kept(Kept(frames[7]))
  expect Shelf.read(json.encode(shelf)) == shelf and blueprints(shelf) == frames
  overfull = json.fill(`{"frames": ?}`, frames + [frames[0], named("More")])
  expect Shelf.read(overfull) == Shelf { frames: shelf.frames, lost: ["More"] }
  shelf.delete(frames[7].key())
  expect shelf.keep(named("More")) is :added(_)
}

const renamed = Kept(named("Ledge")).named("Shelf")

test "a frame that was never renamed is saved as it was before renaming came" {
  text = `{"frames":[{"name":"Ledge","drawing":["######","######","######","#o##o#"],"planting":[{"parent":"rose","heading":6},{"parent":"rose","heading":18}]}]}`
  expect Shelf.read(text) == Shelf { frames: [Kept(named("Ledge"))] }
  expect json.encode(shelf_of([named("Ledge")])) == text
}

test "a page from before renaming reads a renamed frame, and finds its progress" {
  expect json.try_decode<Blueprint>(json.encode(renamed))?.key() == renamed.key()
}

test "a renamed frame is known by its new name, and its old name makes another frame" {
  var shelf = Shelf { frames: [Kept(named("1")), renamed] }
  expect shelf.keep(named("Shelf")) == :already_kept(renamed)
  expect shelf.keep(named("Ledge")) is :added(_) and shelf.keep(named("2")) is :added(_)
  expect blueprints(shelf) == ["2", "Ledge", "1", "Shelf"].map(name => named(name))
  expect Set.of(shelf.frames.map(it => it.key())).size == 4
  expect Shelf.read(json.encode(shelf)) == shelf
  shelf.delete(named("Ledge").key())
  expect blueprints(shelf) == ["2", "Ledge", "1"].map(name => named(name))
}

test "a saved frame with a bad new name, or another's name or progress, is lost by name" {
  bad = each(
    Kept(named("Sill")).named(""),
    Kept(named("Sill")).named(" Step"),
    Kept(named("Sill")).named("x".repeat(31)),
    Kept(named("Shelf")),
    Kept(named("Ledge")),
  )

  expect Shelf.read(json.fill(`{"frames": ?}`, [renamed, bad]))
    == Shelf { frames: [renamed], lost: [bad.name()] }
}

test "a name is trimmed, and is refused only if it's bad or would make two frames the same" {
  var shelf = shelf_of([named("Sill"), named("Ledge"), ledge(30, 330)])
  before = copy shelf
  (sill, other) = (before.frames[0].key(), before.frames[2].key())
  expect shelf.rename(sill, " \u{a0} ") == :bad_name(:no_name)
  expect shelf.rename(sill, "🐠".repeat(31)) == :bad_name(:long_name)
  expect shelf.rename(sill, " Ledge") == :already_kept
  expect shelf.rename(named("Step").key(), "Stair") == :gone
  expect shelf.rename(sill, "Sill ") == :renamed and shelf == before
  expect shelf.rename(other, "Sill") == :renamed
  expect shelf.rename(sill, "\u{3000}{"🐠".repeat(30)}  ") == :renamed
  expect shelf.frames.map(it => Text(it.name())) == ["🐠".repeat(30), "Ledge", "Sill"]
  expect shelf.rename(sill, "Sill") == :renamed and shelf.rename(other, "Ledge") == :renamed
  expect shelf == before
}

type Step = keep(name: u8, is_harder: Bool) | rename(row: u8, name: u8) | delete(row: u8)

// There are few names, so that they often clash, and two of them are numbers.
fn drawn_name(number: u8) -> Str { ["Ledge", "Shelf", "1", "2"][number % 4] }

test "after any steps, the list matches a plain one, and each frame has the key it began with" (
  steps: [Step; 12],
) {
  var shelf = Shelf(), plain = List<(Blueprint, Text)>()
  for step in steps {
    match step {
      :keep(name, is_harder) => {
        blueprint = Blueprint {
          ..ledge(90, if is_harder { 285 } else { 270 }),
          name: drawn_name(name),
        }

        _ = shelf.keep(blueprint)
        if plain.all(it => it.0 != blueprint) {
          expect plain.all(it => it.1 != shelf.frames[0].key())
          plain.insert(0, (blueprint, shelf.frames[0].key()))
        }
      }
      :rename(row, name) => if not plain.is_empty() {
        at = Int(row) % plain.size
        _ = shelf.rename(plain[at].1, drawn_name(name))
        wanted = Blueprint { ..plain[at].0, name: drawn_name(name) }
        if plain.all(it => it.0 != wanted) { plain[at].0 = wanted }
      }
      :delete(row) => if not plain.is_empty() {
        shelf.delete(plain[Int(row) % plain.size].1)
        _ = plain.remove(Int(row) % plain.size)
      }
    }

    expect shelf.frames.map(it => (it.blueprint(), it.key())) == plain
  }

  expect Shelf.read(json.encode(shelf)) == shelf
}

// These names look like parts of a save.
const awkward = [
  Kept(named(`{"name":`)),
  Kept(named(`"]}]},\`)),
  Kept(ledge(30, 330)),
  Kept(named("}\{")),
  Kept(ledge(30, 285)).named(`"},{"name":`),
]

// Swaps the text of one frame, and expects the others back in order, and any loss to be reported.
fn expect_others_kept(victim: Int, damage: fn(Str) -> Text) {
  part = json.encode(awkward[victim])
  text = json.encode(Shelf { frames: awkward })
  expect text.contains(part)
  found = Shelf.read(text.replace(part, damage(part))) else Shelf()
  others = awkward.filter(it => it != awkward[victim])
  expect found.frames.filter(it => others.has(it)) == others
  expect found.frames.all(it => it.is_sound())
  if found.frames.size < awkward.size { expect found.lost is not none }
  expect Shelf.read(json.encode(found)) == Shelf { frames: found.frames }
}

test "any value, anywhere in one saved frame, costs no other" (victim: u8, value: Sample) {
  path: List<Str> = each(
    [],
    ["name"],
    ["new_name"],
    ["drawing"],
    ["drawing", "3"],
    ["planting"],
    ["planting", "0"],
    ["planting", "0", "heading"],
  )

  expect_others_kept(Int(victim) % awkward.size, part => {
    var tree = json.parse("[{part}]").tree() catch _ { panic("the part was JSON") }
    _ = tree.put_at(["0"[..]] + path, value.tree())
    text = tree.json()
    text[1..text.size - 1]
  })
}

test "a slip of the hand in one saved frame costs no other, even if it breaks the JSON" (
  victim: u8,
  at: u16,
  erased: u8,
  typed: Text,
) {
  slip = each(typed, "", "\"", ",", "\{", "\}", "]", "\\")
  expect_others_kept(Int(victim) % awkward.size, part => {
    from = Int(at) % (part.size + 1)
    part[..from] + slip + part[min(from + erased, part.size)..]
  })
}

test "a saved frame whose planting no longer joins is lost, by name" {
  text = json.fill(`{"frames": ?}`, [named("Kept"), ledge(330, 30)])
  expect Shelf.read(text) == Shelf { frames: [Kept(named("Kept"))], lost: ["Ledge"] }
}

test "a shelf that's decoded without `read` leaves out the same frames" {
  text = json.fill(`{"frames": ?}`, [named("Kept"), ledge(330, 30)])
  expect json.try_decode<Shelf>(text) == Shelf.read(text)
}

test "knowing some of the frames doesn't change what's read, even if one has been spoiled since" {
  known = Shelf { frames: [Kept(named("Gone")), Kept(ledge(30, 330)), renamed] }
  changed = each(Kept(ledge(330, 30)), Kept(ledge(30, 330)).named(""), Kept(ledge(30, 285)))
  text = json.fill(`{"frames": ?}`, [changed, renamed])
  expect Shelf.read(text, known: known) == Shelf.read(text)
}

expect Shelf.read("not a save") is none and Shelf.read(`{"frames": 5}`) is none
expect Shelf.read(json.encode(Shelf())) == Shelf()
