// Whole reefs, on the game's own frames and on drawn plantings.
import random
import ./coral { Cutting, Parent, Polyp }
import ./frame { Frame }
import ./geometry { Point }
import ./levels { levels }
import ./plain_reef { Dot, grow_plainly }
import ./reef { Reef, grow }
import ./survey { Survey }

fn dot_of(polyp: Polyp) -> Dot {
  var path = "", branch = Int(polyp.branch)
  while branch > 1 {
    path = (if branch % 2 == 0 { "L" } else { "R" }) + path
    branch /= 2
  }

  (x, y, degrees) = (polyp.at.x, polyp.at.y, 15 * polyp.heading)
  Dot { cutting: polyp.cutting, path, month: polyp.month, x, y, degrees }
}

fn expect_the_plain_reef(frame: Frame, cuttings: [Cutting]) {
  reef = grow(frame, cuttings)
  plain = grow_plainly(frame.squares.map(it => (it.column, it.row)), cuttings)
  expect reef.polyps.map(polyp => dot_of(polyp)).sorted() == plain.dots.sorted()
  expect reef.contacts.map(it => (dot_of(it.tip), dot_of(it.met))).sorted()
    == plain.meetings.sorted()
  for month in 0..=60 {
    survey = Survey(reef, month)
    colonies = plain.colonies(month)
    expect survey.covered.map(it => (it.column, it.row)).sorted() == plain.covered(month)
    expect survey.colonies.map(colony => colony.cuttings).sorted() == colonies
    for parent in Parent.all {
      expect survey.colony_count(parent) == colonies.count(it => plain.parents[it[0]] == parent)
    }
  }
}

// Three tie points in four get a cutting, so these are more crowded than a basket allows.
fn drawn_planting(frame: Frame, edit dice: random.Rng) -> List<Cutting> {
  parent_count = 1 + dice.below(4)
  frame.ties.filter_map(at => {
    parent = Parent.all[dice.below(parent_count)]
    if dice.below(4) == 0 { none } else { Cutting { parent, at, heading: dice.below(24) } }
  })
}

test "each tested placement grows the reef that the plain rules give" {
  level = levels[each(0..levels.size)]
  expect_the_plain_reef(level.frame, level.tested.cuttings(level.frame))
}

test "a drawn planting grows the reef that the plain rules give" (seed: u64) {
  var dice = random.new(seed)
  frame = levels[dice.below(levels.size)].frame
  expect_the_plain_reef(frame, drawn_planting(frame, edit dice))
}

// All that a reef shows, with cutting i renamed to names[i].
fn summary(reef: Reef, names: [Int]) -> (List<Dot>, List<(Dot, Dot)>, List<List<List<Int>>>) {
  polyps = reef.polyps.map(polyp => renamed(polyp, names))
  contacts = reef.contacts.map(it => (renamed(it.tip, names), renamed(it.met, names)))
  colonies = List.filled_by(61, month => {
    Survey(reef, month).colonies.map(it => it.cuttings.map(i => names[i]).sorted()).sorted()
  })

  (polyps.sorted(), contacts.sorted(), colonies)
}

fn renamed(polyp: Polyp, names: [Int]) -> Dot {
  Dot { ..dot_of(polyp), cutting: names[polyp.cutting] }
}

test "shuffled cuttings grow the same polyps, contacts and colonies" (seed: u64) {
  var dice = random.new(seed)
  frame = levels[dice.below(levels.size)].frame
  cuttings = drawn_planting(frame, edit dice)
  in_order = List.filled_by(cuttings.size, i => Int(i))
  var shuffled = copy in_order
  dice.shuffle(edit shuffled)
  expect summary(grow(frame, shuffled.map(i => cuttings[i])), shuffled)
    == summary(grow(frame, cuttings), in_order)
}

// A polyp's limb reaches back to where its tip was a month before.
fn limb_of(polyp: Polyp) -> (Point, Point) {
  (polyp.at.moved(polyp.heading, -polyp.parent.pace), polyp.at)
}

fn is_left_of(point: Point, limb: (Point, Point)) -> Bool {
  (from, to) = limb
  (to.x - from.x) * (point.y - from.y) < (to.y - from.y) * (point.x - from.x)
}

fn straddles(limb: (Point, Point), other: (Point, Point)) -> Bool {
  is_left_of(limb.0, other) != is_left_of(limb.1, other)
}

test "no branch grows across a stranger's" (seed: u64) {
  var dice = random.new(seed)
  frame = levels[dice.below(levels.size)].frame
  polyps = grow(frame, drawn_planting(frame, edit dice)).polyps.filter(polyp => polyp.month > 0)
  limbs = polyps.map(polyp => (polyp.parent, limb_of(polyp)))
  for (parent, limb) in limbs {
    expect not limbs.any(((other_parent, other)) => {
      parent != other_parent and straddles(limb, other) and straddles(other, limb)
    })
  }
}
