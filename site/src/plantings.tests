// Whole reefs, on the game's own frames and on drawn plantings.
import random
import ./coral { Cutting, Parent, Polyp }
import ./frame { Frame }
import ./geometry { Heading }
import ./levels { levels }
import ./plain_reef { Dot, grow_plainly }
import ./reef { grow }
import ./survey { Survey }

fn dot_of(polyp: Polyp) -> Dot {
  var path = "", branch = Int(polyp.branch)
  while branch > 1 {
    path = (if branch % 2 == 0 { "L" } else { "R" }) + path
    branch /= 2
  }

  (x, y, degrees) = (polyp.at.x, polyp.at.y, 15 * polyp.heading)
  Dot { cutting: polyp.cutting, path, month: polyp.month, x, y, degrees }
}

fn expect_the_plain_reef(frame: Frame, cuttings: [Cutting]) {
  reef = grow(frame, cuttings)
  plain = grow_plainly(frame.squares.map(it => (it.column, it.row)), cuttings)
  expect reef.polyps.map(polyp => dot_of(polyp)).sorted() == plain.dots.sorted()
  expect reef.contacts.map(it => (dot_of(it.tip), dot_of(it.met))).sorted()
    == plain.meetings.sorted()
  for month in 0..=60 {
    survey = Survey(reef, month)
    colonies = plain.colonies(month)
    expect survey.covered.map(it => (it.column, it.row)).sorted() == plain.covered(month)
    expect survey.colonies.map(colony => colony.cuttings).sorted() == colonies
    for parent in Parent.all {
      expect survey.colony_count(parent) == colonies.count(it => plain.parents[it[0]] == parent)
    }
  }
}

// Three tie points in four get a cutting, so these are more crowded than a basket allows.
fn drawn_planting(frame: Frame, edit dice: random.Rng) -> List<Cutting> {
  parent_count = 1 + dice.below(4)
  frame.ties.filter_map(at => {
    parent = Parent.all[dice.below(parent_count)]
    if dice.below(4) == 0 { none } else { Cutting { parent, at, heading: dice.below(24) } }
  })
}

test "each tested placement grows the reef that the plain rules give" {
  level = levels[each(0..levels.size)]
  expect_the_plain_reef(level.frame, level.tested.cuttings(level.frame))
}

test "a drawn planting grows the reef that the plain rules give" (seed: u64) {
  var dice = random.new(seed)
  frame = levels[dice.below(levels.size)].frame
  expect_the_plain_reef(frame, drawn_planting(frame, edit dice))
}
