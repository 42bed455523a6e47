// Frames such as a player might make.
import random
import ./blueprint { Blueprint }
import ./coral { Parent }
import ./draft { Draft }
import ./frame { Square }
import ./placement { Tied }

pub fn tied(parent: Parent, degrees: Int) -> Tied { Tied { parent, heading: degrees / 15 } }

// The angles are those of Rose at A and at B.
pub fn ledge(a: Int, b: Int) -> Blueprint {
  Blueprint {
    name: "Ledge",
    drawing: ["######", "######", "######", "#o##o#"],
    planting: [tied(:rose, a), tied(:rose, b)],
  }
}

// These are named "Ledge 0", "Ledge 1" and so on.
pub fn ledges(count: Size) -> List<Blueprint> {
  List.filled_by(count, i => Blueprint { ..ledge(90, 270), name: "Ledge {i}" })
}

// At the diver's angles, each cutting's handle lies under the other's letter.
pub const diagonal = Blueprint {
  name: "Diagonal",
  drawing: ["#####", "##o##", "#o###", "#####"],
  planting: [tied(:rose, 225), tied(:rose, 45)],
}

// The whole grid, with a row of four cuttings for each parent.
pub const full_grid = Blueprint {
  name: `<b>"Récif" {1} & #2 100%`,
  drawing: List.filled_by(13, row => {
    Text(if row is 1 | 4 | 8 | 11 { "##o###o###o###o##" } else { "#################" })
  }),
  planting: List.filled_by(16, tie => some(tied(Parent.all[tie / 4], 45))),
}

// A small patch of mesh anywhere on the grid, with a few holes, and a crowd of cuttings.
pub fn drawn_draft(edit dice: random.Rng) -> Draft {
  (columns, rows) = (2 + dice.below(4), 1 + dice.below(4))
  (left, top) = (dice.below(18 - columns), dice.below(14 - rows))
  var draft = Draft()
  for i in 0..columns * rows {
    square = Square { column: left + i % columns, row: top + i / columns }
    if dice.below(8) > 0 { draft.draw(square) }
    if dice.below(3) == 0 { draft.toggle_tie(square) }
  }

  parents = List.filled_by(2, _ => Parent.all[dice.below(4)])
  draft.replant(draft.slots().map(_ => {
    if dice.below(6) == 0 { none } else { some(tied(parents[dice.below(2)], 15 * dice.below(24))) }
  }))

  draft
}
