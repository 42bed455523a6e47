// A frame to plant, and the goals that the diver has set on it.
import ./coral { Parent, last_month }
import ./frame { Frame }
import ./geometry { Heading }
import ./placement { Placement, Tied }
import ./reef { grow }
import ./survey { Survey }

// The goal is this share of the squares that the diver's own placement covers.
const goal_percent = 85

// The key of each of the eight is its name, and none of those begins with this.
pub const made_prefix = "made:"

pub type Stars = Int where 0 <= it <= 3

pub type Level {
  pub readonly key: Text,  // Its progress is saved under this.
  pub readonly name: Text,
  pub readonly advice: Text,
  pub readonly frame: Frame,
  pub readonly tested: Placement,
  pub readonly record: Size,
}

// A level is made from its tested placement, which decides both the basket and the goal. Each entry
// of `tested` is a tie point's letter, and the cutting that goes there.
pub fn Level.new(name: Str, advice: Str, drawing: Str, tested: [(u8, Parent, Heading)]) -> Level {
  claim result.tested.basket == tested.map(entry => entry.1)
  claim result.record
    == Survey(grow(result.frame, result.tested.cuttings(result.frame)), 60).covered.size

  frame = Frame(drawing)
  var placement = Placement(tested.map(entry => entry.1), frame.ties.size)
  for (letter, parent, heading) in tested { placement.tie(letter - 'A', Tied { parent, heading }) }

  record = survey_after_five_years(frame, placement).covered.size
  Level { key: name, name, advice, frame, tested: placement, record }
}

// A level whose diver is a player.
pub fn Level.made(key: Str, name: Str, frame: Frame, tested: Placement) -> Level {
  claim result.key == key and result.name == name
  claim identical(result.frame, frame) and result.tested == tested
  claim result.record == Survey(grow(frame, tested.cuttings(frame)), 60).covered.size

  advice = "This frame comes from the workshop. Its maker's own planting sets the goals."
  record = survey_after_five_years(frame, tested).covered.size
  Level { key, name, advice, frame, tested, record }
}

pub fn survey_after_five_years(frame: Frame, placement: Placement) -> Survey {
  Survey(grow(frame, placement.cuttings(frame)), last_month)
}

pub fn Level.goal(self) -> Int {
  claim every cover: Int { (cover >= result) == (100 * cover >= 85 * @record) }

  (@record * goal_percent).ceil_div(100)
}

pub fn Level.parents(self) -> List<Parent> {
  claim every parent: Parent { result.has(parent) == @tested.basket.has(parent) }

  Parent.all.filter(parent => @tested.basket.has(parent))
}

pub fn Level.empty_placement(self) -> Placement { Placement(@tested.basket, @frame.ties.size) }

// The first tie point at which the diver has a cutting, and the player has anything else.
pub fn Level.next_hint(self, placement: Placement) -> Int? {
  @tested.taken_ties().first_where(tie => placement.slots[tie] != @tested.slots[tie])
}

// Copies the diver's cutting at one tie point. If the basket has run out, a misplaced one is used.
pub fn Level.follow_hint(self, edit placement: Placement, tie: Int) {
  wanted = @tested.slots[tie] else return
  placement.untie(tie)
  for other in placement.taken_ties() {
    is_misplaced = placement.slots[other]?.parent == wanted.parent
      and @tested.slots[other]?.parent != wanted.parent
    if is_misplaced and placement.spare(wanted.parent) == 0 { placement.untie(other) }
  }

  placement.tie(tie, wanted)
}
