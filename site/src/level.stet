// A frame to plant, and the goals that the diver has set on it.
import ./coral { Parent, last_month }
import ./frame { Frame }
import ./geometry { Heading }
import ./placement { Placement, Tied }
import ./reef { grow }
import ./survey { Survey }

part proofs/hints

// The goal is this share of the squares that the diver's own placement covers.
const goal_percent = 85

// The key of each of the eight is its name, and none of those begins with this.
pub const made_prefix = "made:"

pub type Stars = Int where 0 <= it <= 3

// A level holds nothing that can change, so one of My frames has its name in the list, and not
// here.
pub type Level {
  pub readonly key: Text,  // Its progress is saved under this.
  pub readonly advice: Text,
  pub readonly frame: Frame,
  pub readonly tested: Placement,
  pub readonly record: Size,
}

// A level is made from its tested placement, which decides both the basket and the goal. Each entry
// of `tested` is a tie point's letter, and the cutting that goes there.
pub fn Level.new(name: Str, advice: Str, drawing: Str, tested: [(u8, Parent, Heading)]) -> Level {
  claim result.tested.basket == tested.map(entry => entry.1)
  claim result.record
    == Survey(grow(result.frame, result.tested.cuttings(result.frame)), 60).covered.size

  frame = Frame(drawing)
  var placement = Placement(tested.map(entry => entry.1), frame.ties.size)
  for (letter, parent, heading) in tested { placement.tie(letter - 'A', Tied { parent, heading }) }

  record = survey_after_five_years(frame, placement).covered.size
  Level { key: name, advice, frame, tested: placement, record }
}

// A level whose diver is a player.
pub fn Level.made(key: Str, frame: Frame, tested: Placement) -> Level {
  claim result.key == key
  claim identical(result.frame, frame) and result.tested == tested
  claim result.record == Survey(grow(frame, tested.cuttings(frame)), 60).covered.size

  advice = "This frame comes from the workshop. Its maker's own planting sets the goals."
  record = survey_after_five_years(frame, tested).covered.size
  Level { key, advice, frame, tested, record }
}

pub fn survey_after_five_years(frame: Frame, placement: Placement) -> Survey {
  Survey(grow(frame, placement.cuttings(frame)), last_month)
}

pub fn Level.goal(self) -> Int {
  claim every cover: Int { (cover >= result) == (100 * cover >= 85 * @record) }

  goal_for(@record)
}

pub fn goal_for(record: Size) -> Int { (record * goal_percent).ceil_div(100) }

pub fn Level.parents(self) -> List<Parent> {
  claim every parent: Parent { result.has(parent) == @tested.basket.has(parent) }

  Parent.all.filter(parent => @tested.basket.has(parent))
}

pub fn Level.empty_placement(self) -> Placement { Placement(@tested.basket, @frame.ties.size) }

// The placement comes from this level's basket, all of which the diver has tied.
spec fn Level.is_fit_for(self, placement: Placement) -> Bool {
  @tested.is_complete()
    and placement.basket == @tested.basket
    and placement.slots.size == @tested.slots.size
}

// The first tie point at which the diver has a cutting, and the player has anything else.
pub fn Level.next_hint(self, placement: Placement) -> Int? {
  // The hints only run out once the planting is the diver's.
  claim if result is none and @is_fit_for(placement) { placement.slots == @tested.slots }
  claim if result is some(tie) {
    @tested.slots[tie] is not none and placement.slots[tie] != @tested.slots[tie]
  }

  hint = @tested.taken_ties().first_where(tie => placement.slots[tie] != @tested.slots[tie])
  if hint is none {
    prove every i, slot in placement.slots {
      if @is_fit_for(placement) { slot == @tested.slots[i] }
    } by {
      if @is_fit_for(placement) and slot is some(cutting) {
        compare_counts(@tested.slots, placement.slots, cutting.parent)
      }
    }
  }

  hint
}

// Copies the diver's cutting at one tie point. If the basket has run out, a misplaced one is used.
pub fn Level.follow_hint(self, edit placement: Placement, tie: Int) {
  // Each hint puts one more cutting right, and disturbs none that was.
  claim if @is_fit_for(old placement) and @tested.slots[tie] is not none {
    placement.slots[tie] == @tested.slots[tie]
  }

  claim every i, slot in old placement.slots {
    if i != tie and i < @tested.slots.size and slot == @tested.slots[i] {
      placement.slots[i] == slot
    }
  }

  wanted = @tested.slots[tie] else return
  spec is_fit = @is_fit_for(placement)
  placement.untie(tie)
  spec before = placement
  taken = placement.taken_ties()
  for done, other in taken {
    invariant placement.basket == before.basket and placement.slots.size == before.slots.size
    invariant every i, slot in placement.slots {
      slot == before.slots[i] or (slot is none and before.slots[i] != @tested.slots[i])
    }

    invariant placement.spare(wanted.parent) > 0 or every i in taken[..done] {
      placement.slots[i]?.parent != wanted.parent or @tested.slots[i]?.parent == wanted.parent
    }

    is_misplaced = placement.slots[other]?.parent == wanted.parent
      and @tested.slots[other]?.parent != wanted.parent
    if is_misplaced and placement.spare(wanted.parent) == 0 { placement.untie(other) }
  }

  prove if is_fit { placement.spare(wanted.parent) > 0 } by {
    if is_fit and placement.spare(wanted.parent) == 0 {
      compare_counts(placement.slots, @tested.slots, wanted.parent)
    }
  }

  placement.tie(tie, wanted)
}
