// Which cuttings are tied where, and which are still in the basket.
import json { Json }
import ./coral { Cutting, Parent }
import ./frame { Frame }
import ./geometry { Heading }

pub data Tied { parent: Parent, heading: Heading }
Tied is Json

// There's one slot for each tie point, so a placement can't hold two cuttings at one point, or
// remember the order in which they were tied.
pub type Placement { pub readonly basket: List<Parent>, pub readonly slots: List<Tied?> }
  claim every parent: Parent {
    tied_count(@slots, parent) <= @basket.count(it => it == parent)
  }

fn tied_count(slots: [Tied?], parent: Parent) -> Int { slots.count(slot => slot?.parent == parent) }

pub fn Placement.new(basket: [Parent], tie_count: Size) -> Placement {
  claim result.basket == basket and result.slots == List.filled(tie_count, none)

  Placement { basket, slots: List.filled(tie_count, none) }
}

// A placement whose basket held just these cuttings.
pub fn Placement.of(slots: [Tied?]) -> Placement {
  claim result.slots == slots and result.is_complete()

  var basket = List<Parent>()
  for tie, slot in slots {
    invariant every parent: Parent {
      basket.count(it => it == parent) == tied_count(slots[..tie], parent)
    }

    if slot is some(cutting) { basket.push(cutting.parent) }
  }

  Placement { basket, slots }
}

// A placement whose basket never runs out, since it has more of each parent than there are slots.
pub fn Placement.unlimited(slots: [Tied?]) -> Placement {
  claim result.slots == slots and every parent: Parent { result.spare(parent) > 0 }

  Placement { basket: Parent.all.flat_map(parent => List.filled(slots.size + 1, parent)), slots }
}

// How many of this parent's cuttings are still in the basket.
pub fn Placement.spare(self, parent: Parent) -> Int {
  claim result >= 0

  @basket.count(it => it == parent) - tied_count(@slots, parent)
}

pub fn Placement.is_complete(self) -> Bool {
  claim result == every parent: Parent { @spare(parent) == 0 }

  Parent.all.all(parent => @spare(parent) == 0)
}

// Only this slot is different, and the basket began with the same cuttings.
spec fn sets_slot(before: Placement, after: Placement, tie: Int, slot: Tied?) -> Bool {
  after.basket == before.basket
    and 0 <= tie < before.slots.size
    and after.slots == before.slots.with_item_at(tie, slot)
}

// Returns false if the point is taken, or the basket has no such cutting left.
pub fn Placement.tie(edit self, tie: Int, cutting: Tied) -> ignorable Bool {
  require 0 <= tie < @slots.size
  claim result == old (@slots[tie] is none and @spare(cutting.parent) > 0)
  claim if result { sets_slot(old self, self, tie, cutting) } else { identical(self, old self) }

  if @slots[tie] is not none or @spare(cutting.parent) == 0 { return false }
  @slots[tie] = cutting
  true
}

pub fn Placement.untie(edit self, tie: Int) {
  claim sets_slot(old self, self, tie, none)

  @slots[tie] = none
}

pub fn Placement.aim(edit self, tie: Int, heading: Heading) {
  claim sets_slot(old self, self, tie, old @slots[tie].map(it => Tied {
    parent: it.parent,
    heading,
  }))

  if @slots[tie] is some(cutting) { @slots[tie] = Tied { ..cutting, heading } }
}

// Moves a cutting to another point. Whatever was there takes its place.
pub fn Placement.swap(edit self, from: Int, to: Int) {
  claim @basket == old @basket
  claim @slots == old @slots.with_item_at(from, @slots[to]).with_item_at(to, @slots[from])

  @slots.swap(from, to)
}

// The points that have a cutting, in the same order as `cuttings`.
pub fn Placement.taken_ties(self) -> List<Int> {
  claim every tie: Int {
    result.has(tie) == (0 <= tie < @slots.size and @slots[tie] is not none)
  }

  List.filled_by(@slots.size, tie => tie).filter(tie => @slots[tie] is not none)
}

pub fn Placement.cutting(self, frame: Frame, tie: Int) -> Cutting? {
  tied = try @slots[tie]
  Cutting { parent: tied.parent, at: frame.ties[tie], heading: tied.heading }
}

pub fn Placement.cuttings(self, frame: Frame) -> List<Cutting> {
  // They're the cuttings that were tied, each at its own tie point and at its own angle.
  claim every cutting: Cutting {
    result.has(cutting) == any tie, slot in @slots {
      slot == Tied { parent: cutting.parent, heading: cutting.heading }
        and frame.ties.get(tie) == cutting.at
    }
  }

  claim every parent: Parent {
    result.count(it => it.parent == parent) + @spare(parent) == @basket.count(it => it == parent)
  }

  var cuttings = List<Cutting>()
  for tie in 0..@slots.size {
    invariant every parent: Parent {
      cuttings.count(it => it.parent == parent) == tied_count(@slots[..tie], parent)
    }

    if @cutting(frame, tie) is some(cutting) { cuttings.push(cutting) }
  }

  cuttings
}
