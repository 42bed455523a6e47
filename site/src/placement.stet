// Which cuttings are tied where, and which are still in the basket.
import json { Json }
import ./coral { Cutting, Parent }
import ./frame { Frame }
import ./geometry { Heading }

pub data Tied { parent: Parent, heading: Heading }
Tied is Json

// There's one slot for each tie point, so a placement can't hold two cuttings at one point, or
// remember the order in which they were tied.
pub type Placement { pub readonly basket: List<Parent>, pub readonly slots: List<Tied?> }
  claim every parent: Parent {
    tied_count(@slots, parent) <= @basket.count(it => it == parent)
  }

fn tied_count(slots: [Tied?], parent: Parent) -> Int { slots.count(slot => slot?.parent == parent) }

pub fn Placement.new(basket: [Parent], tie_count: Size) -> Placement {
  Placement { basket, slots: List.filled(tie_count, none) }
}

// How many of this parent's cuttings are still in the basket.
pub fn Placement.spare(self, parent: Parent) -> Int {
  claim result >= 0

  @basket.count(it => it == parent) - tied_count(@slots, parent)
}

pub fn Placement.is_complete(self) -> Bool { Parent.all.all(parent => @spare(parent) == 0) }

// Returns false if the point is taken, or the basket has no such cutting left.
pub fn Placement.tie(edit self, tie: Int, cutting: Tied) -> ignorable Bool {
  require 0 <= tie < @slots.size
  claim result == old (@slots[tie] is none and @spare(cutting.parent) > 0)
  claim if result { @slots[tie] == cutting } else { identical(self, old self) }

  if @slots[tie] is not none or @spare(cutting.parent) == 0 { return false }
  @slots[tie] = cutting
  true
}

pub fn Placement.untie(edit self, tie: Int) { @slots[tie] = none }

pub fn Placement.aim(edit self, tie: Int, heading: Heading) {
  if @slots[tie] is some(cutting) { @slots[tie] = Tied { ..cutting, heading } }
}

// Moves a cutting to another point. Whatever was there takes its place.
pub fn Placement.swap(edit self, from: Int, to: Int) { @slots.swap(from, to) }

// The points that have a cutting, in the same order as `cuttings`.
pub fn Placement.taken_ties(self) -> List<Int> {
  List.filled_by(@slots.size, tie => tie).filter(tie => @slots[tie] is not none)
}

pub fn Placement.cutting(self, frame: Frame, tie: Int) -> Cutting? {
  tied = try @slots[tie]
  Cutting { parent: tied.parent, at: frame.ties[tie], heading: tied.heading }
}

pub fn Placement.cuttings(self, frame: Frame) -> List<Cutting> {
  @taken_ties().filter_map(tie => @cutting(frame, tie))
}
