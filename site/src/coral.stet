// How one coral grows when nothing is in its way. A branch is a chain of polyps, one for each
// month.
import ./geometry { Heading, Point, is_move, millimeter, squared_distance, turned }

pub const last_month = 60

// Polyps are in contact when their centers are this close. That's twice what the fastest tip grows
// in a month, so a tip can't step over a branch.
pub const contact_distance = 10 * millimeter

// `pace` is in millimeters a month, and `spread` is how many steps each side of a fork turns.
pub table Parent | title: Str | pace: Int | fork_months: Int | spread: Int {
  rose           | "Rose"     | 4         | 12               | 2
  gold           | "Gold"     | 4         | 15               | 3
  violet         | "Violet"   | 5         | 18               | 1
  mint           | "Mint"     | 3         | 12               | 4
}

pub data Cutting { parent: Parent, at: Point, heading: Heading }

// The trunk is branch 1, and branch n forks into 2n and 2n + 1.
pub type Branch = Int where it >= 1

pub data Polyp {
  cutting: Int,  // This is its cutting's position in the reef's list.
  parent: Parent,
  branch: Branch,
  month: Int,
  at: Point,
  heading: Heading,
}

pub fn Cutting.first_polyp(self, cutting: Int) -> Polyp {
  Polyp { cutting, parent: @parent, branch: 1, month: 0, at: @at, heading: @heading }
}

pub fn Polyp.is_fork(self) -> Bool { @month > 0 and @month % @parent.fork_months == 0 }

// A tip grows straight ahead, except that at its parent's interval it forks to both sides.
pub spec fn is_bud_of(bud: Polyp, tip: Polyp) -> Bool {
  opaque

  claim if result {
    bud.cutting == tip.cutting and bud.parent == tip.parent and bud.month == tip.month + 1
  }

  spread = tip.parent.spread
  is_straight = bud.branch == tip.branch and bud.heading == tip.heading
  is_left = bud.branch == 2 * tip.branch and bud.heading == (tip.heading + 24 - spread) % 24
  is_right = bud.branch == 2 * tip.branch + 1 and bud.heading == (tip.heading + spread) % 24
  is_due = tip.month > 0 and tip.month % tip.parent.fork_months == 0

  bud.cutting == tip.cutting
    and bud.parent == tip.parent
    and bud.month == tip.month + 1
    and is_move(tip.at, bud.at, bud.heading, tip.parent.pace)
    and if is_due { is_left or is_right } else { is_straight }
}

// What grows from this polyp in the next month.
pub fn Polyp.buds(self) -> List<Polyp> {
  claim every bud: Polyp { result.has(bud) == is_bud_of(bud, self) }
  claim every bud in result {
    bud.cutting == @cutting and bud.parent == @parent and bud.month == @month + 1
  }

  if not @is_fork() { return [@bud(@branch, @heading)] }
  left = @bud(2 * @branch, turned(@heading, -@parent.spread))
  right = @bud(2 * @branch + 1, turned(@heading, @parent.spread))
  [left, right]
}

fn Polyp.bud(self, branch: Branch, heading: Heading) -> Polyp {
  Polyp { ..self, branch, heading, month: @month + 1, at: @at.moved(heading, @parent.pace) }
}

// Polyps within 10 millimeters have met, even if they're of one cutting. The only exception is for
// neighbors along a branch, or among the three branches around one fork.
pub spec fn are_in_contact(one: Polyp, other: Polyp) -> Bool {
  squared_distance(one.at, other.at) <= 10_000 * 10_000
    and not (one.cutting == other.cutting and are_around_one_fork(one.branch, other.branch))
}

spec fn are_around_one_fork(one: Int, other: Int) -> Bool {
  (low, high) = (min(one, other), max(one, other))
  is_left_and_right = low % 2 == 0 and high == low + 1
  low == high or high == 2 * low or high == 2 * low + 1 or is_left_and_right
}

pub fn Polyp.touches(self, other: Polyp) -> Bool {
  claim result == are_in_contact(self, other)
  claim if @cutting != other.cutting { result == @at.is_within(contact_distance, other.at) }

  @at.is_within(contact_distance, other.at)
    and not (@cutting == other.cutting and share_a_fork(@branch, other.branch))
}

fn share_a_fork(one: Branch, other: Branch) -> Bool {
  one / 2 == other / 2 or one / 2 == other or one == other / 2
}
