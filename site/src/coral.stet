// How one coral grows when nothing is in its way. A branch is a chain of polyps, one for each
// month.
import ./geometry { Heading, Point, millimeter, turned }

pub const last_month = 60

// Polyps are in contact when their centers are this close. That's twice what the fastest tip grows
// in a month, so a tip can't step over a branch.
pub const contact_distance = 10 * millimeter

// `pace` is in millimeters a month, and `spread` is how many steps each side of a fork turns.
pub table Parent | title: Str | pace: Int | fork_months: Int | spread: Int {
  rose           | "Rose"     | 4         | 12               | 2
  gold           | "Gold"     | 4         | 15               | 3
  violet         | "Violet"   | 5         | 18               | 1
  mint           | "Mint"     | 3         | 12               | 4
}

pub data Cutting { parent: Parent, at: Point, heading: Heading }

pub data Polyp {
  cutting: Int,  // This is its cutting's position in the reef's list.
  parent: Parent,
  branch: Int,  // The trunk is branch 1, and branch n forks into 2n and 2n + 1.
  month: Int,
  at: Point,
  heading: Heading,
}

pub fn Cutting.first_polyp(self, cutting: Int) -> Polyp {
  Polyp { cutting, parent: @parent, branch: 1, month: 0, at: @at, heading: @heading }
}

pub fn Polyp.is_fork(self) -> Bool { @month > 0 and @month % @parent.fork_months == 0 }

// What grows from this polyp in the next month.
pub fn Polyp.buds(self) -> List<Polyp> {
  claim every bud in result {
    bud.cutting == @cutting and bud.parent == @parent and bud.month == @month + 1
  }

  if not @is_fork() { return [@bud(@branch, @heading)] }
  left = @bud(2 * @branch, turned(@heading, -@parent.spread))
  right = @bud(2 * @branch + 1, turned(@heading, @parent.spread))
  [left, right]
}

fn Polyp.bud(self, branch: Int, heading: Heading) -> Polyp {
  Polyp { ..self, branch, heading, month: @month + 1, at: @at.moved(heading, @parent.pace) }
}

// Neighbors along a branch, or around a fork, are close without having met.
pub fn Polyp.touches(self, other: Polyp) -> Bool {
  claim if @cutting != other.cutting { result == @at.is_within(contact_distance, other.at) }

  @at.is_within(contact_distance, other.at)
    and not (@cutting == other.cutting and share_a_fork(@branch, other.branch))
}

fn share_a_fork(one: Int, other: Int) -> Bool {
  one / 2 == other / 2 or one / 2 == other or one == other / 2
}
