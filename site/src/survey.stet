// What a diver counts on a visit: the colonies, and the squares of mesh that have coral in them.
import ./coral { Parent }
import ./frame { Square, lies_in, square_at }
import ./groups { Link, are_connected, find_leaders, links_match }
import ./reef { Reef }

part proofs/counting

// `cuttings` are positions in the reef's list, and `leader` is one of them.
pub data Colony { parent: Parent, leader: Int, cuttings: List<Int> }

pub data Survey { colonies: List<Colony>, covered: Set<Square> }

// Whether a chain of fusions runs between two cuttings by this month.
pub spec fn are_joined(reef: Reef, month: Int, one: Int, other: Int) -> Bool {
  are_connected(fusions(reef, month), one, other)
}

// Each of a parent's connected groups is counted once, at the first of its cuttings.
pub spec fn group_count(reef: Reef, month: Int, parent: Parent) -> Int {
  range_list(0, reef.cuttings.size).count(i => starts_a_group(reef, month, parent, i))
}

spec fn starts_a_group(reef: Reef, month: Int, parent: Parent, cutting: Int) -> Bool {
  reef.cuttings.get(cutting)?.parent == parent
    and every earlier in 0..cutting { not are_joined(reef, month, earlier, cutting) }
}

pub fn Survey.new(reef: Reef, month: Int) -> Survey {
  claim every parent: Parent {
    result.colony_count(parent) == group_count(reef, month, parent)
  }

  // A parent that has any cuttings has a colony, and it only has just one if they're all joined.
  claim every parent: Parent {
    (result.colony_count(parent) > 0) == any cutting in reef.cuttings { cutting.parent == parent }
  }

  claim every i, one in reef.cuttings {
    every j, other in reef.cuttings {
      if one.parent == other.parent and result.colony_count(one.parent) == 1 {
        are_joined(reef, month, i, j)
      }
    }
  }

  // Two cuttings are listed together just when they're joined, and under their own parent.
  claim every one in 0..reef.cuttings.size {
    every other in 0..reef.cuttings.size {
      are_joined(reef, month, one, other)
        == any colony in result.colonies { colony.cuttings.has(one) and colony.cuttings.has(other) }
    }
  }

  claim every colony in result.colonies {
    every i in colony.cuttings { reef.cuttings.get(i)?.parent == colony.parent }
  }

  claim every square: Square {
    result.covered.has(square)
      == any polyp in reef.polyps { polyp.month <= month and lies_in(polyp.at, square) }
  }

  Survey { colonies: find_colonies(reef, month), covered: covered_squares(reef, month) }
}

pub fn Survey.colony_count(self, parent: Parent) -> Int {
  @colonies.count(colony => colony.parent == parent)
}

fn fusions(reef: Reef, month: Int) -> List<Link> {
  claim every link in result {
    0 <= link.one < reef.cuttings.size
      and 0 <= link.other < reef.cuttings.size
      and reef.cuttings[link.one].parent == reef.cuttings[link.other].parent
  }

  claim every link in result {
    any contact in reef.contacts {
      contact.tip.month <= month
        and link == Link { one: contact.tip.cutting, other: contact.met.cutting }
    }
  }

  claim every contact in reef.contacts {
    if contact.tip.parent == contact.met.parent and contact.tip.month <= month {
      result.has(Link { one: contact.tip.cutting, other: contact.met.cutting })
    }
  }

  reef.contacts
    .filter(contact => contact.is_fusion() and contact.tip.month <= month)
    .map(contact => Link { one: contact.tip.cutting, other: contact.met.cutting })
}

fn find_colonies(reef: Reef, month: Int) -> List<Colony> {
  spec links = fusions(reef, month)

  // There's exactly one colony for each connected group.
  claim every colony in result { 0 <= colony.leader < reef.cuttings.size }
  claim every cutting in 0..reef.cuttings.size {
    any colony in result { are_connected(links, cutting, colony.leader) }
  }

  claim every later in 0..result.size {
    every earlier in 0..later {
      not are_connected(links, result[earlier].leader, result[later].leader)
    }
  }

  // No colony mixes parents, however long its chain of fusions.
  claim every colony in result {
    every i, cutting in reef.cuttings {
      if are_connected(links, i, colony.leader) { cutting.parent == colony.parent }
    }
  }

  claim every colony in result {
    every i: Int {
      colony.cuttings.has(i)
        == (0 <= i < reef.cuttings.size and are_connected(links, i, colony.leader))
    }
  }

  claim every parent: Parent {
    result.count(colony => colony.parent == parent) == group_count(reef, month, parent)
  }

  prove links_match(links, reef.cuttings.map(cutting => Int(cutting.parent)))
  leaders = find_leaders(reef.cuttings.size, fusions(reef, month))
  everyone = List.filled_by(leaders.size, cutting => cutting)
  var colonies = List<Colony>()
  for leader in 0..leaders.size {
    invariant every colony in colonies {
      0 <= colony.leader < leader
        and leaders[colony.leader] == colony.leader
        and colony.parent == reef.cuttings[colony.leader].parent
    }

    invariant every i in 0..leader {
      leaders[i] != i or any colony in colonies { colony.leader == i }
    }

    invariant every colony in colonies {
      every i: Int {
        colony.cuttings.has(i) == (0 <= i < leaders.size and leaders[i] == colony.leader)
      }
    }

    invariant every parent: Parent {
      colonies.count(colony => colony.parent == parent)
        == leader_count(reef, parent, leaders, leader)
    }

    if leaders[leader] != leader { continue }
    cuttings = everyone.filter(cutting => leaders[cutting] == leader)
    colonies.push(Colony { parent: reef.cuttings[leader].parent, leader, cuttings })
  }

  prove every parent: Parent {
    colonies.count(colony => colony.parent == parent) == group_count(reef, month, parent)
  } by {
    leaders_count_groups(reef, month, parent, leaders, leaders.size)
    count_same(
      range_list(0, leaders.size),
      it => leads_one_before(leaders.size, reef, parent, leaders, it),
      i => leaders.get(i) == i and reef.cuttings.get(i)?.parent == parent,
    )
  }

  colonies
}

fn covered_squares(reef: Reef, month: Int) -> Set<Square> {
  Set.of(reef.polyps.filter(polyp => polyp.month <= month).map(polyp => square_at(polyp.at)))
}
