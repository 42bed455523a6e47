// What a diver counts on a visit: the colonies, and the squares of mesh that have coral in them.
import ./coral { Parent }
import ./frame { Square, square_at }
import ./groups { Link, are_connected, find_leaders, links_match }
import ./reef { Reef }

// `cuttings` are positions in the reef's list, and `leader` is one of them.
pub data Colony { parent: Parent, leader: Int, cuttings: List<Int> }

pub data Survey { colonies: List<Colony>, covered: Set<Square> }

pub fn Survey.new(reef: Reef, month: Int) -> Survey {
  Survey { colonies: find_colonies(reef, month), covered: covered_squares(reef, month) }
}

pub fn Survey.colony_count(self, parent: Parent) -> Int {
  @colonies.count(colony => colony.parent == parent)
}

fn fusions(reef: Reef, month: Int) -> List<Link> {
  claim every link in result {
    0 <= link.one < reef.cuttings.size
      and 0 <= link.other < reef.cuttings.size
      and reef.cuttings[link.one].parent == reef.cuttings[link.other].parent
  }

  claim every link in result {
    any contact in reef.contacts {
      contact.tip.month <= month
        and link == Link { one: contact.tip.cutting, other: contact.met.cutting }
    }
  }

  claim every contact in reef.contacts {
    if contact.tip.parent == contact.met.parent and contact.tip.month <= month {
      result.has(Link { one: contact.tip.cutting, other: contact.met.cutting })
    }
  }

  reef.contacts
    .filter(contact => contact.is_fusion() and contact.tip.month <= month)
    .map(contact => Link { one: contact.tip.cutting, other: contact.met.cutting })
}

fn find_colonies(reef: Reef, month: Int) -> List<Colony> {
  spec links = fusions(reef, month)

  // There's exactly one colony for each connected group.
  claim every colony in result { 0 <= colony.leader < reef.cuttings.size }
  claim every cutting in 0..reef.cuttings.size {
    any colony in result { are_connected(links, cutting, colony.leader) }
  }

  claim every later in 0..result.size {
    every earlier in 0..later {
      not are_connected(links, result[earlier].leader, result[later].leader)
    }
  }

  // No colony mixes parents, however long its chain of fusions.
  claim every colony in result {
    every i, cutting in reef.cuttings {
      if are_connected(links, i, colony.leader) { cutting.parent == colony.parent }
    }
  }

  prove links_match(links, reef.cuttings.map(cutting => Int(cutting.parent)))
  leaders = find_leaders(reef.cuttings.size, fusions(reef, month))
  everyone = List.filled_by(leaders.size, cutting => cutting)
  var colonies = List<Colony>()
  for leader in 0..leaders.size {
    invariant every colony in colonies {
      0 <= colony.leader < leader
        and leaders[colony.leader] == colony.leader
        and colony.parent == reef.cuttings[colony.leader].parent
    }

    invariant every i in 0..leader {
      leaders[i] != i or any colony in colonies { colony.leader == i }
    }

    if leaders[leader] != leader { continue }
    cuttings = everyone.filter(cutting => leaders[cutting] == leader)
    colonies.push(Colony { parent: reef.cuttings[leader].parent, leader, cuttings })
  }

  colonies
}

fn covered_squares(reef: Reef, month: Int) -> Set<Square> {
  Set.of(reef.polyps.filter(polyp => polyp.month <= month).map(polyp => square_at(polyp.at)))
}
