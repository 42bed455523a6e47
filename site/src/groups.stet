// Connected groups of numbered things.

pub data Link { one: Int, other: Int }

// Paint the things any way you like, so long as both ends of each link match. Two things are
// connected if they come out the same color however you do it.
pub spec fn are_connected(links: [Link], a: Int, b: Int) -> Bool {
  every colors: List<Int> {
    if links_match(links, colors) { colors.get(a) == colors.get(b) }
  }
}

pub spec fn links_match(links: [Link], colors: [Int]) -> Bool {
  every link in links { colors.get(link.one) == colors.get(link.other) }
}

// Gives each thing the number of its group's leader, which is one of the group's own members.
pub fn find_leaders(count: Size, links: [Link]) -> List<Int> {
  require every link in links { 0 <= link.one < count and 0 <= link.other < count }
  claim result.size == count
  claim every leader in result { 0 <= leader < count and result[leader] == leader }
  claim every a in 0..count {
    every b in 0..count { (result[a] == result[b]) == are_connected(links, a, b) }
  }

  var leaders = List.filled_by(count, thing => thing)
  for done, link in links {
    invariant leaders.size == count and links_match(links[..done], leaders)
    invariant every thing in 0..count { are_connected(links, thing, leaders[thing]) }

    (kept, replaced) = (leaders[link.one], leaders[link.other])
    leaders = leaders.map(leader => if leader == replaced { kept } else { leader })
  }

  leaders
}
