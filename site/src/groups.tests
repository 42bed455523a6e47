type Thing = Int where 0 <= it < 8

fn links_of(pairs: [(Int, Int)]) -> List<Link> { pairs.map(((one, other)) => Link { one, other }) }

// Walks out along the links until there's nowhere new to go.
fn reachable_from(start: Int, links: [Link]) -> Set<Int> {
  var reached = Set.of([start])
  for _ in links {
    for link in links {
      if reached.has(link.one) { reached.add(link.other) }
      if reached.has(link.other) { reached.add(link.one) }
    }
  }

  reached
}

expect find_leaders(0, []) == []
expect find_leaders(3, links_of([(1, 1)])) == [0, 1, 2]
expect find_leaders(5, links_of([(0, 1), (2, 3), (1, 3), (3, 0)])) == [0, 0, 0, 0, 4]

test "things share a leader just when a walk joins them" (pairs: List<(Thing, Thing)>) {
  links = pairs.map(((one, other)) => Link { one, other })
  leaders = find_leaders(8, links)
  for a in 0..8 {
    reached = reachable_from(a, links)
    for b in 0..8 { expect (leaders[a] == leaders[b]) == reached.has(b) }
  }
}
