// A proof that counting the leaders is a way to count the groups.
part of survey

// How many of a parent's leaders there are among the cuttings before `end`.
spec fn leader_count(reef: Reef, parent: Parent, leaders: [Int], end: Int) -> Int {
  range_list(0, end).count(i => leaders.get(i) == i and reef.cuttings.get(i)?.parent == parent)
}

spec fn leads_one_before(
  end: Int,
  reef: Reef,
  parent: Parent,
  leaders: [Int],
  leader: Int,
) -> Bool {
  reef.cuttings.get(leader)?.parent == parent and any i in 0..end { leaders.get(i) == leader }
}

// Going through the cuttings in order, a new leader turns up just when a new group starts.
proof fn leaders_count_groups(reef: Reef, month: Int, parent: Parent, leaders: [Int], end: Int) {
  require 0 <= end <= leaders.size, leaders.size == reef.cuttings.size
  require every i, leader in leaders {
    0 <= leader < leaders.size and reef.cuttings[leader].parent == reef.cuttings[i].parent
  }

  require every a in 0..leaders.size {
    every b in 0..leaders.size { (leaders[a] == leaders[b]) == are_joined(reef, month, a, b) }
  }

  spec everyone = range_list(0, leaders.size)
  claim everyone.count(it => leads_one_before(end, reef, parent, leaders, it))
    == range_list(0, end).count(i => starts_a_group(reef, month, parent, i))

  if end > 0 {
    leaders_count_groups(reef, month, parent, leaders, end - 1)
    count_differs_at(
      everyone,
      leaders[end - 1],
      it => leads_one_before(end, reef, parent, leaders, it),
      it => leads_one_before(end - 1, reef, parent, leaders, it),
    )
  }
}
