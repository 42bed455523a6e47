const rose = Tied { parent: :rose, heading: 3 }
const gold = Tied { parent: :gold, heading: 9 }

test "a point holds one cutting, and the basket runs out" {
  var placement = Placement([:rose, :gold], 3)
  expect placement.tie(0, rose)
  expect not placement.tie(0, gold)
  expect not placement.tie(1, rose)
  expect not placement.is_complete()
  expect placement.tie(1, gold)
  expect placement.is_complete()
  placement.untie(0)
  expect (placement.spare(:rose), placement.spare(:gold)) == (1, 0)
}

test "a cutting keeps its heading when it's moved" {
  var placement = Placement([:rose, :gold], 3)
  placement.tie(0, rose)
  placement.tie(2, gold)
  placement.aim(0, 20)
  placement.swap(0, 2)
  cuttings = placement.cuttings(Frame("ooo")).map(it => (it.parent.name, it.at.x, it.heading))
  expect cuttings == [("gold", 20_000, 9), ("rose", 100_000, 20)]
  expect placement.taken_ties() == [0, 2]
}

test "the cuttings come in the order of the taken ties" (moves: List<(u8, Tied)>) {
  frame = Frame("ooo\nooo")
  var placement = Placement([:rose, :rose, :gold, :violet, :mint], 6)
  for (tie, cutting) in moves { placement.tie(Int(tie) % 6, cutting) }
  expect placement.cuttings(frame).map(it => it.at)
    == placement.taken_ties().map(tie => frame.ties[tie])
}
