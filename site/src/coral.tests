const tip = Cutting { parent: :rose, at: Point { x: 0, y: 0 }, heading: 0 }.first_polyp(0)

// Which of a cutting's first fifteen branches would meet this one, if they all lay in one place.
fn branches_met(branch: Branch, cutting: Int) -> List<Int> {
  List
    .filled_by(15, i => i + 1)
    .filter(other => Polyp { ..tip, branch }.touches(Polyp { ..tip, cutting, branch: other }))
}

test "a branch meets every branch of its own cutting, except for those around its two forks" {
  expect branches_met(1, 0) == [4, 5, 6, 7, 8, 9, 10, 11, 12, 13, 14, 15]
  expect branches_met(2, 0) == [6, 7, 8, 9, 10, 11, 12, 13, 14, 15]
  expect branches_met(5, 0) == [1, 3, 6, 7, 8, 9, 12, 13, 14, 15]
}

test "a branch meets every branch of another cutting" {
  expect branches_met(each(1, 2, 5), 1).size == 15
}

test "polyps meet at 10 millimeters, and no farther" {
  other = Polyp { ..tip, cutting: 1, at: Point { x: 6000, y: -8000 } }
  expect tip.touches(other)
  expect not tip.touches(Polyp { ..other, at: Point { x: 6001, y: -8000 } })
}
