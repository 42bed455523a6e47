import ./helpers { cutting_at, down, left, open_frame, right, up }
import ./reef { grow }

test "an empty frame has no colonies and no cover" {
  survey = Survey(grow(open_frame, []), 60)
  expect survey.colonies.is_empty() and survey.covered.size == 0
}

test "relatives are two colonies until the month in which they meet" {
  reef = grow(open_frame, [cutting_at(:rose, 300, 300, down), cutting_at(:rose, 300, 350, up)])
  expect [4, 5, 60].map(month => Survey(reef, month).colony_count(:rose)) == [2, 1, 1]
}

test "a relative in the middle joins both sides, and a stranger keeps them apart" {
  middle = each(Parent.rose, Parent.gold)
  cuttings = [
    cutting_at(:rose, 260, 290, right),
    cutting_at(middle, 300, 300, up),
    cutting_at(:rose, 340, 290, left),
  ]
  groups = Survey(grow(open_frame, cuttings), 60).colonies.map(colony => colony.cuttings)
  if middle == :rose { expect groups == [[0, 1, 2]] } else { expect groups == [[0], [1], [2]] }
}

test "a tip that meets a stranger and a relative in the same month still fuses" {
  // Going up from (300, 330), month 5 takes it from 10.8 millimeters off Gold's base to 7.8, and
  // from 13 off its relative's to 9.4.
  cuttings = [
    cutting_at(:rose, 300, 330, up),
    cutting_at(:gold, 294, 305, left),
    cutting_at(:rose, 305, 302, right),
  ]
  reef = grow(open_frame, cuttings)
  contacts = reef.contacts.filter(it => it.tip.cutting == 0)
  expect contacts.map(it => (it.tip.month, it.met.cutting)) == [(5, 1), (5, 2)]
  expect [4, 5].map(month => Survey(reef, month).colony_count(:rose)) == [2, 1]
}

test "a square is covered from the month that a polyp enters it" {
  reef = grow(open_frame, [cutting_at(:rose, 300, 300, right)])
  expect [0, 4, 5, 12].map(month => Survey(reef, month).covered.size) == [1, 1, 2, 2]
}
