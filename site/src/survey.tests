import ./helpers { cutting_at, down, left, open_frame, right, up }
import ./reef { grow }

test "an empty frame has no colonies and no cover" {
  survey = Survey(grow(open_frame, []), 60)
  expect survey.colonies.is_empty() and survey.covered.size == 0
}

test "relatives are two colonies until the month in which they meet" {
  reef = grow(open_frame, [cutting_at(:rose, 300, 300, down), cutting_at(:rose, 300, 350, up)])
  expect [4, 5, 60].map(month => Survey(reef, month).colony_count(:rose)) == [2, 1, 1]
}

test "a relative in the middle joins both sides, and a stranger keeps them apart" {
  middle = each(Parent.rose, Parent.gold)
  cuttings = [
    cutting_at(:rose, 260, 290, right),
    cutting_at(middle, 300, 300, up),
    cutting_at(:rose, 340, 290, left),
  ]
  groups = Survey(grow(open_frame, cuttings), 60).colonies.map(colony => colony.cuttings)
  if middle == :rose { expect groups == [[0, 1, 2]] } else { expect groups == [[0], [1], [2]] }
}

test "a square is covered from the month that a polyp enters it" {
  reef = grow(open_frame, [cutting_at(:rose, 300, 300, right)])
  expect [0, 4, 5, 12].map(month => Survey(reef, month).covered.size) == [1, 1, 2, 2]
}
