import ./helpers { left, right }

// Two cuttings meet halfway along a strip, and so cover the three squares from one to the other.
const strip = Level("Strip", "", "#o#o#", [('A', :rose, right), ('B', :rose, left)])

test "the basket and the record come from the tested placement" {
  expect strip.empty_placement().spare(:rose) == 2
  expect strip.parents() == [Parent.rose]
  expect strip.record == 3
}

expect Level { ..strip, record: 50 }.goal() == 43
