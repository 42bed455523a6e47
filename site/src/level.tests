import ./helpers { strip }

test "the basket and the record come from the tested placement" {
  expect strip.empty_placement().spare(:rose) == 2
  expect strip.parents() == [Parent.rose]
  expect strip.record == 3
}

expect Level { ..strip, record: 50 }.goal() == 43
