import ./level { made_prefix, survey_after_five_years }
import ./placement { Tied }
import ./trial { Trial }

test "each tested placement makes one colony per parent, and leaves little of the frame bare" {
  level = levels[each(0..levels.size)]
  survey = survey_after_five_years(level.frame, level.tested)
  expect level.tested.is_complete()
  expect survey.colonies.size == level.parents().size
  expect Trial(level, level.tested).verdict(60) == :matched_the_diver
  expect level.goal() < level.record
  expect 10 * level.record >= 7 * level.frame.squares.size
}

// Progress is saved under a level's key, which for these has always been its name.
expect levels.map(level => level.key) == [
  "First Tie", "Strangers", "The Long Reach", "The Arch", "Three Families", "The Atoll",
  "Butterfly", "The Whole Reef",
]

expect Set.of(levels.map(level => level.key)).size == levels.size
expect levels.all(level => not level.key.starts_with(made_prefix))

test "hints lead from any planting to the diver's, in one for each cutting" (
  moves: List<(u8, Tied)>,
) {
  for level in levels {
    var placement = level.empty_placement()
    for (tie, cutting) in moves { placement.tie(Int(tie) % placement.slots.size, cutting) }
    for _ in level.tested.basket {
      if level.next_hint(placement) is some(tie) { level.follow_hint(edit placement, tie) }
    }

    expect placement == level.tested
  }
}
