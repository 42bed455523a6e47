import ./level { survey_after_five_years }

test "each tested placement makes one colony per parent, and leaves little of the frame bare" {
  level = levels[each(0..levels.size)]
  survey = survey_after_five_years(level.frame, level.tested)
  expect level.tested.is_complete()
  expect survey.colonies.size == level.parents().size
  expect level.stars(level.tested, survey) == 3
  expect level.goal() < level.record
  expect 10 * level.record >= 7 * level.frame.squares.size
}

// Progress is saved under a level's name.
expect Set.of(levels.map(level => level.name)).size == levels.size
