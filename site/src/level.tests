import ./frame { Square }
import ./helpers { left, right }
import ./survey { Colony }

// Two cuttings meet halfway along a strip, and so cover the three squares from one to the other.
const strip = Level("Strip", "", "#o#o#", [('A', :rose, right), ('B', :rose, left)])

fn survey_of(colonies: Int, squares: Int) -> Survey {
  Survey {
    colonies: List.filled_by(colonies, i => Colony { parent: :rose, leader: i, cuttings: [i] }),
    covered: Set.of(List.filled_by(squares, column => Square { column, row: 0 })),
  }
}

test "the basket and the record come from the tested placement" {
  expect strip.empty_placement().spare(:rose) == 2
  expect strip.parents() == [Parent.rose]
  expect strip.record == 3
}

test "cover earns stars only once the colonies are joined" {
  level = Level { ..strip, record: 50 }
  expect level.goal() == 43
  covers = [42, 43, 49, 50, 51]
  expect covers.map(cover => level.stars(level.tested, survey_of(1, cover))) == [1, 2, 2, 3, 3]
  expect level.stars(level.tested, survey_of(2, 51)) == 0
}

test "a cutting that's left in the basket costs every star" {
  var placement = copy strip.tested
  placement.untie(1)
  expect strip.stars(placement, survey_of(1, 5)) == 0
}
