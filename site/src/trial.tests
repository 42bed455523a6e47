import ./frame { Square }
import ./helpers { strip }
import ./levels { levels }
import ./survey { Colony }

fn survey_of(colonies: Int, squares: Int) -> Survey {
  Survey {
    colonies: List.filled_by(colonies, i => Colony { parent: :rose, leader: i, cuttings: [i] }),
    covered: Set.of(List.filled_by(squares, column => Square { column, row: 0 })),
  }
}

test "cover earns stars only once the colonies are joined" {
  level = levels[0]
  expect (level.goal(), level.record) == (37, 43)
  verdicts = [36, 37, 42, 43, 44].map(cover => judge(level, level.tested, survey_of(1, cover)))
  expect verdicts
    == [:joined(1), :thriving(6), :thriving(1), :matched_the_diver, :beat_the_diver(1)]
  expect verdicts.map(verdict => verdict.stars()) == [1, 2, 2, 3, 3]
  expect judge(level, level.tested, survey_of(2, 44)).stars() == 0
}

test "a cutting that's left in the basket costs every star" {
  var placement = copy strip.tested
  placement.untie(1)
  expect judge(strip, placement, survey_of(1, 5)).stars() == 0
  expect Trial(strip, placement).verdict(60) == :basket_not_empty
}

test "a reef that's finished early still waits five years for its verdict" {
  trial = Trial(strip, strip.tested)
  expect trial.verdict(each(0..60)) is none
  expect trial.verdict(60) == :matched_the_diver
}
