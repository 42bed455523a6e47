// A placement that's been left to grow, and what the diver makes of it.
import ./coral { Parent, last_month }
import ./level { Level, Stars }
import ./placement { Placement }
import ./reef { Reef, grow }
import ./survey { Survey, are_joined, group_count }

// The numbers are in squares.
pub type Verdict =
  | basket_not_empty
  | in_pieces(parents: List<Parent>)
  | joined(short_of_goal: Int)
  | thriving(short_of_record: Int)
  | matched_the_diver
  | beat_the_diver(margin: Int)

pub table Verdict.stars(self) -> Stars {
  :basket_not_empty or :in_pieces(_)       => 0
  :joined(_)                               => 1
  :thriving(_)                             => 2
  :matched_the_diver or :beat_the_diver(_) => 3
}

// Only a Trial gives a verdict, so a placement can't be judged by some other reef.
pub type Trial {
  pub readonly level: Level,
  pub readonly placement: Placement,
  pub readonly reef: Reef,
}
  claim @placement.basket == @level.tested.basket
  claim @placement.slots.size == @level.frame.ties.size
  claim identical(@reef, grow(@level.frame, @placement.cuttings(@level.frame)))
  claim every parent: Parent {
    @reef.cuttings.count(it => it.parent == parent) + @placement.spare(parent)
      == @placement.basket.count(it => it == parent)
  }

pub fn Trial.new(level: Level, placement: Placement) -> Trial {
  require placement.basket == level.tested.basket
  require placement.slots.size == level.frame.ties.size
  claim identical(result.level, level) and result.placement == placement

  Trial { level, placement, reef: grow(level.frame, placement.cuttings(level.frame)) }
}

// This is none until the five years are over.
pub fn Trial.verdict(self, month: Int) -> Verdict? {
  spec basket = @level.tested.basket
  spec cover = Survey(@reef, 60).covered.size
  spec is_all_tied = every parent: Parent {
    @reef.cuttings.count(it => it.parent == parent) == basket.count(it => it == parent)
  }

  spec is_whole = is_all_tied and every parent in basket { group_count(@reef, 60, parent) == 1 }

  claim (result is none) == (month < 60)
  claim if result is some(verdict) {
    (verdict.stars() >= 1) == is_whole
      and (verdict.stars() >= 2) == (is_whole and 100 * cover >= 85 * @level.record)
      and (verdict.stars() == 3) == (is_whole and cover >= @level.record)
  }

  // What the player is told is true of their own reef.
  claim if result is some(verdict) {
    match verdict {
      :basket_not_empty => not is_all_tied
      :in_pieces(parents) => is_all_tied
        and not parents.is_empty()
        and every parent: Parent { parents.has(parent) == (group_count(@reef, 60, parent) > 1) }
      :joined(short) => short > 0 and cover + short == @level.goal()
      :thriving(short) => short > 0 and cover + short == @level.record
      :matched_the_diver => cover == @level.record
      :beat_the_diver(margin) => margin > 0 and cover == @level.record + margin
    }
  }

  // No star is given while two relatives are apart.
  claim if result is some(verdict) and verdict.stars() > 0 {
    every i, one in @reef.cuttings {
      every j, other in @reef.cuttings {
        if one.parent == other.parent { are_joined(@reef, 60, i, j) }
      }
    }
  }

  if month < last_month { return none }
  survey = Survey(@reef, last_month)
  prove is_all_tied == @placement.is_complete()
  prove if is_all_tied {
    every parent: Parent { (survey.colony_count(parent) > 0) == basket.has(parent) }
  }

  judge(@level, @placement, survey)
}

// The first star is for one colony per parent, the second for the goal, and the third for the
// record.
fn judge(level: Level, placement: Placement, survey: Survey) -> Verdict {
  // Leaving a cutting in the basket is no way to make a parent's colony whole.
  claim if result.stars() > 0 {
    every parent: Parent { placement.spare(parent) == 0 }
  }

  claim if result.stars() > 0 {
    every parent in level.tested.basket { survey.colony_count(parent) == 1 }
  }

  if not placement.is_complete() { return :basket_not_empty }
  apart = level.parents().filter(parent => survey.colony_count(parent) != 1)
  if not apart.is_empty() { return :in_pieces(apart) }

  cover = survey.covered.size
  if cover > level.record { return :beat_the_diver(cover - level.record) }
  if cover == level.record { return :matched_the_diver }
  if cover >= level.goal() {
    :thriving(level.record - cover)
  } else {
    :joined(level.goal() - cover)
  }
}
