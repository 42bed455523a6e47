// Looks for a good placement for a level, by simulated annealing. Each line that it prints is
// better than the last, and can be pasted into levels.stet.
//
//     stet run design/search.stet -- LEVEL ROUNDS
import random
import /site/src/frame { tie_letter }
import /site/src/level { Level, survey_after_five_years }
import /site/src/levels { levels }
import /site/src/geometry { heading_count, turned }
import /site/src/placement { Placement }

const steps_per_round = 4000

// These two are in squares of cover.
const cost_of_a_colony = 25
const first_temperature = 8.0

fn merit(level: Level, placement: Placement) -> (Int, Bool) {
  survey = survey_after_five_years(level.frame, placement)
  extra_colonies = survey.colonies.size - level.parents().size
  (survey.covered.size - cost_of_a_colony * extra_colonies, extra_colonies == 0)
}

fn nudged(take placement: Placement, edit dice: random.Rng) -> Placement {
  taken = placement.taken_ties()
  tie = taken[dice.below(taken.size)]
  heading = placement.slots[tie]?.heading else panic("a taken tie point has a cutting")
  match dice.below(4) {
    0 => placement.aim(tie, dice.below(heading_count))
    1 => {
      placement.aim(tie, dice.below(heading_count))
      placement.swap(tie, dice.below(placement.slots.size))
    }
    else => placement.aim(tie, turned(heading, dice.below(5) - 2))
  }

  placement
}

fn as_source(placement: Placement) -> Text {
  entries = placement.taken_ties().filter_map(tie => {
    tied = try placement.slots[tie]
    "('{tie_letter(tie)}', :{tied.parent.name}, {tied.heading})"
  })

  "[{entries.join(", ")}]"
}

fn search(level: Level, rounds: Int) {
  var dice = random.new(1), best = 0
  for _ in 0..rounds {
    var current = copy level.tested, current_merit = 0
    for step in 0..steps_per_round {
      temperature = first_temperature * (1.0 - F64(step) / F64(steps_per_round))
      candidate = nudged(current, edit dice)
      (value, is_joined) = merit(level, candidate)
      if is_joined and value > best {
        best = value
        Console.print("{value} of {level.frame.squares.size}: {as_source(candidate)}")
      }

      if dice.float() < (F64(value - current_merit) / temperature).exp() {
        current = candidate
        current_merit = value
      }
    }
  }
}

fn main() -> u8 {
  [number, rounds] = Env.args().filter_map(word => word.to_int()) else {
    Log.line("Give a level's number, counting from 1, and how many rounds to search.")
    return 2
  }

  if not (1 <= number <= levels.size) {
    Log.line("The levels go from 1 to {levels.size}.")
    return 2
  }

  search(levels[number - 1], rounds)
  0
}
