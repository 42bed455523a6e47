// What the diver writes on the slate.
import icons { Icon }
import ./basket { Sprig }
import ./coral { Parent }
import ./frame { tie_letter }
import ./game
import ./level { Level, goal_for }
import ./levels { levels }
import ./survey { Survey }
import ./trial { Verdict }

pub view StarRow(earned: Int, out_of: Int = 3) {
  <span class="stars" role="img" aria-label="{earned} of {out_of.with_noun("star", "stars")}">
    for star in 0..out_of {
      <span class.earned={star < earned}><Icon name={icons.star}/></span>
    }
  </span>
}

pub fn goals_in_words(record: Size) -> List<Text> {
  [
    "Tie every cutting, and grow one colony per parent",
    "Also cover {goal_for(record)} squares",
    "Match the diver's {record} squares",
  ]
}

pub view Goals(level: Level) {
  earned = game.stars else 0

  <section class="goals">
    <h2>"Goals"</h2>
    for i, goal in goals_in_words(level.record) key i {
      <p>
        <StarRow earned={if i < earned { 1 } else { 0 }} out_of={1}/>{goal}
      </p>
    }
  </section>
}

pub view YourBest() {
  if game.best is some(best) {
    <div class="best">
      <p>"Your best: {best.cover.with_noun("square", "squares")}"</p>
      <button
        class="small"
        disabled={game.placement == best.placement}
        on.click={game.bring_back_best()}
      >
        "Bring back my best"
      </button>
    </div>
  }
}

pub view Outcome(verdict: Verdict) {
  stars = verdict.stars()

  <div class="verdict">
    <StarRow earned={stars}/>
    <p>{in_words(verdict)}</p>
    if stars > 0 and game.level_index is some(index) {
      if index + 1 < levels.size {
        <button class="primary" on.click={game.open_level(levels[index + 1])}>"Next frame"</button>
      } else {
        <small>"That was the last frame. Thank you for diving."</small>
      }
    }
  </div>
}

fn in_words(verdict: Verdict) -> Text {
  match verdict {
    :basket_not_empty => "The basket isn't empty yet. Replant, and tie the rest."
    :in_pieces(parents) => {
      apart = parents.map(parent => parent.title).join(", ")
      "Still in pieces: {apart}. Replant, and turn relatives toward each other."
    }
    :joined(short) => "Joined! Cover {more_squares(short)} for a second star."
    :thriving(short) => "A thriving frame! Cover {more_squares(short)} to match the diver."
    :matched_the_diver => "That's as fine a reef as the diver's own!"
    :beat_the_diver(margin) => "You covered {more_squares(margin)} than the diver ever has!"
  }
}

fn more_squares(count: Int) -> Text { count.with_noun("more square", "more squares") }

pub view Findings(survey: Survey) {
  squares = game.frame.squares.size

  <section class="findings">
    <h2>"Survey"</h2>
    for parent in game.parents if not game.is_in_workshop or survey.colony_count(parent) > 0 {
      <p data-parent={parent.name}>
        <Sprig parent={parent}/>
        <strong>
          "{parent.title}: {survey.colony_count(parent).with_noun("colony", "colonies")}"
        </strong>
        <small>{members(survey, parent)}</small>
      </p>
    }
    <label>
      <strong>"{survey.covered.size} of {squares} squares covered"</strong>
      <progress value={survey.covered.size} max={squares}></progress>
    </label>
  </section>
}

// Says which cuttings have joined, as in "A+C, F".
fn members(survey: Survey, parent: Parent) -> Text {
  survey.colonies
    .filter(colony => colony.parent == parent)
    .map(colony => colony.cuttings.map(cutting => letter_of(cutting)).join("+"))
    .join(", ")
}

fn letter_of(cutting: Int) -> Text { tie_letter(game.placement.taken_ties()[cutting]) }
