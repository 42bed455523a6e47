// The controls for planting a frame.
import icons { Icon }
import ./coral { Parent }
import ./frame { tie_letter }
import ./game
import ./geometry { degrees_per_step }
import ./hand

pub view Basket() {
  <section class="basket" aria-label="Basket">
    <h2>
      if game.is_in_workshop { "Parents" } else { "Basket" }
    </h2>
    for parent in game.parents {
      <button
        class="plain"
        data-parent={parent.name}
        aria-pressed={hand.next_parent == parent}
        disabled={hand.spare(parent) == 0}
        on.click={hand.pick_up(parent)}
      >
        <Sprig parent={parent}/>
        <span>
          <strong>{parent.title}</strong>
          <small>"Grows {parent.pace} millimeters a month"</small>
          <small>
            "Forks by {2 * parent.spread * degrees_per_step}° every {parent.fork_months} months"
          </small>
        </span>
        if not game.is_in_workshop { <span class="spare">"{hand.spare(parent)} left"</span> }
      </button>
    }
  </section>
}

// A little drawing of how a parent forks.
pub view Sprig(parent: Parent) {
  spread = parent.spread * degrees_per_step

  <svg class="sprig" viewBox="-20 -25 40 40" aria-hidden="true">
    <path d="M0 12V0"/>
    for turn in [-spread, spread] {
      <g transform="rotate({turn}) translate(0 -11)">
        <path d="M0 11V0"/>
        <path d="M0 0V-9" transform="rotate({-spread})"/>
        <path d="M0 0V-9" transform="rotate({spread})"/>
      </g>
    }
  </svg>
}

pub view Selection() {
  <div class="selection" tabindex="-1">
    if hand.selected is some(tie) and hand.selected_cutting is some(cutting) {
      <button class="icon" aria-label="Turn left" on.click={hand.turn_selected(-1)}>
        <Icon name={icons.rotate_ccw}/>
      </button>
      <output>
        "{cutting.parent.title} at {tie_letter(tie)}, {cutting.heading * degrees_per_step}°"
      </output>
      <button class="icon" aria-label="Turn right" on.click={hand.turn_selected(1)}>
        <Icon name={icons.rotate_cw}/>
      </button>
      <button class="ghost" on.click={hand.untie_selected()}>"Untie"</button>
    } else if game.frame.ties.is_empty() {
      <p>"Cuttings need tie points, so add some first."</p>
    } else if hand.next_parent is some(parent) {
      <p>"Press a tie point to tie a {parent.title} cutting, and drag to aim it."</p>
    } else {
      <p>"Choose a cutting to turn it."</p>
    }
  </div>
}

// The children are the buttons that follow Undo, Redo and Clear.
pub view Edits(children: view()) {
  <div class="edits">
    <button
      class="ghost small"
      disabled={not game.can_retrace(:undo)}
      on.click={game.retrace(:undo)}
    >
      <Icon name={icons.undo_2}/>"Undo"
    </button>
    <button
      class="ghost small"
      disabled={not game.can_retrace(:redo)}
      on.click={game.retrace(:redo)}
    >
      <Icon name={icons.redo_2}/>"Redo"
    </button>
    <button
      class="ghost small"
      disabled={game.placement.taken_ties().is_empty()}
      on.click={game.clear()}
    >
      <Icon name={icons.eraser}/>"Clear"
    </button>
    children()
  </div>
}

pub view Hint() {
  <button class="ghost small" disabled={game.hint is none} on.click={game.take_hint()}>
    <Icon name={icons.lightbulb}/>"Hint"
  </button>
}
