// The controls under the frame.
import icons { Icon }
import ./basket { Selection }
import ./bench { ToolAdvice }
import ./coral { last_month }
import ./game
import ./years

pub view Dock() {
  <div class="dock">
    if years.has_reef {
      <Timeline/>
    } else if game.can_plant {
      <Selection/>
    } else {
      <ToolAdvice/>
    }
    // One button does both jobs, so that it keeps the focus.
    <button
      class.primary={not years.has_reef and game.placement.is_complete()}
      disabled={game.placement.taken_ties().is_empty()}
      on.click={game.grow_or_replant()}
    >
      if years.has_reef { "Replant" } else { "Let five years pass" }
    </button>
  </div>
}

view Timeline() {
  <div class="selection">
    <button
      class="icon"
      aria-label={if years.is_playing { "Pause" } else { "Play" }}
      on.click={years.play_or_pause()}
    >
      <Icon name={if years.is_playing { icons.pause } else { icons.play }}/>
    </button>
    <input
      type="range"
      aria-label="Month"
      min="0"
      max={last_month}
      value={years.month}
      on.input={years.go_to(value)}
    />
    <span class="date">{elapsed(years.month)}</span>
  </div>
}

pub fn elapsed(months: Int) -> Text { "{months / 12} yr {months % 12} mo" }
