// The five years, as the player watches them pass.
import ./coral { last_month }
import ./draft { GrownDraft }
import ./reef { Reef }
import ./survey { Survey }
import ./trial { Trial }

const months_a_second = 12.0

pub type Growth = trial(Trial) | draft(GrownDraft)

// This is none while the player is planting.
pub var growth: Growth? = none
pub live has_reef = @growth is not none
pub live trial: Trial? = if @growth is some(:trial(trial)) { trial } else { none }

pub live reef: Reef? = match @growth {
  some(:trial(trial)) => trial.reef
  some(:draft(grown)) => grown.reef
  none => none
}

pub var is_playing = false

// The reef has already been grown, so time only decides how much of it shows.
pub var time = 0.0
pub live month = @time.floor().to_int_clamped(0, last_month)
pub live survey = @reef.map(it => Survey(it, @month))
pub live verdict = @trial?.verdict(@month)
pub live is_over = @month == last_month

task pass_time {
  run while @is_playing

  var last_frame = await Window.next_frame()
  while not @is_over {
    now = await Window.next_frame()

    // A hidden tab gets no frames, so a long gap is cut short.
    seconds = min(now - last_frame, 250.0) / 1000.0
    last_frame = now
    @time = min(@time + seconds * months_a_second, F64(last_month))
  }

  @is_playing = false
}

pub fn watch(take growth: Growth) {
  @growth = growth
  @time = 0.0
  if Window.matches_media("(prefers-reduced-motion: reduce)") {
    go_to(last_month)
  } else {
    @is_playing = true
  }
}

pub fn play_or_pause() {
  if @is_over { @time = 0.0 }
  @is_playing = not @is_playing
}

pub fn go_to(chosen_month: Int) {
  @is_playing = false
  @time = F64(chosen_month)
}

pub fn rewind() {
  @growth = none
  go_to(0)
}
