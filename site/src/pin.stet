// Keeps the picture still while it's pressed, with pin.css. A press can rearrange the page, as when
// it ends a reef, and if the picture then moved under the pointer, that would count as a drag.
import browser
import page
import ./gesture

// The picture is pinned where it was pressed, for as long as the gesture lasts.
var pressed_box: page.Rect? = none
live pinned_box = if gesture.is_under_way { @pressed_box } else { none }

// The page stays long enough to be scrolled this far, so that it doesn't jump afterward either.
var held_scroll = 0.0

task release_scroll {
  run while @held_scroll > 0.0

  loop {
    await Window.wait_for(["scroll"])
    @held_scroll = min(@held_scroll, window.scroll_y)
  }
}

// This has to come before the press changes anything.
pub fn note_position() {
  @pressed_box = page.rect(".board")
  @held_scroll = window.scroll_y
}

pub view SteadyPage(children: view(), ...main) {
  <main style.--held-scroll={@held_scroll} ...>children()</main>
}

pub view SteadyBoard(children: view(), ...div) {
  <div class="water">
    <div
      class="board"
      class.pinned={@pinned_box is not none}
      style.--left={@pinned_box?.x}
      style.--top={@pinned_box?.y}
      style.--across={@pinned_box?.width}
      ...
    >
      children()
    </div>
  </div>
}
