// The keyboard's shortcuts, and the sheet that explains the game.
import browser
import widgets/dialog
import widgets/shortcuts { Command }
import ./game
import ./gesture
import ./hand
import ./years

type Action = turn_left | turn_right | untie | grow | undo | redo | let_go

const commands = [
  Command { id: Action.turn_left, label: "Turn the cutting left", keys: "left" },
  Command { id: Action.turn_right, label: "Turn the cutting right", keys: "right" },
  Command { id: Action.untie, label: "Untie the cutting", keys: "backspace" },
  Command { id: Action.grow, label: "Let five years pass, or replant", keys: "g" },
  Command { id: Action.undo, label: "Undo", keys: "mod+z" },
  Command { id: Action.redo, label: "Redo", keys: "mod+shift+z" },
  Command { id: Action.let_go, label: "Abandon a drag", keys: "escape" },
]

// While the reef grows, the arrow keys are left to the timeline.
live available = commands.filter(it => not years.has_reef or it.id is :grow | :undo | :redo)

var listener = shortcuts.Listener()

pub fn press_key(event: KeyEvent) {
  // The listener leaves a text field its keys, but a read-only one doesn't count as that by itself.
  is_read_only = browser.event_of(event.handle)?.target?.as<HTMLInputElement>()?.read_only == true
  key = KeyEvent { ..event, in_text_field: event.in_text_field or is_read_only }
  chosen = @listener.press(key, @available) else return
  match chosen {
    :turn_left => hand.turn_selected(-1)
    :turn_right => hand.turn_selected(1)
    :untie => hand.untie_selected()
    :grow => game.grow_or_replant()
    :undo => game.retrace(:undo)
    :redo => game.retrace(:redo)
    :let_go => gesture.abandon()
  }
}

pub view Help() {
  var is_open = false

  <button class="help" on.click={@is_open = true}>"How to play"</button>
  if @is_open {
    <dialog.Dialog aria-label="Rules" on.close={@is_open = false}>
      <h2 tabindex="-1" autofocus>"One colony per parent"</h2>
      <p>
        "Tie every cutting to the frame, and let five years pass. Join each parent's cuttings into one colony, and leave as few squares bare as you can."
      </p>
      <ul>
        <li>"Each tip grows straight ahead, and forks at its parent's interval."</li>
        <li>
          "A tip that reaches its own kind merges into it. A ring marks where two cuttings fused."
        </li>
        <li>
          "A tip that reaches any other kind stops, at a white bar. Whoever was there first grows on, unless its own tip is still near enough to touch."
        </li>
        <li>
          "Earlier contacts are settled first. A month is the reef's smallest step of time, so those in the same month happen together."
        </li>
        <li>"A tip that would leave the mesh is trimmed."</li>
      </ul>
      <p>
        "Drag a cutting's round handle to turn it. Drag its letter to another tie point to move it, or off the frame to untie it. The thin sketch is how it would grow alone, with a dot for each year. Hint ties one cutting as the diver did."
      </p>
      <h2>"Your own frames"</h2>
      <p>
        "Make a frame opens your draft, and Start from this frame replaces it with the mesh and tie points on show. Draw or erase mesh by pressing or dragging, add up to 16 tie points, and tie any cuttings that you like. With a keyboard, choose a tool, Tab to the grid, and use the arrow keys and Enter."
      </p>
      <p>
        "To keep it, name it and let five years pass. The mesh has to be one piece, and each parent that you use needs at least two cuttings, grown into one colony. Your planting becomes the diver's, and sets the basket, the goals and the hints."
      </p>
      <p>
        "My frames holds up to 50. Rename gives one a new name, and keeps its planting, its stars and your best. Delete removes one with its stars. Copy link gives a link to send to a friend, which has the whole frame and none of your progress."
      </p>
      <shortcuts.Sheet class="wide-only" commands={commands}/>
      <button class="primary" on.click={@is_open = false}>"Back to the frame"</button>
    </dialog.Dialog>
  }
}
