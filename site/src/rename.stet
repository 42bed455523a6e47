// Asking for a kept frame's new name.
import browser
import widgets/dialog
import ./bench { remedy_for }
import ./blueprint { max_name_length }
import ./kept { Kept }
import ./saved_shelf
import ./shelf { Renaming }
import ./turns { in_turn_or_on_closing }

// This outlasts the frame's buttons, so that the dialog can say if another window has deleted it.
pub var chosen: Kept? = none

pub fn ask(kept: Kept) { @chosen = kept }

pub fn close() { @chosen = none }

pub view RenameDialog(kept: Kept) {
  var name = Text(kept.name())
  var refusal: Text? = none

  action accept() {
    skip if running

    typed = copy @name
    await in_turn_or_on_closing(
      turn => @refusal = refusal_in_words(saved_shelf.rename(turn, kept, typed))
    )
    if @refusal is none { close() } else { Window.focus("new-name") }
  }

  <dialog.Dialog class="rename" aria-labelledby="rename-title" on.close={close()}>
    <h2 id="rename-title" class="name">"Rename “"<bdi>{kept.name()}</bdi>"”"</h2>
    <form on.submit={accept()}>
      <label>
        "New name"
        <input
          id="new-name"
          dir="auto"
          autocomplete="off"
          autofocus
          aria-invalid={@refusal is not none}
          aria-describedby={if @refusal is not none { "rename-refusal" }}
          value={edit @name}
          on.mount={element.select()}
          on.input={@refusal = none}
        />
      </label>
      if @refusal is some(reason) {
        <p id="rename-refusal" class="danger" role="alert">{reason}</p>
      }
      <footer>
        <button type="button" on.click={close()}>"Cancel"</button>
        <button class="primary">"Rename it"</button>
      </footer>
    </form>
  </dialog.Dialog>
}

fn refusal_in_words(renaming: Renaming) -> Text? {
  match renaming {
    :renamed => none
    :bad_name(flaw) => "A name has 1 to {max_name_length} characters. {remedy_for(flaw)}"
    :already_kept => "My frames already has this very frame under that name. Choose another."
    :gone => "This frame is no longer in My frames, so it can't be renamed."
  }
}
