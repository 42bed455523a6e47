// My frames: the list, what can be done with a frame in it, and links to them.
import browser
import router
import widgets/dialog
import widgets/toasts
import ./blueprint { Blueprint }
import ./frame { square_at }
import ./game
import ./kept { Kept }
import ./rename
import ./report { StarRow }
import ./saved_progress
import ./saved_shelf
import ./shelf { max_frames }
import ./turns { Turn, in_turn, in_turn_or_on_closing }

pub var is_listing = false

pub fn open_list() { @is_listing = true }

var page_address = "{window.origin}{window.location.pathname}"

// The frame is all in the fragment, which a browser doesn't send to the server.
fn link_to(kept: Kept) -> Text { "{@page_address}#{kept.blueprint().code()}" }

task watch_for_link {
  restart on router.fragment()

  // A window that's closed while it loads may be seconds behind, so it leaves the link unopened.
  code = router.fragment()
  if not code.is_empty() { await in_turn(turn => open_link(turn, code)) }
}

fn open_link(turn: Turn, code: Str) {
  // The link is taken out of the address, so that a reload doesn't open it again.
  router.replace(Href.on_this_site(router.url.cut('#').0) else "/")
  @is_listing = false
  rename.close()
  match Blueprint.from_code(code) {
    some(blueprint) => keep_and_open(turn, blueprint)
    none => refuse("That link couldn't be read. It may have been cut short.")
  }
}

pub fn keep_and_open(turn: Turn, blueprint: Blueprint) {
  match saved_shelf.keep(turn, blueprint) {
    :added(kept) | :already_kept(kept) => game.open_level(kept.level())
    :full => refuse("My frames already holds {max_frames}. Delete one to make room for another.")
    :unsound => refuse("That link couldn't be read, since the workshop wouldn't keep its frame.")
  }
}

fn refuse(reason: Str) { toasts.show(reason, kind: :warning, duration: 0s) }

pub view MyFrames() {
  <dialog.Dialog class="mine" aria-label="My frames" on.close={@is_listing = false}>
    <header>
      <h2 tabindex="-1" autofocus>"My frames"</h2>
      <small>"{saved_shelf.frames.size} of {max_frames}"</small>
      <button class="small" on.click={@is_listing = false}>"Close"</button>
    </header>
    if saved_shelf.frames.is_empty() {
      <p>"There are none yet. Make a frame and keep it, or open a friend's link."</p>
    }
    <ul tabindex="-1">
      for kept in saved_shelf.frames key kept.key() {
        <li>
          <button
            class="plain"
            on.click={
              game.open_level(kept.level())
              @is_listing = false
            }
          >
            <Thumbnail blueprint={kept.blueprint()}/>
            <strong class="name" dir="auto">{kept.name()}</strong>
            <StarRow earned={saved_progress.most_stars(kept.key())}/>
          </button>
          <div class="extras"><FrameButtons kept={kept}/></div>
        </li>
      }
    </ul>
  </dialog.Dialog>
}

// This leaves out the diver's cuttings, which would give the answer away.
view Thumbnail(blueprint: Blueprint) {
  frame = blueprint.frame()
  outline = frame.squares.map(it => "M{it.column} {it.row}h1v1h-1z").join("")

  <svg
    class="thumbnail"
    viewBox="-0.5 -0.5 {frame.columns + 1} {frame.rows + 1}"
    aria-hidden="true"
  >
    <path d={outline}/>
    for tie, square in frame.ties.map(point => square_at(point)) key tie {
      <circle cx={F64(square.column) + 0.5} cy={F64(square.row) + 0.5} r="0.4"/>
    }
  </svg>
}

pub view FrameButtons(kept: Kept) {
  var is_showing_link = false
  var copied: Text? = none

  action copy_link() {
    restart if running

    link = link_to(kept)
    @is_showing_link = true
    @copied = if await Clipboard.write(link) { link } else { none }
  }

  <button class="small" on.click={copy_link()}>"Copy link"</button>
  <button class="small" on.click={rename.ask(kept)}>"Rename"</button>
  <button class="small" on.click={delete(kept)}>"Delete"</button>
  if @is_showing_link {
    // A new name makes a new link, which hasn't been copied.
    link = link_to(kept)
    <label>
      <input
        aria-label="Link to this frame"
        readonly
        value={link}
        on.mount={
          element.focus()
          element.select()
        }
      />
      <small role="status">
        if @copied == link {
          "It's been copied, ready to send."
        } else {
          "Copy this by hand, to send it."
        }
      </small>
    </label>
  }
}

action delete(kept: Kept) {
  skip if running

  is_sure = await dialog.confirm(
    "Delete “{kept.name()}”?",
    detail: "Its planting, its stars and your best go with it, and this can't be undone.",
    accept: "Delete it",
    is_destructive: true,
  )

  if not is_sure { return }
  await in_turn_or_on_closing(turn => {
    saved_shelf.delete(turn, kept)
    game.catch_up()
  })
}
