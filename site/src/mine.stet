// My frames: the list, and what can be done with a frame in it.
import widgets/dialog
import ./blueprint { Blueprint }
import ./frame { square_at }
import ./game
import ./progress
import ./report { StarRow }
import ./shelf { max_frames }

pub view MyFrames(on.close) {
  <dialog.Dialog class="mine" aria-label="My frames" on.close={on.close()}>
    <header>
      <h2 tabindex="-1" autofocus>"My frames"</h2>
      <small>"{progress.my_frames.size} of {max_frames}"</small>
      <button class="small" on.click={on.close()}>"Close"</button>
    </header>
    if progress.my_frames.is_empty() {
      <p>"There are none yet. Make a frame and keep it, or open a friend's link."</p>
    }
    <ul tabindex="-1">
      for blueprint in progress.my_frames key blueprint.key() {
        <li>
          <button
            class="plain"
            on.click={
              game.open_made(blueprint)
              on.close()
            }
          >
            <Thumbnail blueprint={blueprint}/>
            <strong class="name" dir="auto">{blueprint.name}</strong>
            <StarRow earned={progress.most_stars(blueprint.key())}/>
          </button>
          <div class="extras"><FrameButtons blueprint={blueprint}/></div>
        </li>
      }
    </ul>
  </dialog.Dialog>
}

// This leaves out the diver's cuttings, which would give the answer away.
view Thumbnail(blueprint: Blueprint) {
  frame = blueprint.frame()
  outline = frame.squares.map(it => "M{it.column} {it.row}h1v1h-1z").join("")

  <svg
    class="thumbnail"
    viewBox="-0.5 -0.5 {frame.columns + 1} {frame.rows + 1}"
    aria-hidden="true"
  >
    <path d={outline}/>
    for tie, square in frame.ties.map(point => square_at(point)) key tie {
      <circle cx={F64(square.column) + 0.5} cy={F64(square.row) + 0.5} r="0.4"/>
    }
  </svg>
}

pub view FrameButtons(blueprint: Blueprint) {
  <button class="small" on.click={delete(blueprint)}>"Delete"</button>
}

action delete(blueprint: Blueprint) {
  skip if running

  is_sure = await dialog.confirm(
    "Delete “{blueprint.name}”?",
    detail: "Its planting, its stars and your best go with it, and this can't be undone.",
    accept: "Delete it",
    is_destructive: true,
  )

  if not is_sure { return }
  progress.delete(blueprint)
  game.catch_up()
}
