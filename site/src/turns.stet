// Windows take turns to save. Each reads its own copy of the browser's storage, which stands still
// while the window is busy, so one that saved at once could write over what it hadn't yet heard of.
import browser

// Nothing tells a window that its copy is up to date, so it pauses this often for the news.
const pauses = 8

// Whatever saves progress or My frames asks for one of these, and only this file can make one.
pub check Turn {}

// Runs `save` once no other window is saving, and this one has heard what they've saved.
pub fn in_turn(save: fn(Turn)) {
  if not window.is_secure_context { return await without_a_lock(save) }
  _ = await navigator.locks.request("coral-frame", _ => {
    // These pauses aren't timers, which in a hidden window would keep the lock for seconds.
    for _ in 0..pauses { _ = await navigator.locks.query() }
    save(Turn {})
  }) catch _ {
    return await without_a_lock(save)
  }
}

// A browser has no locks for a site on plain http, or for one that it allows no storage.
fn without_a_lock(save: fn(Turn)) {
  for _ in 0..pauses { await sleep(1ms) }
  save(Turn {})
}

// The same, for something that the player has already done, and would lose if the window went.
pub fn in_turn_or_on_closing(save: fn(Turn)) {
  is_closing = await race(
    () => {
      await in_turn(save)
      false
    },
    () => {
      await Window.wait_for(["pagehide"])
      true
    },
  )

  if is_closing { save(Turn {}) }
}
