# Reviews

## 2027-01-09, at 50b0c79

I drove the built page in Chromium, with a mouse, keys and simulated touch, in up to three windows at once. "Ledge" is TICKET.md's, and a "full frame" is `full_grid` in samples.tests, under any name.

### Bugs, worst first

**1. A window that's opening a link wipes out what another has just saved, with no notice.** README.md says that nothing done in any window lowers a frame's best or its stars, and that opening a link keeps its frame. So in each of these cases, both windows' work should be kept.

- **Stars.** Have 20 full frames in My frames. On frame 1, take two hints and press Let five years pass. About 4.5 seconds later, open Ledge's link in a new window. The first window shows three stars on frame 1's tab and "Your best: 43 squares", and about a second later both go. They're still gone after a reload. That happened in all 7 tries with 20 or 49 full frames, from 4 to 4.8 seconds in. With none or 5, it happened at 4.8 seconds, but not at 4.5.
- **Frames.** With nothing saved, open two different links in two windows, 0.1 seconds apart. My frames has only one of them, and the other's window shows frame 1. Half a second apart, both are kept. With 20 full frames, half a second apart loses one, and with 48, so does a whole second.
- **A deletion does it too.** With Ledge and 49 full frames, play Ledge in two windows. Delete it in one, and half a second later press Hint there, on frame 1. A is tied, and then comes untied by itself.

**2. Keys pressed in the link's field change the planting.** On Ledge, take two hints and press Copy link on the slate, which puts the focus in the field for copying by hand. Press Right twice, to move along the link, and then Backspace. The planting should stay as it is, as it does for keys in the fields for names. Instead the caret doesn't move, B turns from 330° to 0°, and then it's untied, and that's saved. Ctrl+Z there undoes a step, and G grows the reef.

**3. A press on one tie point's letter can turn another cutting.** Make a full mesh 5 across and 4 down, with A in the third square of row 2 and B in the second of row 3. Keep it with Rose at A 225°, B 45°, and play it at 1280 by 800. Tie B at 45°, and its handle is wholly hidden under A's letter, which is 49 pixels wide. Press that letter 5 pixels above or to the right of its middle. That should tie a cutting at A, as README.md and the page both say, but nothing is tied. Tie A by its very middle, and drag its letter from 5 pixels up and right of that. A should move, but stays, and B turns to 90°. None of the eight has tie points in diagonal neighbors.

**4. Some damage to a save loses progress with no notice, or with a false one.** README.md says that a notice names the frames that were reset, or says that nothing could be read. Win frames 1 and 2 and then Ledge, edit `coral-frame` in one of these ways, and reload.

- Change `attempts` to `atempts`. Every planting, star and best is gone, with no notice.
- Change frame 1's `best` to `bst`. Its best is gone, with no notice.
- Cut the save off after `"Str`. Frame 2 and Ledge lose everything, and the notice names neither, and says "The rest has been kept." Cut it inside frame 2's planting, and the notice names only Strangers.

### For the owner to decide

I saw each of these. They look deliberate, or could be, but could cost a player something.

- Start from this frame replaces the draft without asking, and after a reload Undo can't bring it back.
- If My frames is damaged, opening a lost frame's link again erases the stars and best that were still saved for it.
- After a rename, your own old link opens a second frame with no stars, which can look like lost progress.
- With 50 frames kept, a friend's link can't be played at all. It's also taken out of the address, so it has to be found again after making room.
- A reload goes to the frame that was last chosen in any window. With the workshop open in one, choose frame 3 in another, and the first reloads to frame 3. README.md says that it returns to the workshop.
- A name can be invisible, such as a single zero-width space.

### Tried, and found right

- All eight frames, won by hints. A separate model of the rules gives the same records and colony counts. In about two million random plantings in that model, no colony depended on fusing across a stranger's branch.
- 18 odd names, with each that's accepted taken through a reload and a friend's link: JSON, a backslash, NUL, a byte order mark, half a surrogate pair, right-to-left marks and joined emoji. Typing in the middle of the draft's name, and with an input method.
- Keys under Rename, Delete and My frames. Double presses on Keep, Start from this frame, Rename it and Delete, at four sizes. A drag that's let go off the canvas.
- Links with a query, stray characters or a megabyte of junk, and Back and Forward after deleting a link's frame.
- Replacing the draft, playing another frame and undoing. A stray or missing brace in the save, an empty save, and full storage.
- 50 full frames with the longest names at 390 by 800, where the page opened in 1.3 seconds and the oldest was renamed.
