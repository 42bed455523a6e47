# Reviews

## 2027-01-09, at 50b0c79

I drove the built page in Chromium, with a mouse, keys and simulated touch, in up to three windows at once. "Ledge" is TICKET.md's, and a "full frame" is `full_grid` in samples.tests, under any name.

### Bugs, worst first

**1. A window that's opening a link wipes out what another has just saved, with no notice.** README.md says that nothing done in any window lowers a frame's best or its stars, and that opening a link keeps its frame. So in each of these cases, both windows' work should be kept.

- **Stars.** Have 20 full frames in My frames. On frame 1, take two hints and press Let five years pass. About 4.5 seconds later, open Ledge's link in a new window. The first window shows three stars on frame 1's tab and "Your best: 43 squares", and about a second later both go. They're still gone after a reload. That happened in all 7 tries with 20 or 49 full frames, from 4 to 4.8 seconds in. With none or 5, it happened at 4.8 seconds, but not at 4.5.
- **Frames.** With nothing saved, open two different links in two windows, 0.1 seconds apart. My frames has only one of them, and the other's window shows frame 1. Half a second apart, both are kept. With 20 full frames, half a second apart loses one, and with 48, so does a whole second.
- **A deletion does it too.** With Ledge and 49 full frames, play Ledge in two windows. Delete it in one, and half a second later press Hint there, on frame 1. A is tied, and then comes untied by itself.

**2. Keys pressed in the link's field change the planting.** On Ledge, take two hints and press Copy link on the slate, which puts the focus in the field for copying by hand. Press Right twice, to move along the link, and then Backspace. The planting should stay as it is, as it does for keys in the fields for names. Instead the caret doesn't move, B turns from 330° to 0°, and then it's untied, and that's saved. Ctrl+Z there undoes a step, and G grows the reef.

**3. A press on one tie point's letter can turn another cutting.** Make a full mesh 5 across and 4 down, with A in the third square of row 2 and B in the second of row 3. Keep it with Rose at A 225°, B 45°, and play it at 1280 by 800. Tie B at 45°, and its handle is wholly hidden under A's letter, which is 49 pixels wide. Press that letter 5 pixels above or to the right of its middle. That should tie a cutting at A, as README.md and the page both say, but nothing is tied. Tie A by its very middle, and drag its letter from 5 pixels up and right of that. A should move, but stays, and B turns to 90°. None of the eight has tie points in diagonal neighbors.

**4. Some damage to a save loses progress with no notice, or with a false one.** README.md says that a notice names the frames that were reset, or says that nothing could be read. Win frames 1 and 2 and then Ledge, edit `coral-frame` in one of these ways, and reload.

- Change `attempts` to `atempts`. Every planting, star and best is gone, with no notice.
- Change frame 1's `best` to `bst`. Its best is gone, with no notice.
- Cut the save off after `"Str`. Frame 2 and Ledge lose everything, and the notice names neither, and says "The rest has been kept." Cut it inside frame 2's planting, and the notice names only Strangers.

### For the owner to decide

I saw each of these. They look deliberate, or could be, but could cost a player something.

- Start from this frame replaces the draft without asking, and after a reload Undo can't bring it back.
- If My frames is damaged, opening a lost frame's link again erases the stars and best that were still saved for it.
- After a rename, your own old link opens a second frame with no stars, which can look like lost progress.
- With 50 frames kept, a friend's link can't be played at all. It's also taken out of the address, so it has to be found again after making room.
- A reload goes to the frame that was last chosen in any window. With the workshop open in one, choose frame 3 in another, and the first reloads to frame 3. README.md says that it returns to the workshop.
- A name can be invisible, such as a single zero-width space.

### Tried, and found right

- All eight frames, won by hints. A separate model of the rules gives the same records and colony counts. In about two million random plantings in that model, no colony depended on fusing across a stranger's branch.
- 18 odd names, with each that's accepted taken through a reload and a friend's link: JSON, a backslash, NUL, a byte order mark, half a surrogate pair, right-to-left marks and joined emoji. Typing in the middle of the draft's name, and with an input method.
- Keys under Rename, Delete and My frames. Double presses on Keep, Start from this frame, Rename it and Delete, at four sizes. A drag that's let go off the canvas.
- Links with a query, stray characters or a megabyte of junk, and Back and Forward after deleting a link's frame.
- Replacing the draft, playing another frame and undoing. A stray or missing brace in the save, an empty save, and full storage.
- 50 full frames with the longest names at 390 by 800, where the page opened in 1.3 seconds and the oldest was renamed.

## 2027-01-09, a second look, at 0e3cdc7

The code hasn't changed since the review above, so its four bugs stand, and I didn't try them again. I drove the built page in Chromium, with a mouse, keys and simulated touch. "The Ledge draft" is Ledge in the middle of the workshop's grid, with Rose at A 30°, B 330°.

### Bugs, worst first

**5. In a narrow window, a press on a grown reef makes the page jump, and changes what wasn't pressed.** It happens when the page is scrolled down, as it has to be on a phone to reach Keep this frame. A press or a drag should change only what it's on. Instead the picture slides down under the finger, and the jump counts as a drag. Each result is saved, and one Undo takes it back.

- **Erase.** At 390 by 800, grow the Ledge draft with Erase chosen, and scroll to the end of the page. Press the third square of its bottom row, as in case 3 of the workshop's ticket, and let the finger slip by one pixel. That one square should go. The page jumps 173 pixels, the whole third column goes, and the mesh is cut in two. With no slip at all, or no scrolling, just the one square goes.
- **Draw.** Grow it with Draw chosen, and scroll until Keep this frame is in view. Drag along the six squares under its bottom row, from the left. Those six should become mesh. Only the first does, and eight others appear above Ledge: a row of six, three rows up, and two that lead to it.
- **On the eight.** At 820 by 1180, win frame 3 by hints, and scroll to the end. Press B's letter, with a slip of one pixel. That should choose B, but it unties it.

The workshop does the same at 768 by 1024 and 820 by 1180, and with a mouse at 950 by 1000. It didn't in any window that was 970 or more wide.

**6. A button that's pressed during a stroke can panic.** This takes two ways of pressing at once, and loses no work. Each press below should abandon the stroke and then do its job, as keys do during a drag.

- In the Ledge draft, choose Erase, hold a finger on A, and click Clear with a mouse. Nothing is cleared, and the console has "require is false".
- Or choose Tie points, hold the mouse down on the last square of the bottom row, Tab to Clear, and press Enter. The page says "Something went wrong.", with the same error.
- Tab to the new tie point C instead, and Enter gives "index out of range".

The page works again afterwards. A second finger on Clear doesn't press it, so a phone alone didn't panic.

### For the owner to decide

- Overlapping handles turn the one underneath, much as in bug 3, and this is on one of the eight. On frame 1 at 1280 by 800, tie A 90°, B 270°, and choose B. B's handle is on top, and about 33 pixels wide. A drag from 6 pixels left of its middle turns A.
- A parent's label can hide a tie point. In the workshop at 390 by 800, put A just above B, and tie Rose at B at 180°. "Rose" covers A's letter, so A looks taken. With six such cuttings in a column, only the last letter shows.
- Clear moves from under the pointer when it ends a reef, so a double click presses something else. At 1280 by 800, on Ledge won by hints, the second click is on Delete, which does ask first. On frame 8 it's on Bring back my best, so the planting comes straight back.
- In My frames, copy one link and then another. Both rows say "It's been copied, ready to send.", though a paste can only give the second.
- README.md says that a window running an older page drops the bests, or puts the filed names back. I built the pages from before bests and before renaming, and left each open beside today's. Neither did that harm, since neither's change was saved. The first said "Your changes couldn't be saved on this device.", so what's at risk is the work done in the old window.

### Tried, and found right

- 250 random drafts, from 1 by 1 to the whole grid, with holes and up to 16 cuttings. The page's cover, colony counts and letters matched a separate model's, at a random month and at month 60. The 10 that could be kept were won by their hints, and their records were the model's. In that model, the mirror image of each of the eight has the same record.
- 366 links with one byte changed. None panicked, and those that were kept differed only in the name or in one angle.
- Play with 50 full frames kept and the processor slowed four times. A turn took about 0.13 seconds, a rename 0.3, and the five years 5.2.
- A window that came back by Back, and one that had been frozen, after another had won, renamed and cleared its frame.
- Keep this frame with storage nearly full, which says that it couldn't save. Progress from the page before renaming opens in today's.
- Enter held down on Delete, a right click during a stroke, a drag out of the Rename field, a capital G, and Rename on a phone on its side.
