# The Coral Frame

The Coral Frame is a puzzle that you play in a browser. You tie a diver's coral cuttings to a steel frame, turn them, and let five years pass. Cuttings from the same parent fuse where they meet, and strangers stop each other. The aim is to grow one colony per parent, and leave little of the frame bare. There are eight frames, and you can make your own and send them to friends.

## Starting the game

You need Stet, the language that it's written in, and Node 22.15 or later. Run this in the project's folder, and open http://127.0.0.1:8080.

    stet run --watch

Stet's pages are experimental, and this one has only been tried in Chromium.

## Winning frame 1

The first frame has three tie points, lettered A to C, and a basket of two Rose cuttings.

1. Press the letter A, which ties a cutting there at 45°.
2. Press the left arrow key once, so that the bar under the frame says "Rose at A, 30°". The round arrows in that bar do the same as the keys.
3. Press the letter B, and then the right arrow key four times, to get "Rose at B, 60°".
4. Press **Let five years pass**.

After five seconds, the slate shows three stars, "Rose: 1 colony" and "43 of 52 squares covered". **Next frame** takes you on.

## Playing a frame

The basket says how fast each parent grows and how it forks. Pick a parent, press a tie point, and drag to aim the cutting. A thin sketch shows how it would grow alone. Later you can drag its round handle to turn it, or drag its letter to another tie point or off the frame. **Hint** ties one cutting as the diver did. Once the reef has grown, the timeline goes back to any month.

Each press or drag is one step to undo. Escape abandons a drag, and so does any button that changes the planting or the draft, which then does its own job. **How to play** lists the other keys, which leave the game alone while a name or a link has the focus.

A press takes whatever is on top. Letters lie over handles, the chosen cutting's handle lies over the others, and otherwise the later letter's does. A near miss takes the nearest. If a handle is hidden, turn its cutting with the buttons or keys.

On a phone of 390 by 800, the whole frame is in view with Undo, Redo, Clear and Hint. In any window, the picture stays still while it's pressed. If a press makes the page shorter, the spare room stays at its foot until you scroll up.

### Stars and your best

Each frame's basket and goals come from a tested planting, which is the diver's. The first star is for tying every cutting and growing one colony per parent. The second is for also covering 85% as many squares as the diver did, and the third is for covering as many.

A planting counts once its five years are over and it has earned a star. Your best is the one of those that covers the most squares, and on a tie the earlier stays. **Bring back my best** puts it on the frame, as one step to undo. Playing again never lowers your stars or your best.

### How the coral grows

- A tip grows straight ahead by one polyp a month, and forks at its parent's interval. Angles go in steps of 15°.
- A tip ends where it would leave the mesh, or when it comes within 10 mm of another branch. It merges into its own kind, and is stopped by any other.
- The other branches of its own cutting count too, except around one fork. A branch doesn't meet the one that it forked from, the other side of that fork, or the two that it forks into.
- The same planting always grows the same reef, with earlier contacts settled first. Contacts in the same month happen together, so two tips that meet both end, even if one was first to the crossing. A tip that meets a stranger and a relative in one month fuses.
- A colony is a group of connected cuttings, and a square is covered once the center of a polyp is in it.

## Making a frame

**Make a frame** opens your draft in the workshop, on a grid 17 squares across and 13 down. **Start from this frame**, on any frame, replaces the draft with that frame's mesh and tie points.

- **Draw** and **Erase** change the mesh, by a press or a drag. **Erase all** empties the grid.
- **Tie points** adds or removes one in a square of mesh, and says why if it can't. There can be 16, which are lettered in reading order.
- **Cuttings** ties any parent, with no basket and no stars. A cutting stays on its square when the letters change, and goes when its tie point or square does. **Clear** unties them all.

With a keyboard, choose a tool, Tab to the grid, and use the arrow keys and Enter. Any change to the draft can be undone until you reload, even if you play a frame in between. Its name is separate, so typing it isn't a step and doesn't end a reef.

**Keep this frame** is enabled while month 60 is on show and all of these are true. Until then, the workshop says what's missing.

- The name has 1 to 30 characters, after trimming spaces. They're counted as Unicode code points, so one emoji may count as several.
- The mesh is one piece, joined by the sides of its squares.
- Something is tied, and each parent that's used has at least two cuttings.
- Each parent has grown into one colony.

Your planting becomes the diver's. The kept frame opens unplanted, without the grid's empty edges, and only its name can ever change. The draft stays in the workshop.

## My frames

**My frames** lists up to 50 kept frames, newest first, and refuses another with a notice. They play like the eight, but have no Next frame. Two are the same frame just when their names, meshes, tie points and divers' plantings all match, wherever on the grid they were drawn. Keeping the same frame again only opens it, which works even when the list is full.

**Copy link** gives a link of at most 1,000 characters. It holds the whole frame under its present name, and none of your progress. The hints need the diver's planting, so a determined friend could decode that. Opening a link keeps its frame and shows it, and takes the link out of the address. A link that's cut short, or whose frame the workshop wouldn't keep, gets a notice and changes nothing.

**Rename** asks for a new name, by the workshop's rule. Enter accepts, and Escape cancels. Only the name changes, in every window and in any link that's on show, and it isn't a step to undo. A name is refused if it would make the frame the same as another in the list, or if another window has deleted the frame, and the dialog stays open to say why. Links that you've already sent keep the old name. So opening one yourself, or keeping the draft again under that name, adds a second frame with no progress.

**Delete** asks first, and removes the frame with its planting, stars and best. A window that's playing it goes to frame 1.

## Limits

- **With 50 frames kept, a new frame's link can't be played.** It's still taken out of the address, so you'll have to find it again after making room.
- **A reload goes to whichever frame or workshop was last chosen in any window,** which may not be the one that this window showed.
- **Some damage to the saved progress isn't reported.** A misspelled field, such as `atempts` or `bst`, or a misspelled frame's key, loses that progress with no notice. A save that's cut short may lose frames that the notice doesn't name.
- **The latest work can be lost.** A browser that's killed may lose the last minute, and two windows can rarely write over each other, as "Several windows" explains.

## What's proved

`stet prove` checks the claims below for every input. They're about the game's rules, and not the page's controls, words or pixels. What they say of progress and My frames holds for one window's copy.

- **Growth** (coral.stet, reef.stet). Each cutting starts where it was tied. A tip with nothing in its way grows straight on, or forks at its parent's interval, until month 60 or the edge of the mesh. Nothing else grows, and nothing grows on from a tip that touched something.
- **Contacts** (coral.stet, reef.stet, proofs/order.stet). A tip meets just those polyps that have grown by its month and are within 10 mm, except around one fork of its own cutting. Contacts are listed by month. The same cuttings, in any order, grow the same polyps and make the same contacts.
- **Colonies and cover** (survey.stet, groups.stet). Cuttings fuse just when they're relatives that have touched, and no chain of fusions joins different parents. In any month, a parent's colonies are exactly its connected groups, and the covered squares are exactly those with a polyp's center.
- **Plantings** (placement.stet). No more cuttings are tied than the basket held, and those are the ones that grow. Tying, untying, turning or moving one changes only the tie points concerned.
- **Goals and stars** (level.stet, trial.stet). A frame's record is what the diver's planting covers after five years, and its goal is 85% of that, rounded up. A verdict comes no sooner than month 60, and is true of the reef that your planting grew. Each star is given just when it's earned, and never while two relatives are apart.
- **Bests** (progress.stet). A planting becomes your best just when it counts and covers more than the best so far. Growing it again covers the squares given for it, and earns a star, even if the save was edited. Planting or growing never lowers stars or a best, and neither a result nor erasing one frame's progress changes another's.
- **Hints** (level.stet). If the diver ties the whole basket, each hint puts one more cutting right, and disturbs none that was. They only run out once the planting is the diver's.
- **Drafts** (draft.stet). A draft has at most 16 tie points. Drawing, erasing, or adding or removing a tie point changes only that square, and planting changes no mesh or tie point.
- **My frames** (shelf.stet, blueprint.stet). Every frame in the list meets the four conditions for keeping it, and the diver's planting earns three stars on it. That's because each frame is checked, by growing it, when a window first meets it. The list has at most 50 frames, none twice, and no two that share their progress. A new frame is added, at the top, just when it passes and there's room. Deleting one removes no other.
- **Renaming and links** (shelf.stet, kept.stet). A frame is renamed just when it's in the list, the name is good, and no other frame would then be the same. Only that name changes, and every frame keeps its place, its goals and the key to its progress. A link's code reads back as the same frame, under the name that it had then.
- **Marks** (paint/). Joining tissue is chosen just for relatives that have touched. A ring is only for two cuttings of one parent, and a bar only for strangers. Wherever two cuttings meet, a mark of the right kind is chosen within 14 mm.

The proofs say that an answer is right when there is one, and not that the code never panics or hangs. Those on rings and bars rely on Stet's experimental model of pages. One more rule is checked on every call: a planting is only grown on a frame with the same basket and as many tie points.

## What's only tested

`stet test --scripts` runs the tests, which need Chromium and take several minutes.

- The proofs take the table of sines, the parents' numbers and the reading of a frame's drawing as given, so those are only tested. So is which letter goes with which square or cutting.
- Whole reefs are compared with plain_reef.tests, a plain model that shares no code with the rules. The tests also check that no polyp or contact is listed twice, that the cuttings' order doesn't change the colonies, and that no branch crosses a stranger's.
- On each of the eight, the diver ties the whole basket, joins every parent, and covers at least 70% of the frame. That planting is the best that a search found, and you may beat it.
- A good draft is kept with the goals that the workshop showed, and never under the key of one of the eight. A link is short enough, opens its frame, and is refused if it's cut short.
- Saves read back, and damage to one frame's part costs no other frame. The scripts in test/ drive real windows, and check that one that has fallen behind loses no other's progress or frames.
- After every event in the page tests, the planting and the draft on show are the saved ones, the reef belongs to them, and the buttons ignore any unfinished stroke.
- The rest of the page is tested by playing it with a mouse, keys and simulated touch, and reading back its words, figures and sample pixels. That includes what it shows after a rename, and whose progress a deletion erases. The fish and the diver have only been looked at.

## Saving

The browser keeps three saves. `coral-frame` has each frame's planting, most stars and best, `coral-frame-made` has My frames, and `coral-frame-draft` has the draft and its name.

A renamed frame stays filed under its first name, with the new one beside it, so renaming moves no progress. A second frame that's kept under that first name is filed under a number.

Reefs aren't saved, but grown again, so a best that has been edited to earn no star is ignored. Every kept frame is grown as the page opens, which takes one to two seconds with 50 of the largest. After that, a window only grows those that another has kept or renamed.

### Several windows

All windows show the same plantings and draft, and a change to one clears the other windows' Undo for it. If two change the same planting, name or draft at once, either may win.

Windows take turns to save progress and My frames, and each hears the others' saves before it adds its own. A planting or a result shows at once, and is saved about a twentieth of a second later. Keeping, renaming, deleting and opening a link wait for the turn, so a window that hangs during its own holds them up until it recovers or is closed.

A browser can't say when a window has heard everything, which leaves three gaps.

- In its turn, a window listens for a few milliseconds. It could write over the save before, if the browser took longer than that to pass it on.
- A site on plain http, other than on your own computer, gets no lock to take turns by. There, one of two saves within about 30 milliseconds may be lost.
- A window that's closed or reloaded before its turn saves without waiting, though it leaves a link unopened. It could write over what another saved in about the last tenth of a second.

### Damaged saves

If the draft, one kept frame or one frame's progress can't be read, only that starts afresh, even if the save is no longer JSON. A notice says what was lost, except as "Limits" explains, and stays until it's dismissed. It comes back on a reload until you next choose a frame or plant one, or that save is written for another reason.

A kept frame also counts as damaged if the workshop wouldn't keep it, or if a newer one is the same frame or has the same key. If you keep a lost frame again, it starts with no progress.

A window that's already open when a whole save is spoiled keeps what it has, and writes that back at its next save.

### Older versions of the page

Saves and links from older versions still open. A save from before bests were kept has no best until a planting counts.

A window that was left open on an older page doesn't save over bests or new names that it can't read. It says that its changes couldn't be saved, so what's at risk is the work done in that window. But if the site itself goes back to such a page, that page drops the bests, or puts the first names back, when it saves them. This was only tried by hand.

## The code

The code is in site/src, where each file's tests are beside it.

- **The rules** have no vars or views. Read geometry, frame, coral, reef, groups, survey, placement, level, trial, draft, blueprint, kept, shelf and progress, in that order. The longer proofs are in proofs/.
- **The state** starts in game, which knows whether the player is on a level or in the workshop. The draft is in workshop, the chosen cutting in hand, a drag or a stroke in gesture, and the growing reef in years.
- **The saves** are in saved_progress, saved_shelf and saved_draft. The file turns says when a window may save, and damage reports and mends what couldn't be read.
- **The views** start in app. The file board takes the pointer, picture paints with paint/, pin keeps the picture still, and cursor is the keyboard's place on the grid. The workshop's controls are in bench, and those of My frames in mine and rename.
- **The tests' helpers** are in player.tests, maker.tests, samples.tests and helpers.tests.

To add a level, put it in levels.stet with any planting, and design/search.stet will look for a better one.

The page uses Stet's look, icons, tabs, dialog, shortcuts, toasts and extra/undo. It leaves out extra/zoomable, since the whole frame always fits and a drag already turns a cutting, and extra/data_table, since My frames is a short list of pictures in one fixed order. It has no use for widgets/list_keys, since the grid's cursor moves in two directions, or for tooltips, since the few buttons without words are for turning and playing.
