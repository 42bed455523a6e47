# The Coral Frame

A puzzle in eight frames, and any that you make. Tie a diver's coral cuttings to a steel frame, turn them, and let five years pass. Relatives fuse, and strangers stop each other. The aim is one colony per parent, with little bare frame.

    stet run --watch    # serves it at http://127.0.0.1:8080
    stet test --scripts # needs Node 22.15 or later, and Chromium
    stet prove

It's written in Stet. Stet's pages are experimental, and this one has only been tried in Chromium.

## Playing

The basket gives each parent's pace, in millimeters a month, and how it forks. Pick one, press a tie point, and drag to aim. That's one step to undo, and Escape abandons it whole. Later, drag a cutting's round handle to turn it, or its letter to move it. The thin sketch shows how it would grow alone. **Let five years pass** grows the reef, and the timeline goes back to any month. **Hint** ties one cutting as the diver did. **How to play** lists the keys, which leave the planting and the reef alone while a name or a link has the focus. On a phone of 390 by 800, the whole frame is in view with Undo, Redo, Clear and Hint.

A press anywhere on a letter takes that tie point. Elsewhere, a press on handles that overlap takes the one on top, which is the chosen cutting's, or else the later letter's. A near miss takes the nearest letter or handle. A cutting whose handle is under a letter can be turned by the buttons and keys.

The picture stays still while it's pressed, at any size and scroll position. If a press makes the page shorter, the spare room stays at its foot until you scroll up.

The first star is for tying every cutting and growing one colony per parent. The second is for also covering 85% as many squares as the diver did, and the third for covering as many.

A planting counts once its five years are over and it has earned a star. Your best on a frame is the one of those that covers the most squares, and on a tie the earlier stays. The slate gives its squares, and **Bring back my best** puts it on the frame, as one step to undo. Nothing that you do in the game, in any window, lowers a frame's best or its stars, except deleting one of your own frames.

## Making a frame

**Make a frame** opens your draft in the workshop, on a grid 17 squares across and 13 down. **Draw** and **Erase** change the mesh by a press or a drag. **Tie points** adds or removes one, in a mesh square, up to 16, and they're lettered in reading order. **Cuttings** ties any parent, with no basket and no stars. A cutting stays on its square when the letters change, and goes with its tie point or its square. **Start from this frame**, on any frame, replaces the draft with that frame's mesh and tie points. Each press, drag or replacement is one step to undo, and Escape abandons a drag. So does any button that changes the draft, which then does its job. A tie point that only the drag had made does nothing more. **Clear** unties the cuttings, and **Erase all** empties the grid. With a keyboard, choose a tool, Tab to the grid, and use the arrow keys and Enter.

**Keep this frame** is enabled once the present mesh and planting have grown for five years, and all of these are true. Until then the workshop says what's missing.

- The name has 1 to 30 characters, after trimming spaces.
- The mesh is one piece, joined by the sides of its squares.
- Something is tied, and each parent used has at least two cuttings.
- Each parent has grown into one colony.

Your planting becomes the diver's, and sets the basket, the goals and the hints. The kept frame opens unplanted, without the grid's empty edges, and only its name can ever change. The draft stays.

**My frames** lists up to 50 kept frames, newest first, and refuses another with a notice. They play like the eight, but have no Next frame. Two are the same frame just when their names, meshes, tie points and tested placements match, wherever on the grid they were drawn, and keeping that again only opens it. **Delete** asks first, and removes the frame and its progress. A window that's playing it goes to frame 1.

**Copy link** gives a link of at most 1,000 characters, which holds the whole frame and no progress. Opening it keeps the frame and shows it, and a reload doesn't open it again. A link that's cut short, or whose frame the workshop wouldn't keep, gets a notice and changes nothing.

The ticket left these open, and this is what was chosen:

- A name's characters are Unicode code points, so an emoji that's built from several counts as several. Otherwise no link could be sure to fit.
- A draft counts as grown while month 60 is on show, as with a verdict. Typing its name doesn't end the reef.
- The name isn't a step to undo, and Start from this frame leaves it alone.
- The draft's steps to undo last until a reload, even while you play another frame.
- A tie point can't be added in open water, and a press there says so.
- A reload returns to the workshop or the made frame that was open.
- A link holds the diver's planting, as it must for the hints, so a determined friend could decode it.
- Keeping a frame again doesn't move it up the list, and works when the list is full.

## Renaming a frame

**Rename**, in My frames or on one of your own frames, asks for a new name, and starts with the present one. Enter or **Rename it** accepts, and Escape or **Cancel** changes nothing. The name follows the workshop's rule. A refusal says why, changes nothing, and leaves the question open. Accepting the present name changes nothing. The eight can't be renamed.

The frame keeps its mesh, tie points, basket, goals and hints, its planting, its stars and your best, and its place in the list, even a full one. Any window that's playing it stays on it, under the new name. Renaming from the list doesn't open the frame, or touch the draft or its name. Copy link then gives the new name, and links that were already sent still open under the name that they had.

The ticket left these open, and this is what was chosen:

- A name is refused if it would make the frame the same as another in My frames, since one of the two would have to lose its progress. Frames that differ in any other way may share a name.
- The name still counts in telling frames apart. So after a rename, opening the old link yourself, or keeping the same draft under the old name, adds a second frame with no progress. The new link opens the renamed one.
- Renaming isn't a step to undo, and leaves Undo and a growing reef as they are.
- A link that's on show for copying by hand follows the name, and stops saying that it's been copied.
- If another window deletes the frame while you're typing, accepting says so.

## Saving

The browser keeps each frame's planting, its most stars and its best. Two windows on one frame show the same planting, and a change in one clears the other's Undo.

Windows take turns to save progress and My frames, and each hears what the others have saved before it adds its own change. So both windows' work is kept, however busy either has been, and a deleted frame stays deleted. If both change the same planting, name or draft at once, either may win. A planting or a result shows at once, and is saved about a twentieth of a second later. Keeping, renaming and deleting wait for the turn, so a window that hangs during its own holds them up until it recovers or is closed.

A browser can't say when a window has heard everything, which leaves these gaps. They're the same with 50 frames kept as with none.

- In its turn, a window listens for a few milliseconds. It could write over the save before, if the browser took longer than that to pass it on.
- A site on plain http, other than on your own computer, gets no lock to take turns by. There, one of two saves that are within about 30 milliseconds may be lost.
- A window that's closed or reloaded before its turn saves without waiting, except that it leaves a link unopened. It could write over what another saved in about the last tenth of a second.

The rest is about what's saved, and what happens if it's damaged or old.

- If one frame's part of the save can't be read, only that frame starts afresh, even if the damage stops the save from being JSON. A notice names the frames that were reset, or says that nothing could be read. It stays until it's dismissed, and comes back on a reload until the next save.
- A window that's already open when the whole save is spoiled keeps what it has, and writes that back at its next save.
- The draft and My frames are saved too. Damage to one kept frame, or to the draft, costs only that one, with a notice. A saved frame that the workshop wouldn't keep counts as damaged, and if it's kept again it starts afresh. These notices come back on a reload until a frame is next chosen or planted.
- There are three keys: `coral-frame` has all the progress, `coral-frame-made` has My frames, and `coral-frame-draft` has the draft. A window that's running the page from before the workshop loses none of them. Progress whose frame's key has been misspelled, in valid JSON, is taken for an unknown frame's, with no notice.
- Every kept frame is grown again as the page opens. With 50 of the largest, that took one to two seconds in Chromium. After that, a window only grows a frame that another has just kept or renamed.
- A renamed frame stays filed under its first name, with the new one beside it, so renaming is one write and moves no progress. A second frame that's kept under that first name is filed under a number. A window that's still running the page from before renaming shows the filed names, and puts them back if it keeps or deletes a frame, but loses no progress.
- If an edited save makes two kept frames the same, or gives them one key, the older is left out, whichever was edited.
- A browser that's killed may lose the last minute.
- A save from before bests were kept has no best until a planting counts. A window that's still running that older page drops the bests when it saves.
- A best's squares aren't saved, but found by growing it again. One that has been edited so that it earns no star is ignored.

## The rules

- A tip grows straight ahead by one polyp a month, and forks at its parent's interval. Angles go in steps of 15°.
- A tip ends when it comes within 10 mm of another branch. It fuses with its own kind, and is stopped by any other. The other branches of its own cutting count too, except for those around one fork: a branch doesn't meet the one it forked from, the other side of that fork, or the two that it forks into.
- The same placement always grows the same reef, with earlier contacts settled first. A month is the reef's smallest step of time, so "earlier" means an earlier month.
- The colony count is exactly the number of connected groups.
- Each level's basket and goal are worked out from a tested placement.

The brief left these open, and this is what was chosen:

- A tip that fuses merges into its relative, and doesn't grow out of the far side.
- Contacts in the same month happen together, so two tips that meet both end, even if one was first to the crossing. A tip that meets a stranger and a relative in one month fuses.
- A tip is trimmed where it would leave the mesh.
- A square is covered once the center of a polyp is in it.

## What's proved

The proofs are about the game's rules, and stop short of the page: its controls, its words and its pixels. What they say of progress and My frames holds for one window's copy of them. Getting that into the browser's storage and back, and sharing it between windows, is only tested.

- **Growth** (coral.stet, reef.stet). Each cutting starts where it was tied. A tip with nothing in its way grows straight on, or forks at its parent's interval, until month 60 or the edge of the mesh. Nothing else grows, and nothing grows on from a tip that touched something.
- **Contacts** (coral.stet, reef.stet). A tip meets just those polyps that have grown by its month and are within 10 mm, except around one fork of its own cutting. Contacts are listed in order of their months.
- **Order** (site/src/proofs/order.stet). The same cuttings, in any order, grow the same polyps and make the same contacts.
- **Colonies** (survey.stet, groups.stet). Only cuttings from the same parent fuse, they fuse just when they have touched, and no chain of fusions joins different parents. In any month, a parent's colony count is the number of its connected groups, and two cuttings are listed together just when they're connected.
- **Cover** (survey.stet). A square counts as covered just when the center of a polyp is in it.
- **Placements** (placement.stet). No more cuttings are tied than the basket held, and the cuttings that are grown are the ones that were tied. Tying, untying, turning or moving one changes only the tie points concerned.
- **Goals** (level.stet). A level's record is what its tested placement covers after five years, and its goal is 85% of that, rounded up.
- **Stars** (trial.stet). A verdict is about the reef that the placement grows on the level's frame, and there's none before month 60. Each star is given just when it's earned, and never while two relatives are apart. The squares and the parents that a verdict names are right for that reef.
- **Bests** (save.stet). Growing your best again covers just the squares given for it, and earns a star, even if the save was edited. A planting becomes the best just when its five years are over, it has earned a star, and it covers more than the best so far. Planting or growing never lowers a frame's stars or best, and a result on one frame changes no other.
- **Hints** (level.stet). On a level whose diver ties the whole basket, each hint puts one more cutting as the diver did, and disturbs none that was right. They only run out once the planting is the diver's.
- **Drafts** (draft.stet). A draft has at most 16 tie points. Drawing, erasing, or adding or removing a tie point changes only that square, so every other cutting stays where it is. Planting changes no mesh or tie point. Which letter goes with which square is only tested.
- **Made frames** (blueprint.stet, frame.stet). Any frame that opens from a link or a save can be won: the diver's planting ties its whole basket, covers exactly its record, and earns three stars. It also meets the four conditions for Keep this frame. That's because they're checked, by growing it, every time. That a good draft passes the check, and is kept with the goals that the workshop showed, is only tested.
- **Links** (blueprint.stet, kept.stet, shelf.stet). The code in a link reads back as the same frame, under the name that it had when the link was made. Putting the code in a link and taking it out again, its length, and refusing one that's cut short are only tested.
- **My frames** (shelf.stet, save.stet). The list has at most 50 frames, none twice, and no two that share their progress. Every frame that's read from a save meets the conditions for keeping it, or was already in that window's list, in which case it isn't checked again. A new frame is added, at the top, just when it meets them and there's room, and otherwise the list doesn't change. Deleting a frame removes no other, and erasing one frame's progress changes no other's. That the page erases the right frame's progress is only tested.
- **Renaming** (shelf.stet, kept.stet). A frame is renamed just when it's still in the list, the trimmed name has 1 to 30 characters, and no other frame would then be the same. A refusal, or the present name, changes nothing. Otherwise that frame has the trimmed name, and no other changes. The frame keeps its place in the list, its mesh, its tie points, the diver's planting and the key that its progress is saved under, and it's still fit to be kept. That the page then shows the same goals, hints, planting, stars and best is only tested.
- **Marks** (paint/). Joining tissue is chosen just for relatives that have touched. A fusion's ring is only for two different cuttings of one parent, and a bar only for strangers. Wherever two cuttings meet, a mark of the right kind is chosen within 14 mm. Painting them, and the ripples that spread while the years play, is only tested.

The proofs take the table of sines, each parent's pace, interval and spread, and a frame's squares and tie points as given. They say that an answer is right when there is one, and not that the code never panics or hangs. Those on rings and bars rely on Stet's experimental model of pages.

## What's only tested

- The sines, the parents' numbers, and reading a frame's drawing.
- That no polyp or contact is listed twice, that the order of the cuttings doesn't change the colonies, and that no branch crosses a stranger's. plantings.tests tries these on drawn plantings, and compares whole reefs with plain_reef.tests, a plain model that shares no code with the game's rules.
- That no made frame has the key of one of the eight, and that each of the eight's tested placements ties its whole basket, joins every parent, and covers at least 70% of its frame. It's the best that a search found, and you may beat it.
- Which tie point's letter stands for each cutting in a colony.
- That a save reads back, and that damage to one frame's part costs no other frame. save.tests and shelf.tests put drawn values and slips of the hand into drawn saves.
- That no window loses another's progress or frames. The scripts in test/ drive real windows, and try every way of saving those from one that has fallen behind.
- That the planting and the draft on show are the saved ones, that the reef on show belongs to them, and that the buttons read the draft without any unfinished stroke. These are checked after every event in the page tests.
- The rest of the page: dragging, touch, what a press takes, the picture's staying still, keys, the timeline, undo, the workshop's tools, the dialog for renaming, saving, the notices, two windows at once, a phone's layout, the words and figures that it shows, and sample pixels of the frame. The fish and the diver have only been looked at.

One rule is checked as the page runs: a placement is only grown on a level with the same basket and as many tie points.

## The code

In site/src, the rules have no vars or views. Read geometry, frame, coral, reef, groups, survey, placement, level, trial, draft, blueprint, kept, shelf and save, in that order. The longer proofs are in site/src/proofs. The state is in game, workshop, years and progress, turns says when a window may save, bench is the workshop's views, mine and rename are My frames', and paint/ draws the canvases. To add a level, put it in levels.stet with any placement, and design/search.stet will look for a better one.

The page uses Stet's look, icons, tabs, dialog, shortcuts, toasts and extra/undo. It leaves out extra/zoomable, since the whole frame always fits and a drag already turns a cutting, extra/data_table, since My frames is a short list of pictures in one fixed order, widgets/list_keys, since the grid's cursor moves in two directions, and tooltips, since the few buttons without words are for turning and playing.
