# The Coral Frame

A puzzle in eight frames. Tie a diver's coral cuttings to a steel frame, turn them, and let five years pass. Relatives fuse, and strangers stop each other. The aim is one colony per parent, with little bare frame.

    stet run --watch    # serves it at http://127.0.0.1:8080
    stet test           # needs Node 22.15 or later, and Chromium
    stet prove

It's written in Stet. Stet's pages are experimental, and this one has only been tried in Chromium.

## Playing

Pick a parent in the basket, press a tie point, and drag to aim. Later, drag a cutting's round handle to turn it, or its letter to move it. The thin sketch shows how it would grow alone. **Let five years pass** grows the reef, and the timeline goes back to any month. **Hint** ties one cutting as the diver did. **How to play** lists the keys.

The first star is for tying every cutting and growing one colony per parent. The second is for also covering 85% as many squares as the diver did, and the third for covering as many. The browser keeps your plantings and best stars. If two windows change the same frame, the later change is kept.

## The rules

- A tip grows straight ahead by one polyp a month, and forks at its parent's interval. Angles go in steps of 15°.
- A tip ends when it comes within 10 mm of another branch. It fuses with its own kind, and is stopped by any other. The other branches of its own cutting count too, except for those around one fork: a branch doesn't meet the one it forked from, the other side of that fork, or the two that it forks into.
- The same placement always grows the same reef, with earlier contacts settled first.
- The colony count is exactly the number of connected groups.
- Each level's basket and goal are worked out from a tested placement.

The brief left these open, and this is what was chosen:

- A tip that fuses merges into its relative, and doesn't grow out of the far side.
- Contacts in the same month happen together, so two tips that meet head on both end.
- A tip is trimmed where it would leave the mesh.
- A square is covered once the center of a polyp is in it.

## What's proved

These hold for every call that returns. The proofs about growth also assume that `Polyp.touches` and `Polyp.buds` return.

- Contacts are listed in order of their months. Each is between a tip and a polyp that had grown by then, and no touch between polyps is missed. Nothing grows on from a tip that touched something (reef.stet).
- Only cuttings from the same parent fuse, they fuse just when they have touched, and no chain of fusions joins different parents (survey.stet).
- There's exactly one colony for each connected group of cuttings (survey.stet, groups.stet).
- No more cuttings are tied than the basket held (placement.stet).
- No star is given unless the basket is empty, and the survey shows one colony per parent (level.stet).

## What's only tested

- The shape of growth: its directions, forks and trimming, and that a tip with nothing in its way does grow on.
- That the order of the cuttings makes no difference. Growth uses whole numbers, and no clock or chance.
- That each level's tested placement joins every parent, and covers at least 70% of its frame. It's the best that a search found, and you may beat it.
- The count of covered squares, which cuttings a colony lists, when stars are earned, and the hints.
- The page: dragging, touch, keys, undo, saving, the figures that it shows, and sample pixels of the frame. The fish and the diver have only been looked at.

## The code

In site/src, the rules have no vars or views. Read geometry, frame, coral, reef, groups, survey, placement and level, in that order. The state is in game, years and progress, and paint/ draws the canvases. To add a level, put it in levels.stet with any placement, and design/search.stet will look for a better one.

The page uses Stet's look, icons, tabs, dialog, shortcuts and extra/undo. It leaves out extra/zoomable, since the whole frame always fits and a drag already turns a cutting; toasts, since a verdict should stay on the slate; and tooltips, since the few buttons without words are for turning and playing.
