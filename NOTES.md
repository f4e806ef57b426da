# Notes

## Open questions about the spec
There are none.

## Rules that must always hold
They're in a caller's words, and hold for both `divide` and `revise` unless they name one. README.md defines their terms.

1. My rectangles cover the frame exactly: no gap, no overlap, and nothing outside it.
2. Every item gets one rectangle, and no side is shorter than the minimum that I gave.
3. An item that I pinned to an edge touches that edge.
4. A wish is reported as unmet exactly when its items share less wall than I asked for.
5. The walls that I'm given are the ones that the rectangles really share, and none is missing.
6. I'm never told that a request is impossible when it has an answer. (`not_found` says only that the search gave up.)
7. From `divide`, on a floor of corridors that README.md covers, every room gets its door and keeps its place in its row. My areas may be rounded: the sketched floor only has to be within 2% of their aims. If it's off by up to a tenth, every room still gets its door. An exact sketch of a table is a table, and not a floor. If the grid has no room for the floor's minimum sides and doors, the grid wins, and the sketch is treated like any other.
8. A locked item gets exactly its rectangle.
9. Kept and locked items never change sides. If a horizontal line ran through the inside of both given rectangles, the left one is still wholly left of the other, and likewise for a vertical line and the upper one.
10. If no item is loose, and the given rectangles cover the frame and keep every minimum side and pin, `revise` never refuses me, at any effort. If they also meet every wish, with every area within 1% of its aim and every wall between two kept items on the grid, they come back untouched. A valid layout that can't be rounded comes back as it was, off the grid.
11. Every wall that the package places is on my grid. It doesn't place the frame, a lock's sides, or the rectangles that rule 10 gives back. A wall runs on from a lock's side, off the grid, only if ending it leaves no layout that's found, costs a wish, or puts an area over a quarter off its aim. Each such wall needs a reason of its own. It does run on if that keeps such an area within a quarter, but an area that would be over a quarter off either way is no reason.

## Other rules
These are the ones that neither SPEC.md nor README.md gives.

**Any request**
- A minimum side of 0 means 1, so no rectangle is empty.
- Rectangles that meet only at a corner share no wall.
- Each wish is judged by its own length, even if two name the same pair. One that's longer than both sides of the frame is unmet, and not an error, and it isn't counted in finding the lightest wish.
- A pin overrides the sketch. An item may be pinned to opposite edges, and then spans the frame, which counts as its minimum side.
- A low effort still makes a fair attempt to fit the minimum sides. An effort of 0 still recognizes a plainly sketched floor, and otherwise only slides the walls.
- If a request has several faults, only one is reported, and `divide`'s checks come before those of a revision's rectangles.

**First drafts**
- An item's place in the sketch is taken to be the middle of the rectangle that the first cuts give it, or the floor if the search starts from one.
- A floor that's returned as it was sketched is the same for every seed. When a rough sketch doesn't settle the floor, it's the one that's most like the sketch, of those that are found.
- A floor whose sketch has different scales across and down, or that's from 2% to a tenth off its areas, is returned if some row has five rooms or more, and each rectangle holds its own point. Otherwise the first kind isn't returned as a floor, and for the second the search may give another layout, if that meets every wish too.
- One room is a row beside longer rows. But items that are all sketched in one line are a chain and not a floor, so a wish may still be given up to avoid slivers.
- A table's sketch may have different scales across and down, and its steps may differ by two units, as from rounding. Even a table that's off the grid isn't read as a floor.

**Revisions**
- A locked item's area has to be at least 1, though it isn't used. Only a loose item's point is used.
- A kept item is drawn to the middle of the rectangle that it had, so that one with few sides doesn't wander. The kept items together pull no harder than the loose ones, so a row will slide to let a new room in at its point.
- A kept rectangle with no inside is accepted, has no sides, and is placed near its middle. A locked one is refused, as too small for its item.
- Unless `shape_weight` is above its default or `sketch_weight` below, a revision stops early once every wish is met, every area is within 1% of its aim and every loose item holds its point. The areas are judged before the walls are rounded to a grid.

**Grids**
- With a grid above 1 and those same weights, a valid layout that's on the grid and meets every wish comes back as it was, unless truer areas are found.
- A wall that runs on is unbroken from its lock. So if its far part has a reason to stay off the grid, the nearer parts stay too.
- A row whose rooms wish only for their doors keeps them all if it has room, whatever `area_weight` is, unless a door is a cell wider than its room should be.
- If the frame isn't a multiple of the grid, an item may have just the last, narrow cells.
