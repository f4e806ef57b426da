# Notes

## Open questions about the spec
- **Should a wall run on to save an area that's over a quarter off either way?** The ticket only asks for it where running on brings the area within a quarter. So the program ends the wall, even if that takes a room from 26% off to much more.
- **Should a table that's off the grid stay a table?** The ticket only covers the default options. The program searches as for any other sketch, so nine squares of 300 on a grid of 40 get other shapes with truer areas.

## Rules that must always hold
1. My rectangles cover the frame exactly: no gap, no overlap, and nothing outside it.
2. Every item gets one rectangle, and no side is shorter than the minimum that I gave.
3. An item that I pinned to an edge touches that edge.
4. A wish is reported as unmet exactly when its items share less wall than I asked for.
5. The walls that I'm given are the ones that the rectangles really share, and none is missing.
6. I'm never told that a request is impossible when it has an answer. (`not_found` says only that the search gave up.)
7. On a floor of corridors that README.md covers, every room gets its door and keeps its place in its row. My areas may be rounded: the sketched floor only has to be within 2% of their aims. If it's off by up to a tenth, every room still gets its door. An exact sketch of a table is a table, and not a floor. If the grid has no room for the floor's minimum sides and doors, the grid wins, and the sketch is treated like any other.
8. A locked item gets exactly its rectangle.
9. Kept and locked items never change sides. If a horizontal line ran through the inside of both given rectangles, the left one is still wholly left of the other, and likewise for a vertical line and the upper one.
10. Rules 1 to 6 hold for a revision too. Rule 7 is about `divide`.
11. If no item is loose, and the given rectangles cover the frame and keep every minimum side and pin, I'm never refused, at any effort. If they also meet every wish, with every area within 1% of its aim and every wall between two kept items on the grid, they come back untouched. A valid layout that can't be rounded comes back as it was, off the grid.
12. Every wall that the package places is on my grid. It doesn't place the frame, a lock's sides, or the rectangles that rule 11 gives back. A wall runs on from a lock's side, off the grid, only if ending it leaves no layout that's found, costs a wish, or puts an area over a quarter off its aim. Each such wall needs a reason of its own. It does run on if that keeps such an area within a quarter.
13. With a grid of 1, every layout is just what it was before there was a grid, seed for seed, unless the sketch could be read as a floor or a table, or a row along a corridor gets truer widths.

## Other rules
- Wishes come before areas, though not at any price, and `area_weight` sets the balance.
- An item whose minimum sides need more than its share of the area is aimed at what they need, and the other items share the rest.
- A minimum side of 0 means 1, so no rectangle is empty.
- Rectangles that meet only at a corner share no wall.
- A wish that's longer than both sides of the frame is unmet, and not an error. It isn't counted in finding the lightest wish.
- Two wishes may name the same pair, and each is judged by its own length.
- A pin overrides the sketch. An item may be pinned to opposite edges, and then spans the frame, which counts as its minimum side.
- In `divide`, an item's place in the sketch is taken to be the middle of the rectangle that the first cuts give it, or the floor if the search starts from one.
- A low effort still makes a fair attempt to fit the minimum sides. An effort of 0 still recognizes a plainly sketched floor, and otherwise only slides the walls.
- A floor that's returned as it was sketched is the same for every seed.
- A sketch with different scales across and down is only returned as a floor if some row has five rooms or more, and each rectangle holds its own point.
- A floor that's from 2% to a tenth off its areas is returned if some row has five rooms or more, and each rectangle holds its own point. Otherwise the search may give another layout, if that meets every wish too.
- A table's sketch may have different scales across and down, and its steps may differ by two units, as from rounding. A table that's off the grid is searched for like any other layout, but isn't read as a floor.
- When a rough sketch doesn't settle the floor, a guess is good enough: the floor that's most like the sketch, of those that are found.
- One room is a row beside longer rows. But items that are all sketched in one line are a chain and not a floor, so a wish may still be given up to avoid slivers.
- In a revision, a locked item's area isn't used, though it still has to be at least 1. The other areas are scaled to fill what the locks leave.
- In a revision, only a loose item's point is used. It's in the frame's units, and one outside the frame counts as the nearest point within. If every item is loose, the answer is `divide`'s.
- A kept item is drawn to the middle of the rectangle that it had, so that one with few sides doesn't wander. The kept items together pull no harder than the loose ones, so a row will slide to let a new room in at its point.
- A revision stops early once every wish is met, every area is within 1% of its aim and every loose item holds its point, unless `shape_weight` is above its default or `sketch_weight` below. The areas are judged before the walls are rounded to a grid.
- With a grid above 1 and those same weights, a valid layout that's on the grid and meets every wish comes back as it was, unless truer areas are found.
- A wall that runs on is unbroken from its lock. So if its far part has a reason to stay off the grid, the nearer parts stay too.
- A kept rectangle with no inside is accepted, has no sides, and is placed near its middle. A locked one is refused, as too small for its item.
- A revision is refused if a rectangle reaches outside the frame, two overlap, or a locked one breaks its item's minimum sides or pins. `divide`'s checks come first.
- On a grid, a row whose rooms wish only for their doors keeps them all if it has room, whatever `area_weight` is, unless a door is a cell wider than its room should be.
- If the frame isn't a multiple of the grid, an item may have just the last, narrow cells.
- If a request has several faults, only one is reported.
