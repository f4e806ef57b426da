# Notes

## Open questions about the spec
- **Which gives way when wishes and areas disagree?** The spec has neighbors "given" and areas "approached", so wishes come first, though not at any price. The caller can change the balance.
- **What if the minimum sides can't all be kept?** The call fails, and never returns a layout that breaks one. Deciding whether a packing exists is NP-hard, so a request that has an answer may fail too, if it's tight as a whole or in some of its rows and columns.
- **May a wish be given up to avoid slivers?** The spec doesn't mention shape, but by default it counts a little. Eighty items that are sketched in one row in a square frame, each wishing for the next, lose 9 of their 79 wishes. A default `shape_weight` of 0 would meet them all, with rectangles 80 times as tall as they're wide.
- **Who bears an error in area that can't be avoided?** Errors are relative and squared, so large items bear most of it, and may end up smaller than an item that asked for less. The alternative is to scale them all by the same share, which would make small items less exact.

## Rules that must always hold
1. My rectangles cover the frame exactly: no gap, no overlap, and nothing outside it.
2. Every item gets one rectangle, and no side is shorter than the minimum that I gave.
3. An item that I pinned to an edge touches that edge.
4. A wish is reported as unmet exactly when its items share less wall than I asked for.
5. The walls that I'm given are the ones that the rectangles really share, and none is missing.
6. I'm never told that a request is impossible when it has an answer. (`not_found` says only that the search gave up.)

## Other rules
- An item whose minimum sides need more than its share of the area is aimed at what they need, and the other items share the rest.
- A minimum side of 0 means 1, so no rectangle is empty.
- Rectangles that meet only at a corner share no wall.
- A wish that's longer than both sides of the frame is unmet, and not an error. It isn't counted in finding the lightest wish.
- Two wishes may name the same pair, and each is judged by its own length.
- A pin overrides the sketch. An item may be pinned to opposite edges, and then spans the frame, which counts as its minimum side.
- An item's place in the sketch is taken to be the middle of the rectangle that the first cuts give it.
- A low effort still makes a fair attempt to fit the minimum sides. An effort of 0 otherwise only slides the walls.
- If a request has several faults, only one is reported.
