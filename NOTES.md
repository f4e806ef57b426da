# Notes

## Open questions about the spec
- **Is a guess good enough when a rough sketch doesn't settle the floor?** A fifth of a wide room's width can carry its point past its corridor's, or into another row. And with two rooms to a row, two floors can have the same sketch, since its origin and scale are free. The program takes the floor that's most like the sketch, of those that it finds, and README.md gives how often that's wrong. To be sure of it, a caller would have to name the corridors and their rows.
- **Is one room a row?** It is beside longer rows. But items that are all sketched in one line are taken as a chain and not a floor, so that a wish may still be given up to avoid slivers.

## Rules that must always hold
1. My rectangles cover the frame exactly: no gap, no overlap, and nothing outside it.
2. Every item gets one rectangle, and no side is shorter than the minimum that I gave.
3. An item that I pinned to an edge touches that edge.
4. A wish is reported as unmet exactly when its items share less wall than I asked for.
5. The walls that I'm given are the ones that the rectangles really share, and none is missing.
6. I'm never told that a request is impossible when it has an answer. (`not_found` says only that the search gave up.)
7. On a floor of corridors that README.md covers, every room gets its door and keeps its place in its row.

## Other rules
- Wishes come before areas, though not at any price, and `area_weight` sets the balance.
- An item whose minimum sides need more than its share of the area is aimed at what they need, and the other items share the rest.
- A minimum side of 0 means 1, so no rectangle is empty.
- Rectangles that meet only at a corner share no wall.
- A wish that's longer than both sides of the frame is unmet, and not an error. It isn't counted in finding the lightest wish.
- Two wishes may name the same pair, and each is judged by its own length.
- A pin overrides the sketch. An item may be pinned to opposite edges, and then spans the frame, which counts as its minimum side.
- An item's place in the sketch is taken to be the middle of the rectangle that the first cuts give it, or the floor if the search starts from one.
- A low effort still makes a fair attempt to fit the minimum sides. An effort of 0 still recognizes a plainly sketched floor, and otherwise only slides the walls.
- A floor that's returned as it was sketched is the same for every seed.
- A sketch with different scales across and down is only returned as a floor if some row has five rooms or more, and each rectangle holds its own point.
- If a request has several faults, only one is reported.
