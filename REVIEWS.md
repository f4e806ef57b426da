# Reviews

## 2027-01-09, after the grid was added
A rectangle is left, top, right, bottom. Options are the defaults, but for `grid`. In the examples, each item's area is its rectangle's, its minimum sides are 100, and it has no pins.

### What I tried
- 100,000 odd requests, with locks, gaps, empty rectangles, extreme numbers and any grid: no panic, and none took over 3 s.
- 10,000 more with a grid of 1, beside the last version that had no grid: just the same layouts.
- Drafts and roundings built from a known answer on the grid, roundings around locks, a draft revised with no change, and drafts and roundings of up to 1,000 items.
- 1,000 drawn floors on each of four grids: no door or place in a row was lost. Rows of offices, beside the best widths that the grid allows.
- README.md's three examples, from another package: they give the layouts that it shows.

### Bugs
**1. One lock that needs a wall off the grid lets another lock's wall stay off it too.** Call `revise` with a frame of 2,200 by 900 and `grid: 100`. The hall has a wish of length 90 with each of items 0, 2, 3 and 4.

| Index | Kind | Rectangle |
|-|-|-|
| 0 | kept | 0, 0, 1200, 400 |
| 1, the hall | kept | 0, 400, 1200, 505 |
| 2 | kept | 0, 505, 500, 900 |
| 3 | locked | 500, 505, 700, 900 |
| 4 | kept | 700, 505, 1200, 900 |
| 5 | kept | 1200, 0, 1660, 400 |
| 6 | locked | 1660, 0, 2200, 400 |
| 7 | kept | 1200, 400, 1660, 900 |
| 8 | kept | 1660, 400, 2200, 900 |

- **Right:** the wall between items 7 and 8 is on the grid, as at x = 1700. Neither is locked, and moving it costs no wish. The ticket's first "must hold", rule 12 and README.md allow a wall to run on only if no layout is found without that, or a wish is lost.
- **Got:** with seeds 0 and 6, it stays at x = 1660, with no warning. Seed 0 does so even with an effort of 200,000 and a `shape_weight` of 0.031. Seeds 1 to 5 and 7 put it at 1700, and so do all eight if item 3 is only kept.

**2. A row's areas don't come as close as the grid lets them.** A frame of 3,100 by 900 has a corridor at 0, 600, 3100, 900. Above it are six offices, 600 deep and 370, 570, 520, 580, 530 and 530 wide. Each wishes for 90 of the corridor, and each item is sketched at its middle. Call `divide` with `grid: 100`, or `revise` with all of them kept.

- **Right:** widths of 400, 600, 500, 600, 500 and 500, with every door and place kept. The ticket and README.md both say that areas "come as close as the grid lets them".
- **Got:** 400, **500**, 500, 600, **600** and 500. So the office that asked for 570 is 12% short, and one that asked for 530 is 13% over, where both could be within 6%. Both calls do that for seeds 0 to 7, and with an effort and an `area_weight` of 1,000,000.
- Three offices are enough: 430, 520 and 350 get 500, 500 and 300, and not 400, 500 and 400. In 48 of 1,000 drawn rows of six, the sum of the squared errors was over a fifth above the least. It happens on a grid of 30 too.

### For the owner to decide
These follow the written rules, but could hurt a user.

- **Should ending a lock's wall be worth any error in area?** In a frame of 1,350 by 900, lock 702, 0, 1350, 360. Keep 0, 0, 702, 630; 0, 630, 702, 900; 702, 360, 935, 900; and 935, 360, 1350, 900, with no wishes. Rounding that to 30 moves the wall at y = 630, which was on the grid already, to y = 360. One room loses 43% and another doubles, even with an `area_weight` of 1,000,000. README.md doesn't warn of it.
- **Should a layout that can't be rounded come back as a success?** NOTES.md asks this. It also drops an edit: keep rooms that are 130, 130 and 140 wide in a frame of 400 by 100, with minimum widths of 110, and raise the last one's area from 14,000 to 20,000. With a grid of 100, nothing moves and nothing says so. With a grid of 1, it grows to 174 wide. With minimums of 90%, 2 of 300 ten-room flats came back unrounded on a grid of 30.
- **Should one lock keep a whole wall off the grid?** NOTES.md asks this too. Lock one office of a floor of 200 whose rows are 500 deep, and round to 30: the corridor's wall stays off the grid along 99 other offices.
- **Should a grid that's too coarse get a refusal, and not a scrambled layout?** A floor of 200 offices, 250 wide with minimum sides of 240, loses 168 doors on a grid of 100, and takes 6 s against 0.3 s. A draft of 1,000 items with minimums of 70%, in a frame of 15,000 by 10,000, loses 1,485 wishes against 18, and takes 153 s against 41 s. `unmet` does list them.
- **Are the older gaps still acceptable?** They're as README.md says. With no room to spare, 18 of 30 drafts of 15 items got `not_found`, with a grid or without. With no wishes and a narrowest room of 900, 10 of 100 floors were misread.

## 2027-01-09, a second look, away from the grid
A rectangle is left, top, right, bottom. Unless I say otherwise, the call is `divide` with the default options, each item is sketched at its middle, and there are no pins. The two bugs above are still open.

### What I tried
- Floors unlike those that the tests draw: rounded areas, tight or default minimums, pins, repeated wishes, lengths in meters, deep rooms, wide halls, an effort of 0, and up to 600 rooms.
- Exact sketches that aren't floors: tables of equal cells, and 3,600 drawn divisions of 4 to 14 items.
- About 15,000 revisions built from a known answer, with a larger frame, new pins, tiny or empty rectangles, many locks, or a grid. Also 16 kinds of edit to floors of 20 to 200 offices. None panicked, and of 3,600 on a grid, none had a wall off it that didn't run on from a lock.
- 600 drafts with extra wishes, revised with no change on grids of 1, 30 and 100: none came back clearly worse.
- Moving the sketch to the ends of an Int changed no layout. A frame of 960,000,000 did as well as one of 1,200.
- Up to 500 items that are all at one point, in one line, pinned to one edge or impossible to fit: each took under half a minute. Two kinds took longer: a hub with 499 wishes (99 s), and 200 items with a wish for every pair (109 s).

### Bugs
**1. A floor loses its doors if a side is at its minimum and an area is rounded.** A frame of 6,000 by 1,200 has a corridor at 0, 500, 6000, 700, with minimum sides of 200 and an area of **119**. Above it and below it are 20 offices each, 300 by 500, with minimum sides of 240 and an area of 15. The corridor is item 0, and then come the rows, left to right. Each office wishes for 90 of the corridor.

- **Right:** the floor as it was sketched. It keeps every minimum and meets every wish, and no area is more than 0.7% off. README.md's "Floors of corridors" asks for "true areas", which the tickets take to mean within 2%, so rule 7 applies. `revise`, given those rectangles, finds nothing to do.
- **Got:** with seed 0, **17 offices have no door**, and 31 of the 41 items don't hold their points. The corridor is at 411, 978, 5751, 1200, against the bottom edge. Seeds 0 to 7 lose 17, 15, 24, 15, 0, 0, 15 and 15 doors, and each moves 27 or more items off their points. An effort of 64,000 finds the doors, but still moves 23 or more. With an area of 120, the floor is right.
- With 200 offices, a frame of 30,000 by 1,200 and a corridor of area 596 (0.6% off), **196 doors** are lost, for each of those seeds.
- An office can do it too. Give the corridor minimum sides of 150 and an area of 1,200, and the offices a minimum width of 300 and an area of 150. If the first asks for 151, seed 0 loses 20 doors.
- It's easy to meet. I drew 200 floors, gave each corridor its own width as its minimum, and rounded the areas to whole square meters. In 98, some room left its side or its order, and three lost a door. With either change alone, none did.

**2. A plain table of equal blocks comes back as strips.** A frame of 900 by 900 has nine items of area 1, with the default minimums and no wishes. Row by row, they're sketched at each x and y of 150, 450 and 750.

- **Right:** nine squares of 300. The sketch is exactly theirs, their areas are exact, and no shape is better. SPEC.md names block diagrams first, and README.md says that slivers are avoided. The version before floors were read (b4868bf) gives the squares.
- **Got:** the middle item of each row is a strip of **900 by 100** that doesn't hold its point, and the other two touch each other above it. The first row is 0, 0, 450, 200; then 0, 200, 900, 300; and 450, 0, 900, 200. Nothing warns of it. It's the same for seeds 0 to 7, an effort of 1,000,000, a `sketch_weight` of 1,000, minimum sides of 100, or a sketch at 0, 1 and 2. Wishes for 90 between the neighbors in each row give strips too. A `shape_weight` of 0.031 gives the squares.
- Two rows of five cells, each 400 by 300, get two strips of **2,000 by 60**. Of the 49 tables of squares from 2 by 2 to 8 by 8, 13 go wrong, and each of those has three rows or three columns. About 1% of drawn divisions of five to eight items do too.
- NOTES.md allows a guess "when a rough sketch doesn't settle the floor", and this sketch could pass for a rough one of those strips. But it's an exact one of the squares, and I don't think that any owner would want the strips.

### For the owner to decide
README.md promises a good layout and not the best, so these break no rule. Each has a perfect answer that's missed.

- **Should one more wish undo a floor?** Take bug 1's floor, with a corridor of area 120 and minimum sides of 150. Add a wish of 90 between the first and third offices, which swapping two offices would meet. With a weight of 1 it's unmet, for seeds 0 to 7. With a weight of 3, seven of those seeds meet it, but move 16 to 22 items off their points. Revising the floor with the third office loose meets it, and moves two.
- **Should a floor with a stair across its end be covered?** Add one, 300 wide and of area 36, to the right of that floor, with a door onto the corridor. Every wish is met, but 22 of the 42 items are off their points.
- **Should a high `area_weight` cost wishes that need no error in area?** Of 150 exact sketches of 12 items, none lost a wish at the default, 21 did at 1,000, and 110 at 1,000,000.
- **Is a draft around many locks good enough?** README.md's trials have up to three. With about half of the items locked, exact points, no minimums and no wishes, some area was over 25% off in 5 of 400 drafts of 13 items, and in 37 of 400 of 20.
