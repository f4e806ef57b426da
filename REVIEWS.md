# Reviews

## 2027-01-09, after the grid was added
A rectangle is left, top, right, bottom. Options are the defaults, but for `grid`. In the examples, each item's area is its rectangle's, its minimum sides are 100, and it has no pins.

### What I tried
- 100,000 odd requests, with locks, gaps, empty rectangles, extreme numbers and any grid: no panic, and none took over 3 s.
- 10,000 more with a grid of 1, beside the last version that had no grid: just the same layouts.
- Drafts and roundings built from a known answer on the grid, roundings around locks, a draft revised with no change, and drafts and roundings of up to 1,000 items.
- 1,000 drawn floors on each of four grids: no door or place in a row was lost. Rows of offices, beside the best widths that the grid allows.
- README.md's three examples, from another package: they give the layouts that it shows.

### Bugs
**1. One lock that needs a wall off the grid lets another lock's wall stay off it too.** Call `revise` with a frame of 2,200 by 900 and `grid: 100`. The hall has a wish of length 90 with each of items 0, 2, 3 and 4.

| Index | Kind | Rectangle |
|-|-|-|
| 0 | kept | 0, 0, 1200, 400 |
| 1, the hall | kept | 0, 400, 1200, 505 |
| 2 | kept | 0, 505, 500, 900 |
| 3 | locked | 500, 505, 700, 900 |
| 4 | kept | 700, 505, 1200, 900 |
| 5 | kept | 1200, 0, 1660, 400 |
| 6 | locked | 1660, 0, 2200, 400 |
| 7 | kept | 1200, 400, 1660, 900 |
| 8 | kept | 1660, 400, 2200, 900 |

- **Right:** the wall between items 7 and 8 is on the grid, as at x = 1700. Neither is locked, and moving it costs no wish. The ticket's first "must hold", rule 12 and README.md allow a wall to run on only if no layout is found without that, or a wish is lost.
- **Got:** with seeds 0 and 6, it stays at x = 1660, with no warning. Seed 0 does so even with an effort of 200,000 and a `shape_weight` of 0.031. Seeds 1 to 5 and 7 put it at 1700, and so do all eight if item 3 is only kept.

**2. A row's areas don't come as close as the grid lets them.** A frame of 3,100 by 900 has a corridor at 0, 600, 3100, 900. Above it are six offices, 600 deep and 370, 570, 520, 580, 530 and 530 wide. Each wishes for 90 of the corridor, and each item is sketched at its middle. Call `divide` with `grid: 100`, or `revise` with all of them kept.

- **Right:** widths of 400, 600, 500, 600, 500 and 500, with every door and place kept. The ticket and README.md both say that areas "come as close as the grid lets them".
- **Got:** 400, **500**, 500, 600, **600** and 500. So the office that asked for 570 is 12% short, and one that asked for 530 is 13% over, where both could be within 6%. Both calls do that for seeds 0 to 7, and with an effort and an `area_weight` of 1,000,000.
- Three offices are enough: 430, 520 and 350 get 500, 500 and 300, and not 400, 500 and 400. In 48 of 1,000 drawn rows of six, the sum of the squared errors was over a fifth above the least. It happens on a grid of 30 too.

### For the owner to decide
These follow the written rules, but could hurt a user.

- **Should ending a lock's wall be worth any error in area?** In a frame of 1,350 by 900, lock 702, 0, 1350, 360. Keep 0, 0, 702, 630; 0, 630, 702, 900; 702, 360, 935, 900; and 935, 360, 1350, 900, with no wishes. Rounding that to 30 moves the wall at y = 630, which was on the grid already, to y = 360. One room loses 43% and another doubles, even with an `area_weight` of 1,000,000. README.md doesn't warn of it.
- **Should a layout that can't be rounded come back as a success?** NOTES.md asks this. It also drops an edit: keep rooms that are 130, 130 and 140 wide in a frame of 400 by 100, with minimum widths of 110, and raise the last one's area from 14,000 to 20,000. With a grid of 100, nothing moves and nothing says so. With a grid of 1, it grows to 174 wide. With minimums of 90%, 2 of 300 ten-room flats came back unrounded on a grid of 30.
- **Should one lock keep a whole wall off the grid?** NOTES.md asks this too. Lock one office of a floor of 200 whose rows are 500 deep, and round to 30: the corridor's wall stays off the grid along 99 other offices.
- **Should a grid that's too coarse get a refusal, and not a scrambled layout?** A floor of 200 offices, 250 wide with minimum sides of 240, loses 168 doors on a grid of 100, and takes 6 s against 0.3 s. A draft of 1,000 items with minimums of 70%, in a frame of 15,000 by 10,000, loses 1,485 wishes against 18, and takes 153 s against 41 s. `unmet` does list them.
- **Are the older gaps still acceptable?** They're as README.md says. With no room to spare, 18 of 30 drafts of 15 items got `not_found`, with a grid or without. With no wishes and a narrowest room of 900, 10 of 100 floors were misread.
