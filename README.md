# abut

abut divides a frame into rectangles from a rough sketch. The items that should be neighbors get a shared wall, and each comes close to the area that it asks for. It suits block diagrams, schematic maps and early floor plans.

It has two calls. `divide` makes a [first draft](#a-first-draft), and `revise` [changes a layout](#revising-a-layout) without starting afresh. Both search for a good layout, and don't always find the best, so read the [limits](#limits) and [what's proved](#whats-proved-checked-and-tested) before you rely on one.

## A first draft
Add the package to a Stet program with `stet add PATH/TO/abut local/abut`. Then put this in its src/main.stet, and run it with `stet run`. It lays out four rooms in a frame of 8 by 6 meters, measured in centimeters.

```stet
import local/abut { Frame, Item, Wish }

fn main() {
  names = ["hall", "kitchen", "living", "bath"]
  items = [
    Item { x: 5, y: 9, area: 10, min_width: 120, min_height: 120, pins: [:bottom] },
    Item { x: 1, y: 8, area: 12, min_width: 200, min_height: 200 },
    Item { x: 4, y: 2, area: 20, min_width: 300, min_height: 250, pins: [:top] },
    Item { x: 9, y: 8, area: 6, min_width: 150, min_height: 150 },
  ]

  wishes = [
    Wish { a: 0, b: 2, length: 90, weight: 3 },
    Wish { a: 0, b: 3, length: 80, weight: 3 },
    Wish { a: 1, b: 2, length: 200 },
  ]

  layout = abut.divide(Frame { width: 800, height: 600 }, items, wishes)
  for index, rect in layout.rects {
    Console.print("{names[index]}: {rect.width()} by {rect.height()} at {rect.left}, {rect.top}")
  }

  Console.print("{layout.walls.size} walls, and unmet wishes: {layout.unmet}")
}
```
```text
hall: 286 by 350 at 343, 250
kitchen: 343 by 350 at 0, 250
living: 800 by 250 at 0, 0
bath: 171 by 350 at 629, 250
5 walls, and unmet wishes: []
```
For a larger example, `stet run demo/main.stet` lays out a flat of ten rooms and prints it as an SVG picture, with a doorway between the rooms that asked for one and got it.

### What goes in
The **frame** is the rectangle to divide. Its origin is at the top left, y grows downward, and a side can be up to 1,000,000,000. Lengths are whole numbers, so that the cover is exact. Choose a unit that's small beside the items, such as centimeters for rooms, or rounding will spoil the areas.

An **item**, or room, is something that needs a rectangle. A **wall** is the line that two rectangles share, and a **wish** asks that two items share one.

| Field | Meaning |
|-|-|
| `Item.x`, `y` | The item's **point**, which says roughly where it goes. The points together are the **sketch**, which may have any origin and scale |
| `Item.area` | Its desired area, in any unit |
| `Item.min_width`, `min_height` | Its **minimum sides**. Both are 1 by default |
| `Item.pins` | Its **pins**, which are the frame's edges that it must touch: any of `:left`, `:top`, `:right` and `:bottom` |
| `Wish.a`, `b` | The indexes of two items that should be neighbors |
| `Wish.length` | The least wall that meets the wish. The search may give no more, so ask for what you need |
| `Wish.weight` | How much it matters compared with the other wishes. It's 1 by default |

The areas are scaled to fill the frame, and an item's scaled area is its **aim**. An item whose minimum sides need more than its share is aimed at what they need, and the other items share the rest.

Minimum sides and pins are never traded away. The rest is a balance, in which an unmet wish costs its weight divided by the lightest wish's. Wishes come before areas, though not at any price. To change the balance, pass `Options` as a fourth argument:

| Option | Default | Meaning |
|-|-|-|
| `area_weight` | 10 | An item costs this times the square of its relative error in area. Raise it for truer areas, or lower it to meet more wishes |
| `sketch_weight` | 0.1 | How strongly items are held to their places in the sketch |
| `shape_weight` | 0.03 | How strongly long, thin slivers are avoided. A wish may be given up for that, unless it's 0 |
| `effort` | 4000 | The moves to try for each item. The time grows in step with it |
| `seed` | 0 | Another seed gives another search, if one is needed. The same request and seed give the same layout |
| `grid` | 1 | Walls are [placed at multiples of this](#drawing-on-a-grid), in the frame's units. Below 1, it's refused as `bad_options` |

### What comes out
A `Layout` has three lists. `rects` has a rectangle for each item, in order, and they cover the frame exactly. `walls` has a `segment` for each pair `a`, `b` of rectangles that touch. `unmet` has the indexes of the wishes that aren't met.

Otherwise `divide` fails with a `Problem`, which prints as a sentence:
- A malformed request gets `bad_frame`, `no_items`, `bad_area`, `bad_minimum`, `bad_neighbors`, `bad_length`, `bad_weight` or `bad_options`.
- A request that plainly has no layout gets `item_too_large`, `minimums_too_large`, `edge_too_short` or `pins_conflict`.
- `not_found` means that the search couldn't fit the minimum sides and the pins together on the grid, though a layout may exist. More effort or another seed may help. If there are pins, it searches twice before it gives up.

## Revising a layout
`revise` takes what `divide` does, but each item comes in an `Entry`, whose `kind` says what may happen to it:

| Kind | What it gets |
|-|-|
| `:locked(rect)` | A **lock** gets exactly that rectangle. Its area isn't used, and the other areas are scaled to fill what the locks leave |
| `:kept(rect)` | A **kept** item starts from that rectangle. Its walls may slide, but it stays on its side of the other kept and locked items |
| `:loose`, the default | A **loose** item is placed afresh, and `sketch_weight` draws it to its point. That's in the frame's own units, and a point outside the frame counts as the nearest one within |

To go on from the example, import `Entry` too, and add these lines to the end of `main`. They lock the bath, give the kitchen some of the hall, and add a study.

```stet
entries = [
  Entry { item: Item { ..items[0], area: 8 }, kind: :kept(layout.rects[0]) },
  Entry { item: Item { ..items[1], area: 14 }, kind: :kept(layout.rects[1]) },
  Entry { item: Item { ..items[2], area: 14 }, kind: :kept(layout.rects[2]) },
  Entry { item: items[3], kind: :locked(layout.rects[3]) },
  Entry { item: Item { x: 700, y: 100, area: 6, min_width: 200, min_height: 200 } },
]

revised = abut.revise(Frame { width: 800, height: 600 }, entries, wishes)
for index, name in ["hall", "kitchen", "living", "bath", "study"] {
  rect = revised.rects[index]
  Console.print("{name}: {rect.width()} by {rect.height()} at {rect.left}, {rect.top}")
}
```
```text
hall: 229 by 350 at 400, 250
kitchen: 400 by 350 at 0, 250
living: 560 by 250 at 0, 0
bath: 171 by 350 at 629, 250
study: 240 by 250 at 560, 0
```
- **Items keep their sides.** Take two items that are kept or locked. If a horizontal line ran through the inside of both given rectangles, the one on the left is still wholly left of the other. The same goes for a vertical line and the upper one. No wish or area outweighs a lock or a side, so to rearrange, make an item loose.
- **The rectangles needn't cover the frame.** To drop a room, leave it out. A first draft can be one locked stair among loose rooms, and if every item is loose, the answer is just `divide`'s.
- **A valid layout is never refused,** at any effort. It's **valid** if no item is loose, and the rectangles cover the frame and keep every minimum side and pin. If they also meet every wish, with every area within 1% of its aim and every wall between two kept items on the grid, they come back untouched.
- **There are three more refusals.** They're `outside_frame`, `overlap`, and `bad_lock` for a locked rectangle that breaks its item's minimum sides or pins. A kept one may break them, and its walls then slide. A `Rect` can't hold a negative number at all. Locks and sides that leave no layout get `not_found`.

## Drawing on a grid
The option `grid` puts the walls on a building grid, in `divide` and `revise` alike. Its lines run across and down at each multiple of it, from the frame's top left corner. For the first example on a grid of 10, import `Options` too, and change one line:

```stet
layout = abut.divide(Frame { width: 800, height: 600 }, items, wishes, Options { grid: 10 })
```
```text
hall: 290 by 350 at 340, 250
kitchen: 340 by 350 at 0, 250
living: 800 by 250 at 0, 0
bath: 170 by 350 at 630, 250
5 walls, and unmet wishes: []
```
- **The aims and the balance are the same** as without a grid. So a wall may go to a farther line to meet a wish, and a light wish may be given up if that line would spoil the areas too much.
- **The frame needn't be a multiple of the grid.** Its last cells are then narrower.
- **To round a layout** that you like, `revise` it with every item kept.
- **A row gets its truest widths.** A **row** is rooms of one depth that lie side by side along another item, their **corridor**, and a room's **door** is its wish for a wall with that corridor. Where they wish only for their doors, their widths are the truest that the grid, the minimum sides and the doors allow, by the sum of the squared relative errors in area. With a grid of 1, a row that's within 2% is left as it is. Any other wall gets a good rounding, which may not be the best.
- **A lock keeps its rectangle even if that's off the grid,** and so the walls along it are off the grid too. At each of its corners, at least one of those walls has to **run on** between other items. One that's off the grid runs on only if ending it leaves no layout that's found, costs a wish, or puts an area over a quarter off its aim. Each wall needs a reason of its own, and an area that would be over a quarter off either way is no reason.

## Sketches that come back as they were drawn
`divide` recognizes two kinds of sketch, as long as `shape_weight` is no higher than its default, and `sketch_weight` no lower.

### Floors of corridors
A **floor** is made of straight corridors that run the frame's whole length, across or down, each with a row of rooms along one side or both. A room's **place** is its side of its corridor and its order along its row.

A floor comes back with every wish met, every area within 2% and every room in its place, however thin the rooms are, if:
- It has up to 200 rooms, and some row has at least two. The rooms may differ in width.
- Each item is sketched at its middle, give or take a fifth of the narrowest room's width.
- The sketched floor keeps the minimum sides and any pins, and meets every wish, with every area within 2% of its aim. So you can round the areas.

If the sketched floor's areas are further off, by up to a tenth, every room still gets its door, but it may not keep its place.

With a grid, the floor's walls are then slid onto it. Every room keeps its door and its place, as long as the grid has room for the minimum sides and the doors. Each row gets its truest widths, and a wish for some other wall may be lost. If the grid has no room, the sketch is treated like any other.

### Tables
A **table** is rows and columns of equal cells. It comes back as those cells, even if its sketch could be a rough one of a floor, if:
- It has two rows and two columns or more, and no cell is over three times as long as it's wide.
- The items have equal areas, and each is sketched exactly at its cell's middle.
- The table keeps the minimum sides and any pins, meets every wish, and is on the grid.

A table that's off the grid is searched for like any other sketch, so it may get other shapes with truer areas. Drafting it with a grid of 1 and then rounding it keeps its cells in their places, though its walls may not line up.

## Limits
The figures here are from trials at the default effort, and [Trials](#trials) has more.

**Any layout**
- **For any sketch but those above, the layout is a guess.** A table with one point out of line may be read as a floor, and get strips for corridors.
- **Large items bear most of an error in area** that can't be avoided, since errors are relative. An item can then end up smaller than one that asked for less.
- **Heavy wishes bend the areas** a long way if your weights span a wide range, unless you raise `area_weight`.

**Tight minimum sides**
- **The search may give up,** with `not_found`, though a layout exists. That was rare for up to eight items, even with no room to spare. For ten to thirty, it came up to four times in a hundred when the minimums took up 90% of the frame. When they filled it, it came one time in five for 12 items and was usual from 15, even with an exact sketch. A small share is no guarantee, since one row or column can be tight by itself.
- **A first draft around locks is harder still.** With no room to spare, a third of such drafts of 13 items got `not_found`. With minimums of 90% of each side, they lost about a tenth of their wishes for 13 items, and a quarter for 20.

**Grids**
- **A layout that can't be rounded comes back as it was, off the grid.** If no layout is found on the grid, a valid one isn't refused, and any edit to it is dropped. `wall.segment.is_on_grid(grid)` tells you whether a wall was rounded. Any other request gets `not_found`.
- **Too coarse a grid scrambles a layout,** and isn't refused. A floor of 200 offices that are 250 wide, with minimum sides of 240, loses 168 doors on a grid of 100. So look at `unmet`.
- **One lock can keep a long wall off the grid.** If you lock one office of a row that's 500 deep, on a grid of 30, the corridor's wall stays off the grid along the whole row.
- **Two walls that run on may be unable to cross.** If the only layouts have two such walls cross off the grid, none may be found.

**Floors**
- **A floor with a stair across its end isn't covered,** since its corridor doesn't run the frame's whole length. Its rooms may leave their places.
- **Wide rooms may be misread.** If even the narrowest room is more than about twice as wide as a row is deep, a rough point can lie past its corridor's. So wish for each room's door, which says what its corridor is.
- **With only two rooms to a row,** a rough sketch may fit two floors, and you can get either.
- **Long wishes that tie two rows together** can leave an area over 2% off. That happened on one of 4,000 drawn floors with rounded areas.

**Time**
- **A first draft** takes about a second for 100 items, and 14 seconds for 1,000.
- **An edit** of a few rooms takes half as long as `divide` does for that many items, or less, and a first draft around locks up to a quarter longer. A floor of 200 offices, which `divide` reads in 0.15 s, takes from 0.1 to 0.6 s to edit.
- **A grid** takes about the same time as none, or a fifth more if the frame isn't a multiple of it. Rounding a layout takes as long as a small edit.
- **A lock that's off the grid** may need a second search. That doubles the time, and a small edit can take several times as long. Each wall that still runs on is then tried alone, which adds more if there are dozens of such locks.

## What's proved, checked and tested
The claims are at the top of `divide` and `revise` in abut.stet, and their terms are defined in rules.stet, geometry.stet and refusals.stet.

**Checked on every call.**
- Each item has one rectangle, with its minimum sides, on the edges that it's pinned to.
- The rectangles stay inside the frame, don't overlap and leave no gap.
- In a revision, each locked item has exactly its rectangle, and no kept or locked items have changed sides.
- From `divide`, every wall is on the grid. From `revise`, the check also accepts any wall that's in line with a lock's side, however far from the lock, and your own rectangles given back unchanged.

The search isn't proved to follow these rules, but it's proved that both calls return only what passes this check, and that the check passes exactly the layouts that follow these rules. A failed check would be a bug, and panics.

**Proved,** for every request to either call.
- A wish is in `unmet` exactly when its rectangles share less wall than its length.
- Every wall in `walls` is just the line that its two rectangles have in common, and no pair that shares a wall is left out.
- `walls` and `unmet` are in order, and have no repeats.
- A request that has a layout is never refused with `item_too_large`, `minimums_too_large`, `edge_too_short` or `pins_conflict`.
- `divide` refuses a request as malformed exactly when it or its options are. `revise` never gives a layout or `not_found` for such a request, or for one whose rectangles reach outside the frame, overlap, or are locked against their minimum sides or pins.
- A well-formed revision is never refused if no item is loose and its rectangles cover the frame and keep every minimum side and pin. But the answer may be just those rectangles, neither rounded nor edited.
- Every refusal but `not_found` names a fault that the request really has, in the item, wish or edge that it names.
- Checking a request, its options and its rectangles never panics, whatever numbers they hold.

**Where the proofs stop.** All that's proved in search/ is that a valid layout isn't refused. The claims are about calls that return a layout or a problem, and they'd still hold if the search always gave up.

**Only tested.**
- That a layout is found. Requests and revisions of up to four items in a frame of up to 5 by 5 are compared with an exhaustive search, on grids of 1, 2 and 3. That comparison lets the search give up where two walls would have to cross off the grid. test/tight.stet asks for every division of an uneven 4 by 4 grid into up to six pieces, with no room to spare, with and without pins, and with twelve seeds. Larger requests are only sampled.
- That the search ends without a panic, even on extreme numbers.
- That a plainly impossible request gets its own refusal, and not `not_found`, and the wording of each.
- How many wishes are met, how close the areas come, and how well the sketch is followed. The claims would allow a layout that met no wish and ignored the areas, as long as `unmet` said so. test/traps.stet wishes for every wall of those same divisions, with loose and tight minimums, and some effort up to 64,000 has to meet them all.
- That a floor of corridors comes back as it was sketched. Its cover, minimum sides and pins are checked like any other layout's, and the proofs about `walls` and `unmet` hold for it too.
- That a table comes back as its cells, and keeps them in their places when it's rounded.
- That a revision with nothing to do comes back untouched, that one with every item loose gives `divide`'s answer, and that points and areas which aren't used change nothing.
- That `revise` leaves a wall off the grid only in the cases that "Drawing on a grid" and "Limits" give.
- That a row gets its truest widths. Drawn rows of up to five rooms are compared with every choice of widths.
- What each option does, and that the same request and seed give the same layout. A few layouts on a grid of 1, with no floor or table, are pinned seed for seed.

## Trials
### First drafts
bench/main.stet times `divide` on requests that are known to have a perfect answer. These are its figures with the default options, on one core:

| Items | Wishes met | Mean error in area | Time |
|-:|-:|-:|-:|
| 10 | 19 of 19 | 0.0% | 0.04 s |
| 30 | 61 of 61 | 0.0% | 0.2 s |
| 100 | 228 of 228 | 0.9% | 1 s |
| 300 | 731 of 733 | 1.6% | 4 s |
| 1,000 | 2,540 of 2,553 | 2.3% | 14 s |
| 2,500 | 6,370 of 6,415 | 2.3% | 48 s |

### Edits
test/edits.stet draws edits that are known to have an answer, with up to three locks. Each minimum side is a share of the item's side in that answer, and each loose point is within half a typical side of its middle there. Of 200 edits each of 6, 13 and 30 items, at the default effort, this many got `not_found`:

| Edit | Minimums of 30% | 70% | 90% |
|-|-:|-:|-:|
| Three areas changed | 0, 0, 0 | 0, 0, 0 | 0, 0, 0 |
| A room added | 0, 0, 0 | 0, 0, 0 | 0, 0, 0 |
| A room dropped | 0, 0, 0 | 0, 0, 0 | 0, 0, 0 |
| A first draft around one to three locks | 0, 0, 0 | 0, 0, 0 | 0, 5, 13 |
| A third of the rooms made loose | 0, 0, 0 | 0, 0, 0 | 0, 1, 2 |
| Rectangles drawn by hand, with gaps between | 0, 0, 0 | 0, 0, 0 | 0, 0, 0 |

### Floors
test/floors.stet draws floors with rows 240 to 800 deep and corridors 150 to 400, most of them sketched as roughly as is allowed. Of 1,000 of each kind, this many came back wrong, and in brackets, as another floor that fits the sketch:

| Narrowest room | Every door wished for | Doors and other walls | Half the doors | No wishes |
|-:|-:|-:|-:|-:|
| 300 | 0 | 0 | 0 | 0 |
| 600 | 0 | 0 | 4 (1) | 4 (3) |
| 900 | 4 (2) | 5 | 52 (9) | 59 (20) |

Two of those lost a wish, and none where just the doors were wished for. It gets worse with wider rooms: at 2,000, a quarter of 200 floors with doors came back wrong, though none lost a door.

It also draws floors with a narrowest room of 300, sides at their minimums and areas up to 2% off. Of 1,000 of each kind, none lost a wish or was misread, and one had an area over 2% off.

## Working on the package
`divide` first tries to read the sketch as a table, and then as a floor. One that needs nothing more is the answer, and a floor that's only close is where the search starts. Otherwise it cuts the sketch in two again and again, and rearranges the result if the minimum sides don't fit, letting go of the pins along the way if it has to. Simulated annealing then changes how walls meet, by turning junctions and crossings, swapping items and moving them elsewhere, and slides the walls after each change. If a change breaks a pin or a minimum side, a few more may follow to mend it. It reaches pinwheels as well as straight cuts.

With a grid, each minimum side and wish is held to the length that will survive rounding. The walls are rounded partway through, and the last third of the annealing is done on the grid. Each row along a corridor is then rounded as a whole.

`revise` starts from the given rectangles. It cuts each loose item into the gap or the kept room at its point, and grows the rooms into the gaps that are left. It does that in several ways, tries the sketch as a whole too, and anneals from the best, unless that needs nothing more. No move or slide that it keeps breaks a lock or a side.

| Where | What's there |
|-|-|
| NOTES.md | The rules that must always hold, and the smaller ones that this page leaves out |
| abut.stet | The two calls and their claims. The files beside it have the types, the checks and the proofs |
| search/ | The search. draft.stet and revision.stet list each call's stages in order, and units.stet explains its lengths |
| abut.tests | The tests of this page's examples. Any other x.tests that's beside an x.stet tests that module |
| test/calls/ | The tests of the two calls, with a file for each subject |
| test/support/ | The tests' generators and samples, and model.tests, which is a slow and plain reading of the rules |
| test/*.stet | The longer trials, which `stet test --scripts` runs |
| bench/, demo/ | The benchmark, and the picture of a flat |

Run `stet test` as you work. A change is done when `stet prove --thorough` and `stet test --thorough --scripts` pass.
