// Locks that are off the grid, and when the walls along them end or run on.
import abut { Entry, Frame, Item, Layout, Options, Rect, Wall, Wish, revise }
import random
import ../support/floors { office_floor }
import ../support/model { obeys_kinds, rect, spoiled }
import ../support/planted { Recipe, plant }
import ../support/revisions { Revision, entries_for }
import ../support/samples { flat, flat_doors, flat_frame, on }

test "a lock that's off the grid keeps its rectangle, and the other walls are rounded" {
  var given = flat(720)
  (given[3].right, given[4].left, given[4].right, given[5].left) = (510, 510, 730, 730)
  var entries = entries_for(given, area_unit: 1000)
  entries[4].kind = :locked(given[4])
  expect revise(flat_frame, entries, flat_doors, on(100)).rects == flat()[..3] + given[3..]
}

test "a wall ends at its lock, if that leaves every area within a quarter" {
  given = [
    rect(0, 0, 540, 300),
    rect(540, 0, 1000, 300),
    rect(0, 300, 540, 600),
    rect(540, 300, 1000, 600),
  ]

  var entries = entries_for(given, area_unit: 1000)
  entries[0].kind = :locked(given[0])
  expect revise(Frame { width: 1000, height: 600 }, entries, [], on(100)).rects
    == given[..2] + [rect(0, 300, 500, 600), rect(500, 300, 1000, 600)]
}

test "a wall runs on from a lock if there's no other way, and the rest are still rounded" {
  // With a grid of 20, only the stair's top is off it. With 30, its sides are too.
  (grid, kitchen_wall, hall_top) = each((20, 700, 400), (30, 690, 390))
  var given = flat(703)
  (given[2].bottom, given[3].top, given[4].top, given[5].top) = (505, 505, 505, 505)
  var entries = entries_for(given, area_unit: 1000)
  entries[4].kind = :locked(given[4])
  rects = revise(flat_frame, entries, flat_doors, Options { grid }).rects
  expect rects[3..] == given[3..] and rects[0] == rect(0, 0, kitchen_wall, hall_top)
}

test "a corridor's wall runs on from a locked office, since cutting it would cost doors" {
  floor = office_floor(40)
  var entries = floor.items.map(item => Entry { item })
  entries[5].kind = :locked(floor.answer[5])
  layout = revise(floor.frame, entries, floor.wishes, Options { grid: 30 })
  expect layout.unmet == [] and floor.keeps_places(layout.rects)
  expect layout.rects[0] == rect(0, 500, 6000, 690)
}

const five_rooms: List<Rect> = [
  rect(702, 0, 1350, 360),
  rect(0, 0, 702, 630),
  rect(0, 630, 702, 900),
  rect(702, 360, 935, 900),
  rect(935, 360, 1350, 900),
]

test "a wall runs on from a lock, if ending it would double a room" {
  expect revise(Frame { width: 1350, height: 900 }, entries_for(five_rooms, [0]), [], on(30)).rects
    == five_rooms[..3] + [rect(702, 360, 930, 900), rect(930, 360, 1350, 900)]
}

// A table of two rows.
fn two_rows(columns: [Int], middle: Int) -> List<Rect> {
  [(0, middle), (middle, 900)].flat_map(((top, bottom)) => {
    List.filled_by(columns.size - 1, i => rect(columns[i], top, columns[i + 1], bottom))
  })
}

test "both walls run on from a lock's corner, if ending either would put an area a third off" {
  given = two_rows([0, 850, 1000], 750)
  expect revise(Frame { width: 1000, height: 900 }, entries_for(given, [0]), [], on(100)).rects
    == given
}

test "a wall is ended if its area would be over a quarter off either way" {
  given = two_rows([0, 540, 2000], 300)
  var entries = entries_for(given, [0])

  // The room below the lock has to be 540 wide, or 600 on the grid, but its area asks for less.
  (asked, wall) = each((450, 540), (400, 600))
  entries[2].item = Item { ..entries[2].item, area: asked * 600, min_width: 540 }
  entries[3].item.area = (2000 - asked) * 600
  expect revise(Frame { width: 2000, height: 900 }, entries, [], on(100)).rects
    == given[..2] + [rect(0, 300, wall, 900), rect(wall, 300, 2000, 900)]
}

test "a wall whose far part has to stay off the grid runs on all the way from its lock" {
  given = two_rows([0, 400, 800, 1200], 450)
  var entries = entries_for(given, [0])
  (entries[2].item.min_height, entries[5].item.min_height) = (450, 450)
  expect revise(Frame { width: 1200, height: 900 }, entries, [], on(100)).rects == given
}

test "one wall that has to run on doesn't keep another off the grid" {
  given = [
    rect(0, 0, 1200, 400),
    rect(0, 400, 1200, 505),
    rect(0, 505, 500, 900),
    rect(500, 505, 700, 900),
    rect(700, 505, 1200, 900),
    rect(1200, 0, 1660, 400),
    rect(1660, 0, 2200, 400),
    rect(1200, 400, 1660, 900),
    rect(1660, 400, 2200, 900),
  ]

  doors: List<Wish> = [0, 2, 3, 4].map(b => Wish { a: 1, b, length: 90 })
  layout = revise(Frame { width: 2200, height: 900 }, entries_for(given, [3, 6]), doors, on(100))
  expect layout.unmet == []
  expect layout.rects == given[..7] + [rect(1200, 400, 1700, 900), rect(1700, 400, 2200, 900)]
}

// A house with true areas and from one to three locks, which has no wishes half of the time.
fn planted_house(seed: Int) -> Revision {
  planted = plant(Recipe { count: 5 + seed.floor_mod(7) }, seed)
  Revision {
    frame: planted.frame,
    entries: entries_for(planted.answer, [0, 2, 4][..1 + seed.floor_mod(3)]),
    wishes: if seed % 2 == 0 { planted.wishes } else { [] },
    answer: planted.answer,
  }
}

fn Revision.is_within_a_quarter(self, index: Size, now: Rect) -> Bool {
  4 * (now.area() - @answer[index].area()).abs() <= @answer[index].area()
}

test "rounding a house around its locks leaves no area over a quarter off" {
  house = planted_house(each(0..60))
  layout = revise(house.frame, house.entries, house.wishes, Options { grid: 30 })
  expect layout.unmet == []
  for index, now in layout.rects { expect house.is_within_a_quarter(index, now) }
}

// The walls that are off the grid, though neither of their items is locked.
fn Revision.running_on(self, layout: Layout, grid: Int) -> List<Wall> {
  layout.walls.filter(wall => {
    not wall.segment.is_on_grid(grid)
      and [wall.a, wall.b].all(index => @entries[index].kind is not :locked(_))
  })
}

// A table whose lines are off the grid, so that its walls cross, with some cells locked.
fn house_of_cells(seed: Int) -> Revision {
  var rng = random.new(seed), xs: List<Int> = [0], ys: List<Int> = [0], given = List<Rect>()
  for i in 0..rng.between(2, 4) { xs.push(xs[i] + 10 * rng.between(15, 60)) }
  for i in 0..rng.between(2, 4) { ys.push(ys[i] + 50 * rng.between(3, 12)) }
  for row in 1..ys.size {
    for column in 1..xs.size {
      given.push(rect(xs[column - 1], ys[row - 1], xs[column], ys[row]))
    }
  }

  neighbors = List.filled_by(given.size - 1, a => Wish { a, b: a + 1, length: 90 })
  Revision {
    frame: Frame { width: xs[xs.size - 1], height: ys[ys.size - 1] },
    entries: entries_for(given, List.filled_by(3, _ => rng.below(given.size))),
    wishes: neighbors.filter(wish => wish.b % (xs.size - 1) != 0 and rng.chance(0.5)),
    answer: given,
  }
}

fn is_upright(wall: Wall) -> Bool { wall.segment.x1 == wall.segment.x2 }

fn line_of(wall: Wall) -> Int {
  if is_upright(wall) { wall.segment.x1 } else { wall.segment.y1 }
}

// Moves a wall to another line, with every wall that's in line with it and shares one of its items.
fn slid(layout: Layout, first: Wall, line: Int) -> List<Rect> {
  var items = Set.of([first.a, first.b]), rects = copy layout.rects
  was = line_of(first)
  in_line =
    layout.walls.filter(wall => is_upright(wall) == is_upright(first) and line_of(wall) == was)
  for _ in in_line {
    for wall in in_line {
      if items.has(wall.a) or items.has(wall.b) { items.extend([wall.a, wall.b]) }
    }
  }

  for index in items {
    edit each = rects[index]
    if is_upright(first) {
      if each.left == was { each.left = line } else { each.right = line }
    } else {
      if each.top == was { each.top = line } else { each.bottom = line }
    }
  }

  rects
}

// Whether these rectangles follow every rule, and are no worse than the layout by a wish or an
// area.
fn Revision.could_have(self, layout: Layout, rects: [Rect]) -> Bool {
  if rects.any(each => each.width() < 100 or each.height() < 100) { return false }
  if not obeys_kinds(@frame, @entries, rects) { return false }
  locked = entries_for(rects, List.filled_by(rects.size, index => index))
  revise(@frame, locked, @wishes).unmet.size <= layout.unmet.size
    and spoiled(@frame, @entries, layout.rects).has_all(spoiled(@frame, @entries, rects))
}

test "no wall that runs on from a lock could slide to a grid line without harm" {
  house = house_of_cells(each(0..40))
  layout = revise(house.frame, house.entries, house.wishes, Options { grid: 100, effort: 400 })
  for wall in house.running_on(layout, 100) {
    for line in [line_of(wall) / 100 * 100, line_of(wall).round_up(100)] {
      expect not house.could_have(layout, slid(layout, wall, line))
    }
  }
}

test "every wall that's off the grid is joined to a lock by others in line with it" {
  house = house_of_cells(each(0..200))
  layout = revise(house.frame, house.entries, house.wishes, Options { grid: 100, effort: 400 })
  var astray = house.running_on(layout, 100)
  var joined = layout.walls.filter(wall => not astray.has(wall))
  while astray.find_where(wall => joined.any(other => continues(wall, other))) is some(index) {
    joined.push(astray.remove(index))
  }

  expect astray == []
}

fn continues(wall: Wall, other: Wall) -> Bool {
  (a, b) = (wall.segment, other.segment)
  is_upright(wall) == is_upright(other)
    and ((a.x2, a.y2) == (b.x1, b.y1) or (b.x2, b.y2) == (a.x1, a.y1))
}

// The two side by side, with a lock between them that's on the grid.
fn Revision.beside(self, other: Revision) -> Revision {
  (start, count) = (@frame.width + 300, @entries.size)
  moved =
    other.answer.map(each => Rect { ..each, left: start + each.left, right: start + each.right })
  given = @answer + moved + [rect(@frame.width, 0, start, @frame.height)]
  kinds = (@entries + other.entries).map(entry => entry.kind)
  locks = List
    .filled_by(given.size, index => index)
    .filter(index => kinds.get(index) is not some(:kept(_)))
  Revision {
    frame: Frame { ..@frame, width: start + other.frame.width },
    entries: entries_for(given, locks),
    wishes: @wishes
      + other.wishes.map(wish => Wish { ..wish, a: count + wish.a, b: count + wish.b }),
    answer: given,
  }
}

fn Revision.lines_off_grid(self) -> Int {
  layout = revise(@frame, @entries, @wishes, Options { grid: 30 })
  Set.of(@running_on(layout, 30).map(wall => (is_upright(wall), line_of(wall)))).size
}

test "no more walls run on in two houses side by side than in each alone" {
  seed = each(0..200)
  (first, second) = (planted_house(seed), planted_house(seed + 1001))
  expect first.beside(second).lines_off_grid() <= first.lines_off_grid() + second.lines_off_grid()
}
