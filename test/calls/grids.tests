// The grid, as a caller sees it. The walls beside a lock are in locks.tests.
import abut { Entry, Frame, Item, Layout, Options, Rect, Wish, divide, revise }
import ../support/floors { Floor, Recipe, corridor, draw, office_floor, row }
import ../support/model { rect }
import ../support/planted { mean_area_error, plant }
import ../support/revisions { entries_for, kept }
import ../support/samples { flat, flat_doors, flat_frame, on }

// Expects every wall to be on the grid, and every wish to be met.
fn checked(layout: Layout, grid: Int) -> List<Rect> {
  expect layout.unmet == []
  expect layout.rects.all(each => each.left % grid == 0 and each.top % grid == 0)
  layout.rects
}

fn has_areas(rects: [Rect], aims: [Int], percent: Int) -> Bool {
  for index, aim in aims {
    if 100 * (rects[index].area() - aim).abs() > percent * aim { return false }
  }

  true
}

const strip = Frame { width: 1000, height: 400 }

const pair: List<Item> = [
  Item { x: 0, y: 0, area: 37, pins: [:top, :bottom] },
  Item { x: 1, y: 0, area: 63, pins: [:top, :bottom] },
]

test "one wall goes to the nearest grid line" {
  (grid, wall) = each((1, 370), (50, 350), (100, 400))
  expect divide(strip, pair, [], on(grid)).rects
    == [rect(0, 0, wall, 400), rect(wall, 0, 1000, 400)]
}

test "an office floor that was meant for the grid comes back exactly" {
  floor = office_floor(40)
  items = floor.items.map(item => Item {
    ..item,
    area: item.area / 10_000,
    min_width: 200,
    min_height: 200,
  })

  wishes = floor.wishes.map(wish => Wish { ..wish, length: 100 })
  expect checked(divide(floor.frame, items, wishes, on(100)), 100) == floor.answer
}

test "a layout is rounded, even if it would have come back untouched" {
  (given, grid, expected) = each((700, 100, 700), (720, 1, 720), (720, 100, 700))
  entries = entries_for(flat(given), area_unit: 1000)
  expect checked(revise(flat_frame, entries, flat_doors, on(grid)), grid) == flat(expected)
}

test "an edit moves one wall to a grid line, and leaves the others" {
  var entries = entries_for(flat(), area_unit: 1000)
  entries[4].kind = :locked(flat()[4])
  (entries[0].item.area, entries[1].item.area) = (310, 170)
  expect checked(revise(flat_frame, entries, flat_doors, on(100)), 100) == flat(800)
}

test "a door is worth the farther line" {
  entries = [
    kept(rect(0, 0, 540, 300), 54, 100),
    kept(rect(540, 0, 1000, 300), 46, 100),
    kept(rect(0, 300, 460, 600), 46, 100),
    kept(rect(460, 300, 1000, 600), 54, 100),
  ]

  wishes = [Wish { a: 0, b: 3, length: 80 }]
  rects = checked(revise(Frame { width: 1000, height: 600 }, entries, wishes, on(100)), 100)
  expect has_areas(rects, entries.map(entry => 3000 * entry.item.area), percent: 14)
}

test "a grid below 1 is a bad option" {
  options = Options { grid: each(0, -100, Int.min_value()) }
  expect divide(strip, pair, [], options) fails :bad_options
  entries = entries_for(flat(), area_unit: 1000)
  expect revise(flat_frame, entries, flat_doors, options) fails :bad_options
}

test "three items don't fit in two cells" {
  items: List<Item> = List.filled(3, Item { x: 0, y: 0, area: 1 })
  expect divide(Frame { width: 200, height: 100 }, items, [], on(100)) fails :not_found
}

test "too few cells are seen at once, however much effort is allowed" {
  items: List<Item> = List.filled(5, Item { x: 0, y: 0, area: 1, min_width: 101 })
  options = Options { grid: 100, effort: 1_000_000_000 }
  expect divide(Frame { width: 300, height: 300 }, items, [], options) fails :not_found
}

test "a grid that's coarser than the frame has room for one item" {
  options = Options { grid: each(1000, 1001, Int.max_value()) }
  expect divide(strip, pair[..1], [], options).rects == [rect(0, 0, 1000, 400)]
  expect divide(strip, pair, [], options) fails :not_found
}

test "the lines are counted from the top left, and an item may have just the last, narrow cells" {
  items: List<Item> = [
    Item { ..pair[0], min_width: 901, pins: [:left, :top, :bottom] },
    Item { ..pair[1], min_width: 40 },
  ]
  expect divide(Frame { width: 1040, height: 430 }, items, [], on(100)).rects
    == [rect(0, 0, 1000, 430), rect(1000, 0, 1040, 430)]
  expect divide(Frame { width: 1039, height: 430 }, items, [], Options {
    grid: 100,
    effort: 0,
  }) fails :not_found
}

test "a minimum side takes a wall to the farther line" {
  items = [pair[0], Item { ..pair[1], min_width: 601, pins: [:top, :right, :bottom] }]
  expect divide(strip, items, [], on(100)).rects[0].right == 300
}

test "a layout that can't be rounded comes back as it was, and isn't refused" {
  given = [rect(0, 0, 130, 100), rect(130, 0, 260, 100), rect(260, 0, 400, 100)]
  entries = entries_for(given, area_unit: 1000)
    .map(entry => Entry { ..entry, item: Item { ..entry.item, min_width: 110 } })
  options = Options { ..on(100), effort: each(0, 100) }
  expect revise(Frame { width: 400, height: 100 }, entries, [], options).rects == given
}

test "an edit that can't be rounded is dropped, though a grid of 1 would make it" {
  given = [rect(0, 0, 130, 100), rect(130, 0, 260, 100), rect(260, 0, 400, 100)]
  entries = List.filled_by(3, i => Entry {
    item: Item { x: 0, y: 0, area: [13, 13, 20][i], min_width: 110 },
    kind: :kept(given[i]),
  })

  edited = [rect(0, 0, 113, 100), rect(113, 0, 226, 100), rect(226, 0, 400, 100)]
  (grid, expected) = each((100, given), (1, edited))
  expect revise(Frame { width: 400, height: 100 }, entries, [], on(grid)).rects == expected
}

test "a floor that's off the grid keeps its doors and its rows" {
  floor = Floor([row([300, 410, 520], 6), corridor(7380, 170), row([615], 12, depth: 455)])
  grid = each(7, 30, 100, 250)
  rects = checked(divide(floor.frame, floor.items, floor.wishes, on(grid)), grid)
  expect floor.keeps_places(rects) and floor.strays(rects) == 0
}

test "no office gives up its door for the areas, however much they weigh" {
  var floor = Floor([row([310, 490], 5), corridor(4000)])
  for edit wish in floor.wishes { wish.length = 305 }
  layout = divide(floor.frame, floor.items, floor.wishes, Options { grid: 100, area_weight: 1e6 })
  expect floor.keeps_places(checked(layout, 100))
}

test "a drawn floor keeps its doors and its places on a grid" (seed: Int) {
  floor = draw(Recipe { narrowest: 300, max_rooms: 40 }, seed)
  grid = [10, 30][seed.floor_mod(2)]
  unrounded = Floor { ..floor, answer: divide(floor.frame, floor.items, floor.wishes).rects }
  rects = checked(divide(floor.frame, floor.items, floor.wishes, Options { grid }), grid)
  expect unrounded.strays(rects) == 0
}

test "a floor that the grid has no room for gets another layout" {
  floor = Floor([row([250], 4), corridor(1000, 1000)])
  expect checked(divide(floor.frame, floor.items, [], Options { grid: 100, effort: 100 }), 100).size
    == 5
}

test "a floor keeps its doors and its rows, though the grid has no room for some longer wishes" {
  floor = Floor([row([350], 10), corridor(3500)])
  wishes = floor.wishes + floor.wishes.map(wish => Wish { ..wish, length: 350 })
  layout = divide(floor.frame, floor.items, wishes, Options { grid: 100 })
  expect layout.unmet.size == 5 and layout.unmet.all(index => index >= floor.wishes.size)
  expect floor.keeps_places(layout.rects)
}

test "rounding a large floor stops early, however much effort is allowed" {
  floor = Floor([row([310], 20), corridor(6200), row([310], 20)])
  entries = List.filled_by(41, i => Entry { item: floor.items[i], kind: :kept(floor.answer[i]) })
  options = Options { grid: each(30, 100), effort: 10_000_000 }
  rects = checked(revise(floor.frame, entries, floor.wishes, options), options.grid)
  expect floor.keeps_places(rects) and floor.strays(rects) == 0
}

test "a house that's rounded keeps its wishes and its places" (seed: Int) {
  house = plant(planted.Recipe { count: 10 }, seed)
  entries = List.filled_by(10, i => Entry { item: house.items[i], kind: :kept(house.answer[i]) })
  rects = checked(revise(house.frame, entries, house.wishes, Options { grid: 30, seed }), 30)
  for index, was in house.answer {
    expect rects[index].covers((was.left + was.right) / 2, (was.top + was.bottom) / 2)
  }

  expect mean_area_error(rects, house.answer) < 0.02
}

fn squared_error(items: [Item], rects: [Rect]) -> F64 {
  var total = 0.0
  for index, item in items {
    total += (F64(rects[index].area()) / F64(item.area) - 1.0).powi(2)
  }

  total
}

test "a layout that's on the grid already doesn't come back with worse areas" {
  house = plant(planted.Recipe { count: 6, min_percent: 50 }, each(0..40))
  options = Options { grid: each(100, 400), effort: 400 }
  first = divide(house.frame, house.items, house.wishes, options).rects
  entries = List.filled_by(6, i => Entry { item: house.items[i], kind: :kept(first[i]) })
  second = revise(house.frame, entries, house.wishes, options).rects
  expect squared_error(house.items, second) <= squared_error(house.items, first)
}
