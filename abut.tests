// What README.md shows. The other tests of divide and revise are in test/calls/.
import ./test/support/samples { on }

const frame = Frame { width: 800, height: 600 }

const items: List<Item> = [
  Item { x: 5, y: 9, area: 10, min_width: 120, min_height: 120, pins: [:bottom] },
  Item { x: 1, y: 8, area: 12, min_width: 200, min_height: 200 },
  Item { x: 4, y: 2, area: 20, min_width: 300, min_height: 250, pins: [:top] },
  Item { x: 9, y: 8, area: 6, min_width: 150, min_height: 150 },
]

const wishes: List<Wish> = [
  Wish { a: 0, b: 2, length: 90, weight: 3 },
  Wish { a: 0, b: 3, length: 80, weight: 3 },
  Wish { a: 1, b: 2, length: 200 },
]

test "the README's examples give what they show" {
  layout = divide(frame, items, wishes)
  expect layout.rects.map(each => (each.width(), each.height(), each.left, each.top))
    == [(286, 350, 343, 250), (343, 350, 0, 250), (800, 250, 0, 0), (171, 350, 629, 250)]
  expect layout.walls.size == 5 and layout.unmet == []

  on_grid = divide(frame, items, wishes, Options { grid: 10 })
  expect on_grid.rects.map(each => (each.width(), each.height(), each.left, each.top))
    == [(290, 350, 340, 250), (340, 350, 0, 250), (800, 250, 0, 0), (170, 350, 630, 250)]
  expect on_grid.walls.size == 5 and on_grid.unmet == []
  expect on_grid.walls.all(wall => wall.segment.is_on_grid(10))

  entries = [
    Entry { item: Item { ..items[0], area: 8 }, kind: :kept(layout.rects[0]) },
    Entry { item: Item { ..items[1], area: 14 }, kind: :kept(layout.rects[1]) },
    Entry { item: Item { ..items[2], area: 14 }, kind: :kept(layout.rects[2]) },
    Entry { item: items[3], kind: :locked(layout.rects[3]) },
    Entry { item: Item { x: 700, y: 100, area: 6, min_width: 200, min_height: 200 } },
  ]

  revised = revise(frame, entries, wishes)
  expect revised.rects.map(each => (each.width(), each.height(), each.left, each.top)) == [
    (229, 350, 400, 250),
    (400, 350, 0, 250),
    (560, 250, 0, 0),
    (171, 350, 629, 250),
    (240, 250, 560, 0),
  ]
}

test "the README's four rooms come within 3% of their areas on a grid of 10" {
  layout = divide(frame, items, wishes, on(10))
  expect layout.unmet == []
  for index, each in layout.rects {
    aim = 10_000 * items[index].area
    expect each.left % 10 == 0 and each.top % 10 == 0 and 100 * (each.area() - aim).abs() <= 3 * aim
  }
}

test "the defaults are the ones in the README" {
  expect Options {} == Options {
    area_weight: 10.0,
    sketch_weight: 0.1,
    shape_weight: 0.03,
    effort: 4000,
    seed: 0,
    grid: 1,
  }

  expect Wish { a: 0, b: 1, length: 1 }.weight == 1
  expect Item { x: 0, y: 0, area: 1 }
    == Item { x: 0, y: 0, area: 1, min_width: 1, min_height: 1, pins: [] }
}
