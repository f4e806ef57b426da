// The simplest calls of divide, and the form of its answers.
import abut { Frame, Item, Layout, Options, Segment, Wall, Wish, divide }
import ../support/model { rect }
import ../support/samples { in_a_row, square }

test "one item gets the whole frame" {
  layout = divide(Frame { width: 7, height: 3 }, [Item { x: 0, y: 0, area: 1 }])
  expect layout == Layout { rects: [rect(0, 0, 7, 3)], walls: [], unmet: [] }
}

test "two items are divided as they were sketched, by their areas" {
  items = [Item { x: 9, y: 0, area: 3 }, Item { x: 1, y: 0, area: 2 }]
  wishes = [Wish { a: 0, b: 1, length: 8 }, Wish { a: 0, b: 1, length: 11 }]
  expect divide(Frame { width: 10, height: 8 }, items, wishes) == Layout {
    rects: [rect(4, 0, 10, 8), rect(0, 0, 4, 8)],
    walls: [Wall { a: 0, b: 1, segment: Segment { x1: 4, y1: 0, x2: 4, y2: 8 } }],
    unmet: [1],
  }
}

test "without wishes, the sketch is followed" {
  expect divide(square, in_a_row(3)).rects
    == [rect(0, 0, 30, 90), rect(30, 0, 60, 90), rect(60, 0, 90, 90)]
}

test "the walls and the unmet wishes are listed in order" {
  wishes = [
    Wish { a: 2, b: 0, length: 1 },
    Wish { a: 1, b: 0, length: 90 },
    Wish { a: 0, b: 1, length: 91 },
  ]

  layout = divide(square, in_a_row(3), wishes, Options { effort: 0 })
  expect layout.walls.map(wall => (wall.a, wall.b)) == [(0, 1), (1, 2)]
  expect layout.unmet == [0, 2]
}

test "bad options and bad requests are refused" {
  expect divide(square, in_a_row(2), [], Options { area_weight: 0.0 }) fails :bad_options
  expect divide(square, in_a_row(2), [], Options { shape_weight: 0.0 / 0.0 }) fails :bad_options
  expect divide(square, in_a_row(2), [Wish { a: 0, b: 2, length: 1 }]) fails :bad_neighbors(0)
}

expect divide(Frame { width: 1, height: 1 }, []) fails :no_items
