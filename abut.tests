import ./model { rect }

test "one item gets the whole frame" {
  layout = divide(Frame { width: 7, height: 3 }, [Item { x: 0, y: 0, area: 1 }])
  expect layout == Layout { rects: [rect(0, 0, 7, 3)], walls: [], unmet: [] }
}

test "two items are divided as they were sketched, by their areas" {
  items = [Item { x: 9, y: 0, area: 3 }, Item { x: 1, y: 0, area: 2 }]
  wishes = [Wish { a: 0, b: 1, length: 8 }, Wish { a: 0, b: 1, length: 11 }]
  expect divide(Frame { width: 10, height: 8 }, items, wishes) == Layout {
    rects: [rect(4, 0, 10, 8), rect(0, 0, 4, 8)],
    walls: [Wall { a: 0, b: 1, segment: Segment { x1: 4, y1: 0, x2: 4, y2: 8 } }],
    unmet: [1],
  }
}

expect divide(Frame { width: 1, height: 1 }, []) fails :no_items
