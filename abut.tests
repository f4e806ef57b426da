import ./bench/planted { Recipe, plant }
import ./model { obeys_spec, rect }

test "one item gets the whole frame" {
  layout = divide(Frame { width: 7, height: 3 }, [Item { x: 0, y: 0, area: 1 }])
  expect layout == Layout { rects: [rect(0, 0, 7, 3)], walls: [], unmet: [] }
}

test "two items are divided as they were sketched, by their areas" {
  items = [Item { x: 9, y: 0, area: 3 }, Item { x: 1, y: 0, area: 2 }]
  wishes = [Wish { a: 0, b: 1, length: 8 }, Wish { a: 0, b: 1, length: 11 }]
  expect divide(Frame { width: 10, height: 8 }, items, wishes) == Layout {
    rects: [rect(4, 0, 10, 8), rect(0, 0, 4, 8)],
    walls: [Wall { a: 0, b: 1, segment: Segment { x1: 4, y1: 0, x2: 4, y2: 8 } }],
    unmet: [1],
  }
}

expect divide(Frame { width: 1, height: 1 }, []) fails :no_items

fn sized(min_width: Int, min_height: Int) -> Item {
  Item { x: 0, y: 0, area: 1, min_width, min_height }
}

test "minimums that only fit as a pinwheel get one" {
  frame = Frame { width: 5, height: 5 }
  items = [sized(3, 2), sized(3, 2), sized(2, 3), sized(2, 3), sized(1, 1)]
  layout = divide(frame, items)
  expect obeys_spec(frame, items, layout.rects)
  expect layout.rects[4] == rect(2, 2, 3, 3)
}

test "minimums that can't be packed get no layout" {
  items = [sized(6, 6), sized(6, 6)]
  expect divide(Frame { width: 10, height: 10 }, items, [], Options { effort: 10 }) fails :not_found
}

test "tight minimums are met, even from a sketch that's no help" {
  frame = Frame { width: 60, height: 40 }
  recipe = Recipe { count: each(6, 12, 25), frame, min_percent: 90, stray_percent: 1000 }
  items = plant(recipe, each(0..4)).items
  expect obeys_spec(frame, items, divide(frame, items).rects)
}

test "a request that has an answer is never called impossible" (seed: Int, extra: u8) {
  frame = Frame { width: 30, height: 20 }
  recipe = Recipe { count: 1 + extra % 12, frame, min_percent: 100, pin_percent: 70 }
  planted = plant(recipe, seed)
  expect obeys_spec(frame, planted.items, planted.answer)
  layout = divide(frame, planted.items, planted.wishes, Options { effort: 2 }) catch :not_found {
    return
  }

  expect obeys_spec(frame, planted.items, layout.rects)
}
