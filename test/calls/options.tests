// What each option does, as a caller sees it.
import abut { Item, Layout, Options, Wish, divide }
import ../support/planted { Recipe, plant }
import ../support/samples { in_a_row, square }

test "each seed gives a search of its own" {
  planted = plant(Recipe { count: 20, stray_percent: 300 }, 1)
  var layouts = List<Layout>()
  for seed in [0, 1, -1, 256, 1 << 32, Int.min_value(), Int.max_value()] {
    layout = divide(planted.frame, planted.items, planted.wishes, Options { effort: 20, seed })
    expect not layouts.has(layout)
    layouts.push(layout)
  }
}

test "a higher sketch_weight gives up a wish to stay with the sketch" {
  wishes = [Wish { a: 0, b: 2, length: 20 }]
  expect divide(square, in_a_row(3), wishes, Options { effort: 200 }).unmet == []
  held = divide(square, in_a_row(3), wishes, Options { effort: 200, sketch_weight: 100.0 })
  expect held.rects.map(rect => (rect.left, rect.right)) == [(0, 30), (30, 60), (60, 90)]
}

test "a higher shape_weight gives up the sketch to avoid slivers" {
  slivers = divide(square, in_a_row(4), [], Options { effort: 200, shape_weight: 0.0 })
  expect slivers.rects.all(rect => rect.height() == 90)
  squares = divide(square, in_a_row(4), [], Options { effort: 200, shape_weight: 1.0 })
  expect squares.rects.all(rect => rect.width() == 45 and rect.height() == 45)
}

test "more effort fits tighter minimums" {
  recipe = Recipe { count: 8, min_percent: 100, stray_percent: 1000, pin_percent: 0 }
  planted = plant(recipe, each(99, 188))
  expect divide(planted.frame, planted.items, [], Options { effort: 0 }) fails :not_found
  expect divide(planted.frame, planted.items, [], Options { effort: 1000 }) succeeds
}

test "no effort still makes a fair attempt at the minimums" {
  recipe = Recipe { count: 8, min_percent: 100, stray_percent: 1000, pin_percent: 0 }
  planted = plant(recipe, each(0..12))
  expect divide(planted.frame, planted.items, [], Options { effort: 0 }) succeeds
}

test "the fitting lets go of the pins on its way, if holding them fails" {
  recipe = Recipe { count: 8, min_percent: 100, stray_percent: 1000, pin_percent: 50 }
  planted = plant(recipe, each(55, 106))
  expect divide(planted.frame, planted.items, [], Options { effort: 0 }) succeeds
}

test "a higher area_weight gives up a wish for the areas" {
  // A whole side of 90 leaves the small item 10 wide, and half again too large.
  items = [
    Item { x: 0, y: 0, area: 600, min_width: 10, min_height: 10 },
    Item { x: 1, y: 0, area: 6000 },
    Item { x: 0, y: 1, area: 1500 },
  ]
  wishes = [Wish { a: 0, b: 1, length: 90 }]
  expect divide(square, items, wishes, Options { area_weight: 1.0 }).unmet == []
  expect divide(square, items, wishes, Options { area_weight: 100.0 }).unmet == [0]
}

test "the same request and seed give the same layout" {
  planted = plant(Recipe { count: 9 }, 1)
  options = Options { effort: 50, seed: 7 }
  expect divide(planted.frame, planted.items, planted.wishes, options)
    == divide(planted.frame, planted.items, planted.wishes, options)
}

test "with no effort, the first cuts are only slid" {
  wishes = [Wish { a: 0, b: 2, length: 1 }]
  expect divide(square, in_a_row(3), wishes, Options { effort: 0 }).unmet == [0]
}
