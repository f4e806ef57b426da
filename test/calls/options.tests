// What each option does, as a caller sees it.
import abut { Item, Layout, Options, Wish, divide }
import ../support/planted { Recipe, plant }
import ../support/samples { in_a_row, square }

test "the defaults are the ones in the README" {
  expect Options {} == Options {
    area_weight: 10.0,
    sketch_weight: 0.1,
    shape_weight: 0.03,
    effort: 4000,
    seed: 0,
    grid: 1,
  }

  expect Wish { a: 0, b: 1, length: 1 }.weight == 1
  expect Item { x: 0, y: 0, area: 1 }
    == Item { x: 0, y: 0, area: 1, min_width: 1, min_height: 1, pins: [] }
}

test "each seed gives a search of its own" {
  planted = plant(Recipe { count: 20, stray_percent: 300 }, 1)
  var layouts = List<Layout>()
  for seed in [0, 1, -1, 256, 1 << 32, Int.min_value(), Int.max_value()] {
    layout = divide(planted.frame, planted.items, planted.wishes, Options { effort: 20, seed })
    expect not layouts.has(layout)
    layouts.push(layout)
  }
}

test "a higher sketch_weight gives up a wish to stay with the sketch" {
  wishes = [Wish { a: 0, b: 2, length: 20 }]
  expect divide(square, in_a_row(3), wishes, Options { effort: 200 }).unmet == []
  held = divide(square, in_a_row(3), wishes, Options { effort: 200, sketch_weight: 100.0 })
  expect held.rects.map(rect => (rect.left, rect.right)) == [(0, 30), (30, 60), (60, 90)]
}

test "a higher shape_weight gives up the sketch to avoid slivers" {
  slivers = divide(square, in_a_row(4), [], Options { effort: 200, shape_weight: 0.0 })
  expect slivers.rects.all(rect => rect.height() == 90)
  squares = divide(square, in_a_row(4), [], Options { effort: 200, shape_weight: 1.0 })
  expect squares.rects.all(rect => rect.width() == 45 and rect.height() == 45)
}

test "more effort fits tighter minimums" {
  recipe = Recipe { count: 8, min_percent: 100, stray_percent: 1000, pin_percent: 0 }
  planted = plant(recipe, each(99, 188))
  expect divide(planted.frame, planted.items, [], Options { effort: 0 }) fails :not_found
  expect divide(planted.frame, planted.items, [], Options { effort: 1000 }) succeeds
}

test "no effort still makes a fair attempt at the minimums" {
  recipe = Recipe { count: 8, min_percent: 100, stray_percent: 1000, pin_percent: 0 }
  planted = plant(recipe, each(0..12))
  expect divide(planted.frame, planted.items, [], Options { effort: 0 }) succeeds
}

test "the fitting lets go of the pins on its way, if holding them fails" {
  recipe = Recipe { count: 8, min_percent: 100, stray_percent: 1000, pin_percent: 50 }
  planted = plant(recipe, each(55, 106))
  expect divide(planted.frame, planted.items, [], Options { effort: 0 }) succeeds
}
