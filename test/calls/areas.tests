// How close a first draft's areas come, even where many walls have to slide together.
import abut { Frame, Item, Options, Wish, divide }
import random
import ../support/planted { Recipe, mean_area_error, plant }

fn hall(x: Int) -> Item { Item { x, y: 0, area: 1000, pins: [:top, :bottom] } }

fn stall(x: Int, min_width: Int) -> Item { Item { ..hall(x), area: 1, min_width } }

test "two halls are equal, with a long row of stalls at their minimum between them" {
  items = List.filled_by(32, x => if x is 0 | 31 { hall(x) } else { stall(1, 50) })
  wishes = List.filled_by(31, a => Wish { a, b: a + 1, length: 10 })
  layout = divide(Frame { width: 2500, height: 100 }, items, wishes)
  expect (layout.rects[0].width(), layout.rects[31].width()) == (500, 500)
  expect layout.unmet == []
}

test "sliding alone evens out two halls, however many stalls are between them" (seed: Int) {
  var rng = random.new(seed)
  widths = List.filled_by(rng.below(60), _ => 20 + rng.below(60))
  stalls = widths.map(width => stall(1 + rng.below(9), width))
  items = stalls + [hall(0), hall(10 + rng.below(90))]
  frame = Frame { width: 1000 + widths.sum(), height: 1 + rng.below(100) }
  layout = divide(frame, items, [], Options { effort: 0 })
  expect layout.rects.map(rect => rect.width()) == widths + [500, 500]
}

test "two halls are equal, with a long row of stalls along a corridor between them" {
  var items = List.filled_by(102, x => Item {
    x,
    y: 0,
    area: 1,
    min_width: 50,
    min_height: 60 + x % 40,
    pins: [:top],
  })

  for x in [0, 101] {
    items[x] = Item { x, y: 0, area: 1_000_000, min_height: 100, pins: [:top] }
  }

  items.push(Item { x: 0, y: 9, area: 1, min_height: 100, pins: [:left, :bottom, :right] })
  layout = divide(Frame { width: 6000, height: 200 }, items, [], Options { effort: 0 })
  expect (layout.rects[0].width(), layout.rects[101].width()) == (500, 500)
}

// The mean error in area over a number of requests that each have a perfect answer.
fn usual_error(recipe: Recipe, with_wishes: Bool) -> F64 {
  var total = 0.0
  for seed in 0..20 {
    planted = plant(recipe, seed)
    layout = divide(planted.frame, planted.items, if with_wishes { planted.wishes } else { [] })
    total += mean_area_error(layout.rects, planted.answer)
  }

  total / 20.0
}

test "the areas come close in a small frame" {
  recipe = Recipe { count: 8, frame: Frame { width: 13, height: 9 } }
  expect usual_error(recipe, with_wishes: true) < 0.01
}

test "an exact sketch in a small frame gets its exact areas" {
  items = [
    Item { x: 1, y: 5, area: 30 },
    Item { x: 7, y: 1, area: 27 },
    Item { x: 5, y: 6, area: 35 },
    Item { x: 10, y: 6, area: 28 },
  ]

  layout = divide(Frame { width: 12, height: 10 }, items, [], Options { seed: each(0..5) })
  expect layout.rects.map(each => each.area()) == [30, 27, 35, 28]
}

test "the areas come close when the minimums leave little room" {
  expect usual_error(Recipe { count: 12, min_percent: 85 }, with_wishes: false) < 0.015
}
