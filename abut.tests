import random
import ./test/support/model { has_layout, obeys_spec, paint, rect, touching_squares }
import ./test/support/planted { Recipe, mean_area_error, plant }
import ./test/support/samples { in_a_row, sized, square }

test "one item gets the whole frame" {
  layout = divide(Frame { width: 7, height: 3 }, [Item { x: 0, y: 0, area: 1 }])
  expect layout == Layout { rects: [rect(0, 0, 7, 3)], walls: [], unmet: [] }
}

test "two items are divided as they were sketched, by their areas" {
  items = [Item { x: 9, y: 0, area: 3 }, Item { x: 1, y: 0, area: 2 }]
  wishes = [Wish { a: 0, b: 1, length: 8 }, Wish { a: 0, b: 1, length: 11 }]
  expect divide(Frame { width: 10, height: 8 }, items, wishes) == Layout {
    rects: [rect(4, 0, 10, 8), rect(0, 0, 4, 8)],
    walls: [Wall { a: 0, b: 1, segment: Segment { x1: 4, y1: 0, x2: 4, y2: 8 } }],
    unmet: [1],
  }
}

expect divide(Frame { width: 1, height: 1 }, []) fails :no_items

test "minimums that only fit as a pinwheel get one" {
  frame = Frame { width: 5, height: 5 }
  items = [sized(3, 2), sized(3, 2), sized(2, 3), sized(2, 3), sized(1, 1)]
  layout = divide(frame, items)
  expect obeys_spec(frame, items, layout.rects)
  expect layout.rects[4] == rect(2, 2, 3, 3)
}

test "minimums that can't be packed get no layout" {
  items = [sized(6, 6), sized(6, 6)]
  expect divide(Frame { width: 10, height: 10 }, items, [], Options { effort: 10 }) fails :not_found
}

test "tight minimums are met, even from a sketch that's no help" {
  frame = Frame { width: 60, height: 40 }
  recipe = Recipe { count: each(6, 12, 25), frame, min_percent: 90, stray_percent: 1000 }
  items = plant(recipe, each(0..4)).items
  expect obeys_spec(frame, items, divide(frame, items, [], Options { effort: 1000 }).rects)
}

test "a request that has an answer is never called impossible" (seed: Int, extra: u8) {
  frame = Frame { width: 30, height: 20 }
  recipe = Recipe { count: 1 + extra % 12, frame, min_percent: 100, pin_percent: 70 }
  planted = plant(recipe, seed)
  expect obeys_spec(frame, planted.items, planted.answer)
  layout = divide(frame, planted.items, planted.wishes, Options { effort: 2 }) catch :not_found {
    return
  }

  expect obeys_spec(frame, planted.items, layout.rects)
}

test "without wishes, the sketch is followed" {
  expect divide(square, in_a_row(3)).rects
    == [rect(0, 0, 30, 90), rect(30, 0, 60, 90), rect(60, 0, 90, 90)]
}

test "a wish brings together the two ends of the sketch, and the areas stay right" {
  layout = divide(
    Frame { width: 1000, height: 100 },
    in_a_row(10),
    [Wish { a: 0, b: 9, length: 50 }],
    Options { effort: 500 },
  )
  expect layout.unmet == []
  expect layout.rects.all(each => 9900 <= each.area() <= 10_100)
}

test "of two wishes that can't both be met, the heavier one is" {
  // Item 0 fills the left edge, and only one item can share that much of its right side.
  var items = in_a_row(3)
  items[0].pins = [:left, :top, :bottom]
  (first, second) = each((5, 4), (4, 5), (1, Int.max_value()), (Int.max_value(), 1))
  wishes = [
    Wish { a: 0, b: 1, length: 60, weight: first },
    Wish { a: 0, b: 2, length: 60, weight: second },
  ]
  expect divide(square, items, wishes).unmet == [if first > second { 1 } else { 0 }]
}

test "five rectangles can have eight of their ten pairs touch, and no more" {
  var wishes = List<Wish>()
  for a in 0..5 {
    for b in 0..a { wishes.push(Wish { a, b, length: 5 }) }
  }

  expect divide(square, in_a_row(5), wishes, Options { area_weight: 1.0 }).unmet.size == 2
}

test "a wish that's longer than the frame is just unmet" {
  wishes = [Wish { a: 0, b: 1, length: Int.max_value() }]
  expect divide(square, in_a_row(2), wishes).unmet == [0]
}

test "a higher area_weight gives up a wish for the areas" {
  // A whole side of 90 leaves the small item 10 wide, and half again too large.
  items = [
    Item { x: 0, y: 0, area: 600, min_width: 10, min_height: 10 },
    Item { x: 1, y: 0, area: 6000 },
    Item { x: 0, y: 1, area: 1500 },
  ]
  wishes = [Wish { a: 0, b: 1, length: 90 }]
  expect divide(square, items, wishes, Options { area_weight: 1.0 }).unmet == []
  expect divide(square, items, wishes, Options { area_weight: 100.0 }).unmet == [0]
}

test "a layout that meets every wish is found, from a rough sketch of it" {
  planted = plant(Recipe { count: 12 }, each(0..5))
  layout = divide(planted.frame, planted.items, planted.wishes)
  expect layout.unmet == []
  expect mean_area_error(layout.rects, planted.answer) < 0.03
}

test "the same request and seed give the same layout" {
  planted = plant(Recipe { count: 9 }, 1)
  options = Options { effort: 50, seed: 7 }
  expect divide(planted.frame, planted.items, planted.wishes, options)
    == divide(planted.frame, planted.items, planted.wishes, options)
}

test "the rectangles, walls and unmet wishes agree with a painted grid" (seed: Int) {
  var rng = random.new(seed)
  frame = Frame { width: 8 + rng.below(20), height: 8 + rng.below(20) }
  count = 2 + rng.below(6)
  items = plant(Recipe { count, frame, min_percent: rng.below(60), stray_percent: 300 }, seed).items
  wishes = List.filled_by(rng.below(12), _ => {
    a = rng.below(count)
    Wish {
      a,
      b: (a + 1 + rng.below(count - 1)) % count,
      length: 1 + rng.below(9),
      weight: 1 + rng.below(5),
    }
  })

  layout = divide(frame, items, wishes, Options { effort: 40, seed })
  expect obeys_spec(frame, items, layout.rects)
  owners = paint(frame, layout.rects) else panic("it obeys the spec")
  for index, wish in wishes {
    expect layout.unmet.has(index)
      == (touching_squares(frame, owners, wish.a, wish.b) < wish.length)
  }

  for a in 0..count {
    for b in a + 1..count {
      listed = layout.walls.filter(wall => wall.a == a and wall.b == b)
      expect listed.sum(wall => wall.segment.length()) == touching_squares(frame, owners, a, b)
    }
  }
}

// The mean error in area over a number of requests that each have a perfect answer.
fn usual_error(recipe: Recipe, with_wishes: Bool) -> F64 {
  var total = 0.0
  for seed in 0..20 {
    planted = plant(recipe, seed)
    layout = divide(planted.frame, planted.items, if with_wishes { planted.wishes } else { [] })
    total += mean_area_error(layout.rects, planted.answer)
  }

  total / 20.0
}

test "the areas come close on a coarse grid" {
  recipe = Recipe { count: 8, frame: Frame { width: 13, height: 9 } }
  expect usual_error(recipe, with_wishes: true) < 0.01
}

test "an exact sketch on a coarse grid gets its exact areas" {
  items = [
    Item { x: 1, y: 5, area: 30 },
    Item { x: 7, y: 1, area: 27 },
    Item { x: 5, y: 6, area: 35 },
    Item { x: 10, y: 6, area: 28 },
  ]

  layout = divide(Frame { width: 12, height: 10 }, items, [], Options { seed: each(0..5) })
  expect layout.rects.map(each => each.area()) == [30, 27, 35, 28]
}

test "the areas come close when the minimums leave little room" {
  expect usual_error(Recipe { count: 12, min_percent: 85 }, with_wishes: false) < 0.015
}

test "a small request gets a layout exactly when trying everything finds one" (seed: Int) {
  expect agrees_with_trying_everything(seed)
}

// The search once gave up on these two, though they have layouts.
expect agrees_with_trying_everything(-1072962061337829)
expect agrees_with_trying_everything(281470681743616)

fn agrees_with_trying_everything(seed: Int) -> Bool {
  var rng = random.new(seed)
  frame = Frame { width: 1 + rng.below(5), height: 1 + rng.below(5) }
  items = List.filled_by(1 + rng.below(4), _ => Item {
    x: rng.below(4),
    y: rng.below(4),
    area: 1 + rng.below(9),
    min_width: rng.below(4),
    min_height: rng.below(4),
    pins: Edge.all.filter(_ => rng.chance(0.2)),
  })

  exists = has_layout(frame, items, List<Rect?>.filled(items.size, none))
  layout = divide(frame, items, [], Options { effort: 20 }) catch _ { return not exists }
  exists and obeys_spec(frame, items, layout.rects)
}

test "extreme numbers get a layout" (seed: Int) {
  var rng = random.new(seed)
  (least, most) = (Int.min_value(), Int.max_value())
  frame = Frame {
    width: pick([1, 7, 1_000_000_000], edit rng),
    height: pick([6, 1_000_000_000], edit rng),
  }

  items = List.filled_by(2 + rng.below(5), _ => Item {
    x: pick([least, 0, 1, most], edit rng),
    y: pick([least, 0, 1, most], edit rng),
    area: pick([1, 2, 1_000_000, most], edit rng),
    min_width: pick([0, frame.width], edit rng),
    min_height: pick([0, frame.height / 6], edit rng),
  })

  wishes = List.filled_by(rng.below(6), _ => Wish {
    a: 0,
    b: 1 + rng.below(items.size - 1),
    length: pick([1, 6, 1_000_000_000, most], edit rng),
    weight: pick([1, most], edit rng),
  })

  options = Options {
    area_weight: pick([1e-300, 10.0, F64.max_value()], edit rng),
    sketch_weight: pick([0.0, 0.1, F64.max_value()], edit rng),
    shape_weight: pick([0.0, 0.1, F64.max_value()], edit rng),
    effort: 20,
    seed,
  }

  expect divide(frame, items, wishes, options).rects.size == items.size

  // The frame has a row of cells for each item, unless the grid is coarser than that.
  grid = pick([frame.height / 6, 999_999_999, most], edit rng)
  _ = divide(frame, items, wishes, Options { ..options, grid }) catch :not_found {
    expect grid > frame.height / 6
  }
}

fn pick<T: Copy>(choices: [T], edit rng: random.Rng) -> T { choices[rng.below(choices.size)] }

test "with no effort, the first cuts are only slid" {
  wishes = [Wish { a: 0, b: 2, length: 1 }]
  expect divide(square, in_a_row(3), wishes, Options { effort: 0 }).unmet == [0]
}

test "pins in all four corners don't trap the search in its first cuts" {
  frame = Frame { width: 1400, height: 1000 }
  items = [
    Item { x: 480, y: 300, area: 57, min_width: 780, min_height: 470, pins: [:left, :top] },
    Item { x: 160, y: 800, area: 13, min_width: 250, min_height: 330, pins: [:left, :bottom] },
    Item { x: 640, y: 800, area: 27, min_width: 520, min_height: 330, pins: [:bottom] },
    Item { x: 1180, y: 150, area: 13, min_width: 350, min_height: 250, pins: [:top, :right] },
    Item { x: 1180, y: 650, area: 30, min_width: 350, min_height: 560, pins: [:right, :bottom] },
  ]

  options = each(Options {}, Options { effort: 0, seed: each(0..10) })
  expect obeys_spec(frame, items, divide(frame, items, [], options).rects)
}

test "minimums that only fit by breaking a pin get no layout" {
  // The tall items have to be side by side, with the wide one above or below them both.
  frame = Frame { width: 10, height: 10 }
  var items: List<Item> = [sized(10, 2), sized(5, 8), Item { ..sized(5, 8), pins: [:top] }]
  expect obeys_spec(frame, items, divide(frame, items, [], Options { effort: 0 }).rects)
  items[1].pins = [:bottom]
  expect divide(frame, items, [], Options { effort: 0 }) fails :not_found
}

test "the walls and the unmet wishes are listed in order" {
  wishes = [
    Wish { a: 2, b: 0, length: 1 },
    Wish { a: 1, b: 0, length: 90 },
    Wish { a: 0, b: 1, length: 91 },
  ]

  layout = divide(square, in_a_row(3), wishes, Options { effort: 0 })
  expect layout.walls.map(wall => (wall.a, wall.b)) == [(0, 1), (1, 2)]
  expect layout.unmet == [0, 2]
}

test "bad options and bad requests are refused" {
  expect divide(square, in_a_row(2), [], Options { area_weight: 0.0 }) fails :bad_options
  expect divide(square, in_a_row(2), [], Options { shape_weight: 0.0 / 0.0 }) fails :bad_options
  expect divide(square, in_a_row(2), [Wish { a: 0, b: 2, length: 1 }]) fails :bad_neighbors(0)
}

test "any pins that are accepted for many items get a layout" (seed: Int) {
  expect keeps_many_pins(seed)
}

// The first cuts leave one of these rooms with no height at all.
expect keeps_many_pins(-663892850918755)

fn keeps_many_pins(seed: Int) -> Bool {
  var rng = random.new(seed), items = List<Item>()
  frame = Frame { width: 60, height: 60 }
  for _ in 0..30 {
    pins = Edge.all.filter(_ => rng.chance(0.4))
    items.push(Item { x: rng.below(9), y: rng.below(9), area: 1 + rng.below(9), pins })
    check_request(frame, items, []) catch :pins_conflict(_, _) { _ = items.pop() }
  }

  obeys_spec(frame, items, divide(frame, items, [], Options { effort: 0 }).rects)
}
