// Which wishes a first draft meets, even where pins, minimum sides or other wishes are in the way.
import abut { Frame, Item, Options, Wish, divide }
import random
import ../support/planted { Recipe, mean_area_error, plant }
import ../support/samples { in_a_row, square }

const frame = Frame { width: 1400, height: 1000 }

fn doors(pairs: [(Int, Int)]) -> List<Wish> { pairs.map(((a, b)) => Wish { a, b, length: 90 }) }

test "pins in all four corners don't cost a wish" {
  items = [
    Item { x: 160, y: 150, area: 96, pins: [:left, :top] },
    Item { x: 645, y: 150, area: 195, pins: [:top] },
    Item { x: 1185, y: 290, area: 249, pins: [:top, :right] },
    Item { x: 485, y: 440, area: 272, pins: [:left] },
    Item { x: 160, y: 790, area: 134, pins: [:left, :bottom] },
    Item { x: 860, y: 790, area: 454, pins: [:right, :bottom] },
  ]

  wishes = doors([(0, 1), (1, 2), (0, 3), (1, 3), (2, 3), (3, 4), (2, 5), (3, 5), (4, 5)])
  expect divide(frame, items, wishes, Options { seed: each(0..5) }).unmet == []
}

test "minimum sides that leave room to spare don't cost a wish" {
  items = [
    Item { x: 160, y: 290, area: 186, min_width: 256, min_height: 464 },
    Item { x: 425, y: 290, area: 122, min_width: 168, min_height: 464 },
    Item { x: 750, y: 150, area: 132, min_width: 352, min_height: 240 },
    Item { x: 1185, y: 500, area: 430, min_width: 344, min_height: 800 },
    Item { x: 750, y: 440, area: 123, min_width: 352, min_height: 224 },
    Item { x: 485, y: 790, area: 407, min_width: 776, min_height: 336 },
  ]

  wishes = doors([(0, 1), (1, 2), (2, 3), (1, 4), (2, 4), (3, 4), (0, 5), (1, 5), (3, 5), (4, 5)])
  expect divide(frame, items, wishes, Options { seed: each(0..5) }).unmet == []
}

test "a wish is met even if the way to it goes through plans that don't fit" {
  items = [
    Item { x: 160, y: 345, area: 221, min_width: 256, min_height: 552 },
    Item { x: 425, y: 345, area: 145, min_width: 168, min_height: 552 },
    Item { x: 965, y: 150, area: 261, min_width: 696, min_height: 240 },
    Item { x: 750, y: 495, area: 172, min_width: 352, min_height: 312 },
    Item { x: 1185, y: 495, area: 168, min_width: 344, min_height: 312 },
    Item { x: 700, y: 845, area: 434, min_width: 1120, min_height: 248 },
  ]

  wishes = doors([(0, 1), (0, 5), (1, 2), (1, 3), (1, 5), (2, 3), (2, 4), (3, 4), (3, 5), (4, 5)])
  expect divide(frame, items, wishes, Options { seed: each(0..5) }).unmet == []
}

test "light wishes are met when most of the others are heavy" {
  var request = plant(Recipe { count: 20 }, 0)
  for index, edit wish in request.wishes {
    wish.weight = if index % 3 == 0 { 1 } else { 100 }
  }

  options = Options { seed: each(0..3) }
  expect divide(request.frame, request.items, request.wishes, options).unmet == []
}

test "wishes that can all be met nearly all are, whatever their weights" {
  set_time_limit(120s)
  weights = each([1, 100, 100], [1, 1, 100], [1, 1_000_000, 1_000_000], [1, 30, 1000])
  var asked = 0, unmet = 0
  for seed in 0..12 {
    var request = plant(Recipe { count: 14 }, seed), rng = random.new(seed)
    for edit wish in request.wishes { wish.weight = weights[rng.below(weights.size)] }
    asked += request.wishes.size
    unmet += divide(request.frame, request.items, request.wishes).unmet.size
  }

  expect unmet <= asked / 100
}

test "a wish brings together the two ends of the sketch, and the areas stay right" {
  layout = divide(
    Frame { width: 1000, height: 100 },
    in_a_row(10),
    [Wish { a: 0, b: 9, length: 50 }],
    Options { effort: 500 },
  )
  expect layout.unmet == []
  expect layout.rects.all(each => 9900 <= each.area() <= 10_100)
}

test "of two wishes that can't both be met, the heavier one is" {
  // Item 0 fills the left edge, and only one item can share that much of its right side.
  var items = in_a_row(3)
  items[0].pins = [:left, :top, :bottom]
  (first, second) = each((5, 4), (4, 5), (1, Int.max_value()), (Int.max_value(), 1))
  wishes = [
    Wish { a: 0, b: 1, length: 60, weight: first },
    Wish { a: 0, b: 2, length: 60, weight: second },
  ]
  expect divide(square, items, wishes).unmet == [if first > second { 1 } else { 0 }]
}

test "five rectangles can have eight of their ten pairs touch, and no more" {
  var wishes = List<Wish>()
  for a in 0..5 {
    for b in 0..a { wishes.push(Wish { a, b, length: 5 }) }
  }

  expect divide(square, in_a_row(5), wishes, Options { area_weight: 1.0 }).unmet.size == 2
}

test "a wish that's longer than the frame is just unmet" {
  wishes = [Wish { a: 0, b: 1, length: Int.max_value() }]
  expect divide(square, in_a_row(2), wishes).unmet == [0]
}

test "a layout that meets every wish is found, from a rough sketch of it" {
  planted = plant(Recipe { count: 12 }, each(0..5))
  layout = divide(planted.frame, planted.items, planted.wishes)
  expect layout.unmet == []
  expect mean_area_error(layout.rects, planted.answer) < 0.03
}
