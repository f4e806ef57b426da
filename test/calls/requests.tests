// What the parts of a request mean, by README.md and NOTES.md, as a caller sees it.
import abut { Frame, Item, Layout, Options, Wish, divide }
import ../support/model { rect }
import ../support/planted { Planted, Recipe, plant }

fn quickly(request: Planted) -> Layout {
  divide(request.frame, request.items, request.wishes, Options { effort: 20 })
}

test "the sketch's origin, and the units of the sketch, areas and weights don't matter" (
  seed: Int,
) {
  request = plant(Recipe { count: 7 }, seed)

  // Scaling by a power of two doesn't change how floats round.
  var scaled = copy request
  for edit item in scaled.items {
    item.x = 8 * item.x - 1_000_000_000_000
    item.y = 8 * item.y + 77
    item.area *= 64
  }

  for edit wish in scaled.wishes { wish.weight *= 1000 }
  expect quickly(scaled) == quickly(request)
}

test "a wish that's longer than the frame changes nothing, however light it is" (seed: Int) {
  var request = plant(Recipe { count: 7 }, seed)
  for edit wish in request.wishes { wish.weight *= 1000 }
  before = quickly(request)
  request.wishes.push(Wish { a: 0, b: 1, length: request.frame.width + 1, weight: 1 })
  expect quickly(request) == Layout { ..before, unmet: before.unmet + [request.wishes.size - 1] }
}

test "a wish may be as long as the frame's longer side" {
  (width, height) = each((60, 40), (40, 60))

  // The sketch asks for a cut across the longer side, and the wish for one along it.
  items = [Item { x: 0, y: 0, area: 1 }, Item { x: width - 40, y: height - 40, area: 1 }]
  wishes = [Wish { a: 0, b: 1, length: 60 }]
  expect divide(Frame { width, height }, items, wishes, Options { effort: 200 }).unmet == []
}

test "a pin overrides the sketch, and pins to opposite edges span the frame" {
  items = [
    Item { x: 0, y: 0, area: 1, pins: [:right, :bottom] },
    Item { x: 9, y: 0, area: 1 },
    Item { x: 5, y: 9, area: 1, pins: [:left, :top, :right] },
  ]

  expect divide(Frame { width: 60, height: 60 }, items, [], Options { effort: 200 }).rects
    == [rect(30, 20, 60, 60), rect(0, 20, 30, 60), rect(0, 0, 60, 20)]
}

test "an item gets what its minimum sides need, and the others share the rest" {
  items = [
    Item { x: 0, y: 0, area: 1, min_width: 40, min_height: 10 },
    Item { x: 1, y: 0, area: 10 },
    Item { x: 2, y: 0, area: 20 },
  ]

  layout = divide(Frame { width: 100, height: 10 }, items, [], Options { effort: 200 })
  expect layout.rects.map(each => each.area()) == [400, 200, 400]
}

test "an item with no minimum and next to no area still gets a unit square" {
  items = [
    Item { x: 0, y: 0, area: 1, min_width: 0, min_height: 0 },
    Item { x: 1, y: 0, area: 1_000_000 },
  ]

  expect divide(Frame { width: 5, height: 1 }, items).rects == [rect(0, 0, 1, 1), rect(1, 0, 5, 1)]
}

test "an item that spans the frame gets what that needs, and the others share the rest" {
  items = [
    Item { x: 0, y: 0, area: 600 },
    Item { x: 1, y: 0, area: 1, min_width: 700, pins: [:top, :bottom] },
    Item { x: 2, y: 0, area: 400 },
  ]

  layout = divide(Frame { width: 1000, height: 100 }, items)
  expect layout.rects.map(each => each.area()) == [18_000, 70_000, 12_000]
}

test "a minimum side that the pins already imply changes nothing" (seed: Int, extra: u8) {
  var request = plant(Recipe { count: 2 + extra % 5, min_percent: 60, pin_percent: 100 }, seed)
  for index, edit item in request.items { item.area = 1 << (2 * index) }
  before = quickly(request)
  for edit item in request.items {
    if item.pins.has(:left) and item.pins.has(:right) { item.min_width = request.frame.width }
    if item.pins.has(:top) and item.pins.has(:bottom) { item.min_height = request.frame.height }
  }

  expect quickly(request) == before
}
