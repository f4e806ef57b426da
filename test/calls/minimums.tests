// First drafts whose minimum sides or pins are hard to fit. This imports abut by its path, since
// one test also needs check_request, which a caller can't reach.
import random
import ../../abut { Edge, Frame, Item, Options, divide }
import ../../problem { check_request }
import ../support/model { obeys_spec, rect }
import ../support/planted { Recipe, plant }
import ../support/samples { sized }

test "minimums that only fit as a pinwheel get one" {
  frame = Frame { width: 5, height: 5 }
  items = [sized(3, 2), sized(3, 2), sized(2, 3), sized(2, 3), sized(1, 1)]
  layout = divide(frame, items)
  expect obeys_spec(frame, items, layout.rects)
  expect layout.rects[4] == rect(2, 2, 3, 3)
}

test "minimums that can't be packed get no layout" {
  items = [sized(6, 6), sized(6, 6)]
  expect divide(Frame { width: 10, height: 10 }, items, [], Options { effort: 10 }) fails :not_found
}

test "tight minimums are met, even from a sketch that's no help" {
  frame = Frame { width: 60, height: 40 }
  recipe = Recipe { count: each(6, 12, 25), frame, min_percent: 90, stray_percent: 1000 }
  items = plant(recipe, each(0..4)).items
  expect obeys_spec(frame, items, divide(frame, items, [], Options { effort: 1000 }).rects)
}

test "a request that has an answer is never called impossible" (seed: Int, extra: u8) {
  frame = Frame { width: 30, height: 20 }
  recipe = Recipe { count: 1 + extra % 12, frame, min_percent: 100, pin_percent: 70 }
  planted = plant(recipe, seed)
  expect obeys_spec(frame, planted.items, planted.answer)
  layout = divide(frame, planted.items, planted.wishes, Options { effort: 2 }) catch :not_found {
    return
  }

  expect obeys_spec(frame, planted.items, layout.rects)
}

test "pins in all four corners don't trap the search in its first cuts" {
  frame = Frame { width: 1400, height: 1000 }
  items = [
    Item { x: 480, y: 300, area: 57, min_width: 780, min_height: 470, pins: [:left, :top] },
    Item { x: 160, y: 800, area: 13, min_width: 250, min_height: 330, pins: [:left, :bottom] },
    Item { x: 640, y: 800, area: 27, min_width: 520, min_height: 330, pins: [:bottom] },
    Item { x: 1180, y: 150, area: 13, min_width: 350, min_height: 250, pins: [:top, :right] },
    Item { x: 1180, y: 650, area: 30, min_width: 350, min_height: 560, pins: [:right, :bottom] },
  ]

  options = each(Options {}, Options { effort: 0, seed: each(0..10) })
  expect obeys_spec(frame, items, divide(frame, items, [], options).rects)
}

test "minimums that only fit by breaking a pin get no layout" {
  // The tall items have to be side by side, with the wide one above or below them both.
  frame = Frame { width: 10, height: 10 }
  var items: List<Item> = [sized(10, 2), sized(5, 8), Item { ..sized(5, 8), pins: [:top] }]
  expect obeys_spec(frame, items, divide(frame, items, [], Options { effort: 0 }).rects)
  items[1].pins = [:bottom]
  expect divide(frame, items, [], Options { effort: 0 }) fails :not_found
}

test "any pins that are accepted for many items get a layout" (seed: Int) {
  expect keeps_many_pins(seed)
}

// The first cuts leave one of these rooms with no height at all.
expect keeps_many_pins(-663892850918755)

fn keeps_many_pins(seed: Int) -> Bool {
  var rng = random.new(seed), items = List<Item>()
  frame = Frame { width: 60, height: 60 }
  for _ in 0..30 {
    pins = Edge.all.filter(_ => rng.chance(0.4))
    items.push(Item { x: rng.below(9), y: rng.below(9), area: 1 + rng.below(9), pins })
    check_request(frame, items, []) catch :pins_conflict(_, _) { _ = items.pop() }
  }

  obeys_spec(frame, items, divide(frame, items, [], Options { effort: 0 }).rects)
}
