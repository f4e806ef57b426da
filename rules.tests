import random
import ./geometry { shared_walls }
import ./request { Edge, Kind }
import ./test/support/model { obeys_grid, obeys_kinds, obeys_spec, rect }

const frame = Frame { width: 3, height: 3 }

const pinwheel: List<Rect> = [
  rect(0, 0, 2, 1),
  rect(2, 0, 3, 2),
  rect(1, 2, 3, 3),
  rect(0, 1, 1, 3),
  rect(1, 1, 2, 2),
]

fn plain_items(count: Size) -> List<Item> { List.filled(count, Item { x: 0, y: 0, area: 1 }) }

test "a pinwheel is a division, but not with any piece left out or repeated" {
  expect is_division(frame, plain_items(5), pinwheel)
  index = each(0..5)
  expect not is_division(frame, plain_items(4), pinwheel[..index] + pinwheel[index + 1..])
  expect not is_division(frame, plain_items(6), pinwheel + [pinwheel[index]])
  expect not is_division(frame, plain_items(6), pinwheel)
}

test "the check agrees with painting, for any three rectangles in or around a small frame" {
  small = Frame { width: 2, height: 2 }
  var shapes = List<Rect>(), accepted = 0
  spans: List<(Int, Int)> = [(0, 1), (0, 2), (1, 2), (1, 3), (1, 1)]
  for (left, right) in spans {
    for (top, bottom) in spans { shapes.push(rect(left, top, right, bottom)) }
  }

  items = plain_items(3)
  for a in shapes {
    for b in shapes {
      for c in shapes {
        is_accepted = is_division(small, items, [a, b, c])
        expect is_accepted == obeys_spec(small, items, [a, b, c])
        accepted += Int(is_accepted)
      }
    }
  }

  expect accepted == 4 * 6  // There are four divisions, and six orders for each.
}

test "the check agrees with painting about minimums and pins" {
  var items = plain_items(5)
  edit item = items[each(0..5)]
  item.min_width = each(0..3)
  item.min_height = each(0..3)
  item.pins = [each(Edge.all)]
  expect is_division(frame, items, pinwheel) == obeys_spec(frame, items, pinwheel)
}

test "a wish is met by a wall of its length, and not by a shorter one" {
  rects = [rect(0, 0, 2, 3), rect(2, 0, 5, 3), rect(0, 3, 2, 4), rect(2, 3, 5, 4)]
  wishes = [
    Wish { a: 1, b: 0, length: 3 },
    Wish { a: 0, b: 1, length: 4 },
    Wish { a: 0, b: 2, length: 1 },
    Wish { a: 0, b: 3, length: 1 },
  ]

  expect unmet_wishes(rects, wishes) == [1, 3]
}

fn any_rect(edit rng: random.Rng) -> Rect {
  (left, top) = (rng.below(4), rng.below(4))
  rect(left, top, left + 1 + rng.below(4 - left), top + 1 + rng.below(4 - top))
}

test "the check of locks and sides agrees with walking along the rows and columns" (seed: Int) {
  var rng = random.new(seed), entries = List<Entry>(), rects = List<Rect>()
  for _ in 0..4 {
    given = if rng.chance(0.1) { rect(2, 0, 2, 4) } else { any_rect(edit rng) }
    is_free = entries.all(entry => not (entry.given() is some(other) and other.overlaps(given)))
    kind: Kind = if not is_free {
      :loose
    } else if rng.chance(0.3) {
      :locked(given)
    } else {
      :kept(given)
    }

    entries.push(Entry { item: Item { x: 0, y: 0, area: 1 }, kind })
    rects.push(if rng.chance(0.6) { given } else { any_rect(edit rng) })
  }

  expect is_revision(entries, rects) == obeys_kinds(Frame { width: 4, height: 4 }, entries, rects)
}

test "two items that only met at a corner may change sides" {
  kept = [rect(0, 0, 2, 2), rect(2, each(1, 2), 4, 4)]
  entries = kept.map(given => Entry { item: Item { x: 0, y: 0, area: 1 }, kind: :kept(given) })
  expect is_revision(entries, [rect(2, 0, 4, 4), rect(0, 0, 2, 4)]) == (kept[1].top == 2)
}

test "the check of the grid agrees with looking between the squares" {
  (x1, x2, y1, y2) = (each(1..4), each(4..7), each(1..3), each(3..5))
  rects = [
    rect(0, 0, x2, y1),
    rect(x2, 0, 7, y2),
    rect(x1, y2, 7, 5),
    rect(0, y1, x1, 5),
    rect(x1, y1, x2, y2),
  ]

  var entries = plain_items(5).map(item => Entry { item })
  if each(none, 0, 2, 4) is some(lock) { entries[lock].kind = :locked(rects[lock]) }
  for grid in 1..4 {
    expect are_on_grid(grid, entries, shared_walls(rects))
      == obeys_grid(Frame { width: 7, height: 5 }, entries, rects, grid, may_run_on: true)
  }
}
