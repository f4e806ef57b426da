import random
import ../geometry { Rect }
import ../test/support/model { obeys_spec, rect }
import ../problem { check_request }
import ../request { Edge, Frame, Item }

fn first_rects(frame: Frame, items: [Item]) -> List<Rect> {
  first_plan(Goals.new(frame, items)).rects()
}

test "a sketch of a grid becomes that grid, whatever its origin and scale" {
  (origin, scale) = each((0, 1), (-500, 70), (Int.min_value(), 1000))
  items =
    List.filled_by(12, i => Item { x: origin + i % 4 * scale, y: origin + i / 4 * scale, area: 1 })

  expect first_rects(Frame { width: 40, height: 30 }, items)
    == List.filled_by(12, i => rect(i % 4 * 10, i / 4 * 10, i % 4 * 10 + 10, i / 4 * 10 + 10))
}

test "items at one place are given square rooms and not slivers" {
  rects =
    first_rects(Frame { width: 40, height: 40 }, List.filled(16, Item { x: 5, y: 5, area: 1 }))
  expect rects.all(each => each.width() == 10 and each.height() == 10)
}

test "equal tiles that only just fit are packed from any sketch" (seed: Int) {
  var rng = random.new(seed)
  frame = Frame { width: 15, height: 8 }
  items = List.filled_by(20, _ => Item {
    x: rng.below(99),
    y: rng.below(99),
    area: 1 + rng.below(9),
    min_width: 3,
    min_height: 2,
  })

  expect obeys_spec(frame, items, first_rects(frame, items))
}

test "any pins that are accepted for three items are kept" {
  frame = Frame { width: 9, height: 9 }
  for bits in 0..16 * 16 * 16 {
    items = List.filled_by(3, i => Item {
      x: i,
      y: i % 2,
      area: 1,
      pins: Edge.all.filter(edge => ((bits >> (4 * i + Int(edge))) & 1) == 1),
    })

    check_request(frame, items, []) catch :pins_conflict(_, _) { continue }
    expect obeys_spec(frame, items, first_rects(frame, items))
  }
}
