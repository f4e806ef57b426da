// The widths of a row of rooms along a corridor, on a grid.
import abut { Entry, Options, Rect, divide, revise }
import ../bench/floors { Floor, corridor, row }

fn offices(widths: [Int]) -> Floor {
  var floor = Floor([row(widths, 1, depth: 600), corridor(widths.sum(), 300)])
  for edit item in floor.items { (item.min_width, item.min_height) = (100, 100) }
  floor
}

// As a first draft, and as a revision with every item kept. Each has to keep every door and place.
fn rounded(floor: Floor, options: Options) -> List<Rect> {
  entries = List.filled_by(floor.items.size, index => Entry {
    item: floor.items[index],
    kind: :kept(floor.answer[index]),
  })

  layout = if each(true, false) {
    divide(floor.frame, floor.items, floor.wishes, options)
  } else {
    revise(floor.frame, entries, floor.wishes, options)
  }

  expect layout.unmet == [] and floor.keeps_places(layout.rects)
  layout.rects
}

test "a row of offices gets the truest widths on a grid of 100" {
  (sketched, widths): (List<Int>, List<Int>) = each(
    ([370, 570, 520, 580, 530, 530], [400, 600, 500, 600, 500, 500]),
    ([430, 520, 350], [400, 500, 400]),
  )

  floor = offices(sketched)
  rects = rounded(floor, Options { grid: 100, seed: each(0..8) })
  expect rects[0] == floor.answer[0] and floor.strays(rects) == 0
  expect rects[1..].map(each => each.width()) == widths
}
