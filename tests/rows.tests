// The widths of a row of rooms along a corridor, on a grid.
import abut { Entry, Options, Rect, divide, revise }
import random
import ../bench/floors { Floor, corridor, row }

fn offices(widths: [Int]) -> Floor {
  var floor = Floor([row(widths, 1, depth: 600), corridor(widths.sum(), 300)])
  for edit item in floor.items { (item.min_width, item.min_height) = (100, 100) }
  floor
}

// As a first draft, and as a revision with every item kept. Each has to keep every door and place.
fn rounded(floor: Floor, options: Options) -> List<Rect> {
  entries = List.filled_by(floor.items.size, index => Entry {
    item: floor.items[index],
    kind: :kept(floor.answer[index]),
  })

  layout = if each(true, false) {
    divide(floor.frame, floor.items, floor.wishes, options)
  } else {
    revise(floor.frame, entries, floor.wishes, options)
  }

  expect layout.unmet == [] and floor.keeps_places(layout.rects)
  layout.rects
}

test "a row of offices gets the truest widths on a grid of 100" {
  (sketched, widths): (List<Int>, List<Int>) = each(
    ([370, 570, 520, 580, 530, 530], [400, 600, 500, 600, 500, 500]),
    ([430, 520, 350], [400, 500, 400]),
  )

  floor = offices(sketched)
  rects = rounded(floor, Options { grid: 100, seed: each(0..8) })
  expect rects[0] == floor.answer[0] and floor.strays(rects) == 0
  expect rects[1..].map(each => each.width()) == widths
}

fn squared_error(sketched: Int, width: Int) -> F64 { (F64(width) / F64(sketched) - 1.0).powi(2) }

// The least error of any widths that fill the rest of the row from here, with their walls on the
// grid. It tries them all.
fn least_error(sketched: [Int], least: [Int], start: Int, length: Int, grid: Int) -> F64 {
  if sketched is [last] {
    return if length - start < least[0] {
      F64.infinity()
    } else {
      squared_error(last, length - start)
    }
  }

  var best = F64.infinity()
  for end in (start + least[0]).round_up(grid)..length by grid {
    rest = least_error(sketched[1..], least[1..], end, length, grid)
    best = min(best, squared_error(sketched[0], end - start) + rest)
  }

  best
}

test "any row gets the truest widths that the grid, its minimums and its doors allow" {
  var rng = random.new(each(0..150))
  grid = [30, 100][rng.below(2)]
  sketched = List.filled_by(rng.between(3, 5), _ => rng.between(20, 60) * grid / 10)
  var floor = offices(sketched), least = List<Int>()
  for index, width in sketched {
    (side, door) = (rng.between(1, width), rng.between(1, width))
    (floor.items[index + 1].min_width, floor.wishes[index].length) = (side, door)
    least.push(max(side, door))
  }

  best = least_error(sketched, least, 0, sketched.sum(), grid)
  if not best.is_finite() { return }
  is_turned = rng.chance(0.5)
  if is_turned { floor.turn() }
  rects = rounded(floor, Options { grid })
  widths = rects[1..].map(each => if is_turned { each.height() } else { each.width() })
  errors = List.filled_by(widths.size, index => squared_error(sketched[index], widths[index]))
  expect errors.sum() <= best + 1e-9
}
