// The widths of a row of rooms along a corridor, on a grid.
import abut { Entry, Item, Options, Rect, Wish, divide, revise }
import random
import ../support/floors { Floor, corridor, row }

fn single_row(widths: [Int]) -> Floor {
  var floor = Floor([row(widths, 1, depth: 600), corridor(widths.sum(), 300)])
  for edit item in floor.items { (item.min_width, item.min_height) = (100, 100) }
  floor
}

// As a first draft, and as a revision with every item kept. Each has to keep every door and place.
fn rounded(floor: Floor, options: Options) -> List<Rect> {
  entries = List.filled_by(floor.items.size, index => Entry {
    item: floor.items[index],
    kind: :kept(floor.answer[index]),
  })

  layout = if each(true, false) {
    divide(floor.frame, floor.items, floor.wishes, options)
  } else {
    revise(floor.frame, entries, floor.wishes, options)
  }

  expect layout.unmet == [] and floor.keeps_places(layout.rects)
  layout.rects
}

test "a row of offices gets the truest widths on a grid of 100" {
  (sketched, widths): (List<Int>, List<Int>) = each(
    ([370, 570, 520, 580, 530, 530], [400, 600, 500, 600, 500, 500]),
    ([430, 520, 350], [400, 500, 400]),
  )

  floor = single_row(sketched)
  rects = rounded(floor, Options { grid: 100, seed: each(0..8) })
  expect rects[0] == floor.answer[0] and floor.strays(rects) == 0
  expect rects[1..].map(each => each.width()) == widths
}

test "whole units are a grid too, if they're coarse beside the rooms" {
  var floor = Floor([row([4, 6, 5, 6, 5, 5], 1, depth: 6), corridor(31, 3)])
  for index, area in [930, 222, 342, 312, 348, 318, 318] {
    floor.items[index] = Item { ..floor.items[index], area, min_width: 1, min_height: 3 }
  }

  for edit wish in floor.wishes { wish.length = 1 }
  expect rounded(floor, Options { seed: each(0..8) }) == floor.answer
}

test "a lock ends a row, and the rooms on each side of it get their truest widths" {
  floor = single_row([430, 520, 350, 250, 480, 520, 350])
  entries = List.filled_by(8, index => Entry {
    item: floor.items[index],
    kind: if index == 4 { :locked(floor.answer[index]) } else { :kept(floor.answer[index]) },
  })

  rects = revise(floor.frame, entries, floor.wishes, Options { grid: 100 }).rects
  expect rects[1..].map(each => each.width()) == [400, 500, 400, 250, 450, 500, 400]
}

test "a revised row keeps its doors, however much the areas weigh" {
  floor = Floor([row([310, 490], 2), corridor(1600)])
  entries = List.filled_by(5, index => Entry {
    item: Item { ..floor.items[index], min_width: 100, min_height: 100 },
    kind: :kept(floor.answer[index]),
  })

  wishes = floor.wishes.map(wish => Wish { ..wish, length: 305 })
  options = Options { grid: 100, area_weight: 1e6, seed: each(0..8) }
  layout = revise(floor.frame, entries, wishes, options)
  expect layout.unmet == []
  expect layout.rects == Floor([row([400], 4), corridor(1600)]).answer
}

fn squared_error(ideal: F64, width: Int) -> F64 { (F64(width) / ideal - 1.0).powi(2) }

// The least error of any widths that fill the rest of the row from here, with their walls on the
// grid. It tries them all.
fn least_error(ideals: [F64], least: [Int], start: Int, length: Int, grid: Int) -> F64 {
  if ideals is [last] {
    return if length - start < least[0] {
      F64.infinity()
    } else {
      squared_error(last, length - start)
    }
  }

  var best = F64.infinity()
  for end in (start + least[0]).round_up(grid)..length by grid {
    rest = least_error(ideals[1..], least[1..], end, length, grid)
    best = min(best, squared_error(ideals[0], end - start) + rest)
  }

  best
}

test "any row gets the truest widths that the grid, its minimums and its doors allow" (seed: Int) {
  var rng = random.new(seed)
  grid = [30, 100][rng.below(2)]
  sketched = List.filled_by(rng.between(3, 5), _ => rng.between(20, 60) * grid / 10)
  var floor = single_row(sketched), least = List<Int>()
  for index, width in sketched {
    (side, door) = (rng.between(1, width), rng.between(1, width))
    (floor.items[index + 1].min_width, floor.wishes[index].length) = (side, door)
    least.push(max(side, door))
  }

  (length, is_turned) = (sketched.sum(), rng.chance(0.5))
  has_room = least_error(sketched.map(width => F64(width)), least, 0, length, grid).is_finite()
  if not has_room { return }
  if is_turned { floor.turn() }
  rects = rounded(floor, Options { grid })[1..]
  widths = rects.map(each => if is_turned { each.height() } else { each.width() })

  // The corridor's wall may have moved too, to make up for the widths.
  ideals = sketched.map(width => F64(600 * width) / F64(rects[0].area() / widths[0]))
  errors = List.filled_by(widths.size, index => squared_error(ideals[index], widths[index]))
  expect errors.sum() <= least_error(ideals, least, 0, length, grid) + 1e-9
}
