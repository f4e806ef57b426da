import random
import ../geometry { Rect, shared_length }
import ../request { Frame, Item, Options, Wish }
import ./moves { apply, random_move }
import ./push { push_apart }
import ./sketch { first_plan }
import ./units { to_steps }

fn asking(area: Int, min_width: Int = 1) -> Item { Item { x: 0, y: 0, area, min_width } }

fn in_steps(positions: [Int]) -> List<Int> { positions.map(units => to_steps(units)) }

fn settled(take plan: Plan, goals: Goals) -> List<Rect> {
  settle(edit plan, goals)
  plan.rects()
}

// Settles three rooms in a row that's 1000 long, and returns their widths.
fn settled_row(items: [Item], first_wall: Int, second_wall: Int) -> List<Int> {
  positions = in_steps([0, 0, 1000, 100, first_wall, second_wall])
  plan = Plan.new([[0, 1, 4, 3], [4, 1, 5, 3], [5, 1, 2, 3]], positions)
  settled(plan, Goals.new(Frame { width: 1000, height: 100 }, items)).map(rect => rect.width())
}

test "a sliver between two large rooms doesn't hold them back" {
  expect settled_row([asking(200), asking(2), asking(798)], 900, 902) == [200, 2, 798]
}

test "a room at its minimum is carried along" {
  expect settled_row([asking(450), asking(100, 200), asking(450)], 700, 900) == [400, 200, 400]
}

const vast = Frame { width: 1_000_000, height: 1_000_000 }

test "the areas come right however the walls meet" (seed: Int) {
  var rng = random.new(seed)
  items = List.filled_by(12, i => Item { x: i % 4, y: i / 4, area: 1 << rng.below(8) })
  goals = Goals.new(vast, items)
  rooms: List<Size> = List.filled_by(12, room => room)
  var plan = first_plan(goals)
  for _ in 0..40 {
    move = random_move(rng.below(12), rng.below(12), edit rng)
    if apply(edit plan, goals, move, edit rng) and push_apart(edit plan, goals, rooms, edit rng) {
      plan.keep()
    }

    plan.undo()
  }

  expect_true_areas(plan, items)
}

test "a room that's squeezed to a speck grows back" {
  sides: List<[Size; 4]> = [
    [5, 12, 14, 8],
    [0, 9, 13, 7],
    [0, 7, 14, 12],
    [0, 1, 2, 6],
    [5, 8, 13, 11],
    [0, 11, 10, 3],
    [10, 11, 13, 3],
    [14, 7, 13, 8],
    [4, 6, 2, 3],
    [0, 6, 4, 9],
    [13, 9, 4, 3],
    [0, 12, 5, 11],
  ]

  positions = [
    0, 0, 1024000000, 1024000000, 512000000, 30114576, 696318566, 696320614, 696322662, 696319590,
    30113552, 696323686, 696321638, 30117648, 30115600,
  ]

  items = [64, 2, 64, 128, 8, 2, 8, 8, 4, 32, 16, 64].map(area => asking(area))
  expect_true_areas(Plan.new(sides, positions), items)
}

fn expect_true_areas(take plan: Plan, items: [Item]) {
  total = F64(items.sum(item => item.area))
  for index, rect in settled(plan, Goals.new(vast, items)) {
    expect (F64(rect.area()) / 1e12 * total / F64(items[index].area) - 1.0).abs() < 0.005
  }
}

// Settles a grid of four equal rooms, and returns how much wall two diagonal ones then share.
fn diagonal_contact(length: Int, area_weight: F64 = 10.0) -> Int {
  positions = in_steps([0, 0, 100, 100, 50, 50, 50])
  plan = Plan.new([[0, 1, 4, 5], [4, 1, 2, 6], [0, 5, 4, 3], [4, 6, 2, 3]], positions)
  wishes = [Wish { a: 0, b: 3, length }]
  frame = Frame { width: 100, height: 100 }
  goals = Goals.new(frame, List.filled(4, asking(1)), wishes, Options { area_weight })
  rects = settled(plan, goals)
  shared_length(rects[0], rects[3])
}

test "walls slide just far enough to meet a wish, unless the areas would suffer too much" {
  expect diagonal_contact(6) == 6
  expect diagonal_contact(40) == 0
}

test "area_weight decides how far walls slide for a wish" {
  expect diagonal_contact(6, area_weight: 1000.0) == 0
  expect diagonal_contact(40, area_weight: 0.1) == 40
}
