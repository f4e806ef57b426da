import random
import ../test/support/planted { Recipe, plant }
import ../test/support/model { paint, rect }

const frame = Frame { width: 24, height: 18 }

test "a missing piece is one gap" {
  var rng = random.new(each(0..4))
  expect gaps_among(frame, [rect(0, 0, 24, 5), rect(0, 5, 9, 18)], edit rng) == [rect(9, 5, 24, 18)]
  expect gaps_among(frame, [], edit rng) == [rect(0, 0, 24, 18)]
}

test "any rectangles and their gaps make a plan, with a wall for each room but one" (seed: Int) {
  var rng = random.new(seed)
  var tiles = plant(Recipe { count: 10, frame }, seed).answer.filter(_ => rng.chance(0.7))
  for edit tile in tiles {
    if tile.width() > 1 and rng.chance(0.3) { tile.left += 1 }
    if tile.height() > 1 and rng.chance(0.3) { tile.bottom -= 1 }
  }

  tiles.append(gaps_among(frame, tiles, edit rng))
  expect paint(frame, tiles) is not none
  plan = plan_of(frame, tiles, edit rng)
  expect plan.rects() == tiles
  expect plan.wall_count() == 4 + tiles.size - 1
}

test "where four tiles meet, just one wall runs through" {
  var rng = random.new(each(0..8))
  grid = List.filled_by(9, i => rect(i % 3 * 8, i / 3 * 6, i % 3 * 8 + 8, i / 3 * 6 + 6))
  plan = plan_of(frame, grid, edit rng)
  expect plan.rects() == grid and plan.wall_count() == 4 + 8
}
